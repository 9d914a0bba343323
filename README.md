# Stiff Reaction Batch

This command helps a process chemist decide when to stop a batch. You give it a recipe, which lists the species, the reactions and the temperatures of a stirred vessel, and any reagents that are added on the way. It works out the concentrations over time and how much material passes through each reaction. It then picks the sampled time that has the most product within your impurity limit.

Some reactions may run millions of times faster than others. To follow them, it uses RODAS4, an implicit Rosenbrock method, with exact derivatives that it builds from the list of reactions.

It's proved that the check of each reaction's atoms and charge is exact, that no concentration is negative, and that the stop is the best of the computed samples within the limit. Reading the recipe and the accuracy of the curves are only tested. The last two sections say more.

## Running a batch

This recipe is in examples/series.txt:

    # A turns into the product P, which slowly spoils to X.
    species A C4H8 1 mol/L
    species P C4H8
    species X C4H8

    reaction make:  A -> P; k 1.2e-3
    reaction spoil: P -> X; k 2e-4

    temperature 25 C at 0 min
    sample every 20 min until 1 h

    product P
    limit X <= 20% of product

Build the program and run the recipe, from the top of the project:

    stet build
    tmp/main examples/series.txt

It prints this report:

    Concentrations (mol/L)
    time/min   T/C          A         P         X  limit
           0  25.0          1         0         0  ok
          20  25.0   0.236928   0.65964  0.103432  ok <- stop
          40  25.0  0.0561348  0.675178  0.268687  over
          60  25.0  0.0132999  0.568143  0.418557  over

    Material through each reaction (mol/L)
    reaction  by 20 min  by 60 min
    make       0.763072     0.9867
    spoil      0.103432   0.418557

    Solver steps: 189 kept, 0 retried for accuracy, 0 retried to avoid a negative concentration.

    Best stop: 20 min, with 0.65964 mol/L of P.
    The impurity is then 0.103432 mol/L, which meets X <= 20% of product.

There's more P at 40 min, but by then there's too much X, so the advice is to stop at 20 min.

- The first table marks each sample as `ok` or `over` the limit. Each is judged alone, so a batch may go over and come back. The start is a sample too, and if it's the best stop, the advice says that no later one does better.
- The second table shows what has passed through each reaction by the stop and by the end. For a reversible reaction that's the net amount, so write two one-way reactions to see each direction.
- If no sample meets the limit, the advice says so. If a limit a part in a billion higher would give a stop with more product, the advice names that sample as too close to call, and it's still marked as over.

examples/alkylation.txt is a fuller recipe, with a fast equilibrium and a temperature program. To plot its curves, save them as CSV:

    tmp/main --csv examples/alkylation.txt > tmp/curves.csv

## Writing a recipe

Each line of a recipe starts with a keyword. A reaction whose atoms or charges don't balance exactly is refused. This recipe shows more of what the lines can say:

    # A name, a formula, and the starting concentration if there is any.
    species A    C4H8    1 mol/L
    species H+   H^+     0.01 mol/L
    species AH+  C4H9^+
    species P    (C4H8)2
    species tar  (C4H8)3

    reaction protonate: A + H+ <=> AH+;       k 1e9;  reverse k 1e10
    reaction dimerize:  AH+ + A -> P + H+;    k 0.1 at 25 C Ea 50 kJ/mol
    reaction degrade:   3 P -> 2 tar;         A 1e8 Ea 80 kJ/mol

    temperature 25 C at 0 min
    temperature 60 C at 30 min

    sample every 10 min until 3 h
    sample at 1 us

    product P
    limit tar <= 0.005 mol/L

- **Comments** start with `#`, at the start of a line or after a space or a tab, and may hold anything. A line whose first `#` is anywhere else is refused, so write a nitrile as `CN`.
- **Formulas** may have brackets, and a charge after `^`, as in `[Fe(CN)6]^4-`. Any capital with its small letters counts as a kind of atom, so groups such as `Ph` or `Boc` work too.
- **Reactions** follow mass action: each coefficient is also an order, unless the reaction gives its own (see Orders). Put spaces around coefficients, `+` and arrows. Rate constants are always in mol, L and seconds. A plain `k` doesn't depend on temperature, and the other two forms follow Arrhenius.
- **The temperature** starts at time 0, runs straight from each point to the next, and holds after the last. Two points at one time make a jump.
- **Samples** from all lines are merged, with one at time 0. The batch ends at the last.
- **The limit** is on a sum of species, in mol/L or as in `limit tar + A <= 2% of product`, by moles.
- **Units** are ns, us, ms, s, min and h; C and K; L and mL; and J/mol, kJ/mol and kcal/mol.

## Adding reagents while the batch runs

These lines can go anywhere in a recipe. examples/fed.txt is a whole fed batch.

    volume 2 L
    add dose:  500 mL from 10 min to 70 min; B 2 mol/L; W 0.1 mol
    add rinse: 100 mL at 90 min
    add seed:  0 L at 2 h; P 0.01 mol

- **`volume`** gives the starting volume, once, above zero. An `add` needs it.
- **An addition** has a name of its own, a volume, and any number of declared species, each once. Give each as its concentration in the addition, or as its whole amount in mol. With no species it's solvent. With a volume of 0 it's a solid, whose species have to be in mol.
- **`from … to`** flows in at a steady rate, and has to end later than it starts. **`at`** goes in all at once, and a sample at that time shows the vessel just after it, even at time 0.
- Volumes add up, mixing is instant, and rates follow the concentrations as they're diluted. Additions don't change the temperature.
- Additions may overlap or coincide, and may be listed in any order. They make no samples, and the last sample ends the batch even during or before one.

A pump's log can be given with a line for each second, and a day of that takes about a second. Each line takes at least one step. If the rate varies and the reagent reacts within seconds, each takes dozens, so raise `--max-steps`. Thousands of flows that all run at once are slower.

With a `volume` line, the results change:
- The best stop has the most moles of product, since dilution loses none. That goes for ties and for "Too close to call" too. The limit is still judged on each sample's concentrations.
- The table of concentrations gains `V/L`. The material through each reaction and the product in the advice are in mol, and show as `trace` when, divided by the sample's volume, they would.
- The CSV gains `volume_L`, and its `through:` columns become `through_mol:`.
- The advice has a line for each addition that's unfinished at the stop:

      Best stop: 140 min, with 0.506376 mol of PAA.
      The impurity is then 0.0434736 mol/L, which meets dimer <= 10% of product.
      By then, 77.7778% of dose has gone in.
      By then, 0% of rinse has gone in.

## Options and exit codes

- **`--csv`** prints a row for each sample, with every digit that the solver has. The advice then goes to standard error.
- **`--no-steps`** leaves the line of solver steps out of the report, so that two reports can be compared line by line.
- **`--rtol`** (1e-8) and **`--atol`** (1e-20 mol/L) set the error allowed in each step. Amounts below `--atol` aren't resolved, and show as `trace`, so keep it far below any amount that matters, such as an autocatalyst's seed.
- **`--max-steps`** (1,000,000) says when to give up. A run that gives up prints no results.
- **A recipe of `-`** is read from standard input.

The exit code is 0 for a report, even one that finds no stop, 1 for a refused recipe, 2 for a bad option or a failure to read or write, and 3 if the solver gives up or an amount is too large to compute.

## Orders

When a measured rate law doesn't follow the equation, end a one-way reaction with orders, after its rate:

    reaction decompose: 2 H2O2 -> 2 H2O + O2; k 1e-4; order H2O2 1
    reaction overreact: mono + BnBr + base -> di + baseH+ + Br-; k 6e-6 at 25 C Ea 70 kJ/mol; order base 0

- **`; order NAME NUMBER`** names a species on the left, once. A reaction may have several, in any sequence. The number is whole, from 0 to 65,535.
- It's that species' whole power in the rate, even in `A + A`. Other reactants keep their coefficients as their orders.
- The rate is still that of the reaction as written, and it uses and makes what its equation says. So above, H2O2 is used at twice k times its concentration.
- A `<=>` reaction can't have orders, so write it as two one-way reactions.

### Reactants of order 0

With order 0, the rate doesn't depend on how concentrated the species is, until it runs out. The reaction then stops. If more is fed or made, the reaction takes it as it comes, up to its full rate, and the species shows as `trace` meanwhile. The solver takes about 400 steps each time that such a reactant runs out.

A catalyst of order 0, or any species that the reaction gives back in full, needn't be there at all. Give it order 1 if the reaction should wait for it.

**A cycle of order 0** is a ring of reactions in which each uses, at order 0, what the one before it made. It keeps its full pace however little it holds, so once its catalyst has died, the result would hang on just when that counts as gone.
- The cycle is *running on next to nothing* while each of its species is below 1e-20 mol/L, and less than 1e-20 mol/L of it a second is fed, or comes from anything more plentiful.
- If more than a millionth of all that passes through one of its reactions does so then, and more than 1e-12 mol/L, the run gives up. It prints no results, and exits with 3. It gives the same reason if the solver stalls then.
- So a cycle that's still empty, is filling or holds a real amount is answered as usual. To follow a catalyst as it dies, give it order 1.

## Limits of accuracy

The report gives no warning of these. To check a result, run it again with a much smaller `--rtol` and `--atol`.
- **Amounts below `--atol`** can be wrong by many powers of ten, and so can whatever depends on them: a limit that low, a percentage of a trace of product, or an autocatalyst that grows from there. One that has all but died out may come back far too soon, whatever `--atol` is.
- **A sample very near the limit** can be judged wrongly, since amounts are only good to about `--rtol`, or less. One that's diluted to exactly the limit may be rounded over it, and be too close to call.
- **Oscillations** that set in during a batch can start late, or be missed altogether, whether they're fast or slow. A smaller `--rtol` may not show one.
- **In a loop of fast reversible reactions,** the net amount through each depends on the last digits of the rate constants. Rounding alone can move it by 1e-5 mol/L in a day, and rounded constants can drive huge amounts around the loop. The concentrations aren't sensitive to this.
- **Past 1,000 starts and ends of additions,** a result that depends on amounts near or below `--atol` can shift. The solver then no longer starts again from its smallest step at those that are close together.
- **A reactant of order 0 near zero** is only resolved to about 1e-13 of what makes and uses it, whatever `--atol` is. That's the rounding in those rates.
- **Filling an empty cycle of order 0** some 1e18 times slower than the cycle turns can make the solver run out of steps.

## What's proved, and what isn't

Apart from its comments, reading the recipe is only tested: its formulas, equations, orders, times, additions and limit. Nor is it proved that the curves are right, or that a run gets to its end. So the rules on the stop hold for the computed amounts, which can be wrong (see Limits of accuracy).

These rules are proved for every input:
- **Comments.** All that's cut from a line as a comment runs from a `#` at its start, or after a space or a tab, to its end. So it's never part of a word, and a line is faulted for its `#` only if the first one is anywhere else. That such a line is then refused is only tested.
- **Balance.** A reaction passes the balance check if and only if each kind of atom and the charge balance exactly.
- **Orders.** An order changes only how fast a reaction runs. Two parts of that are proved. A reactant's power is worked out as its order if it has one, and otherwise as the sum of its coefficients. The moles that a reaction uses and makes of each species are worked out from its equation alone. Putting those together into rates and amounts is only tested.
- **Negative concentrations.** No sample has a negative concentration. Every step and every addition is checked, and the solver never keeps a result that has one. It retries a refused step shorter, from the same concentrations, or else gives up. That a step doesn't hide a negative by rounding it up is only tested.
- **Time.** There's one sample for each time that's asked for, in order, taken when the solver's clock shows that time. The temperature program starts at time 0 and never goes back in time, and the solver pauses at each of its points. The temperature between points, and that the steps add up to the time on the clock, are only tested.
- **Additions.** The solver pauses at the start and the end of every addition that the batch reaches, however brief it is. At time 0 and at each pause, it checks just once for `at` additions, before it takes a sample or goes on. That the right amounts go in, at once or as a flow, is only tested.
- **The stop.** The stop is the earliest sample that meets the limit and has the most moles of product, counting amounts within a part in a billion as a tie. There's no stop only when no sample meets the limit. A sample that comes out over the limit by a part in a trillion or less is judged again in exact decimals, and that check is only tested.
- **The advice.** If any sample meets the limit, the advice gives the time of one that does. Otherwise it says that none does. That this is the best stop, how its time and unit are written, and the rest of the report and the CSV are only tested.

These rules are only tested:
- **The curves are accurate.** They're compared with exact formulas, Robertson's published solution and separate solvers in test/. On drawn recipes, with rate constants from 1e-3 to 1e5, ramps, jumps, additions and orders, every concentration, extent and volume has to match a plain model to a part in a million, plus 1e-11 mol/L, mol or L. With constants up to 1e10, a quench has to end the same with more samples, and a jump in temperature or a charge the same without the wait before it.
- **Atoms are conserved,** and concentrations agree with what passed through the reactions. This is tested on random stiff networks.
- **The books add up.** The moles of each species are what the vessel began with, plus what was added, plus what its reactions made, less what they used. This is tested on drawn fed batches, whose flows and samples are as close as times can be, with and without orders.
- **The advice names** a better sample that's too close to the limit to call, and each addition that's unfinished at the stop.
- **A day's pump log matches a separate solver,** in steps and time that go as its lines.
- **A reaction stops when a reactant of order 0 runs out,** and takes up what arrives later. This is tested against exact formulas, and on drawn slow batches against a model in thin slices of time, to 1e-5 mol/L or mol. Those batches have to give the same with `--rtol 1e-10 --atol 1e-40`. Running out in a fast equilibrium and building up between fast reactions are tested against formulas, with drawn constants.
- **A cycle of order 0 gives no results when it runs on next to nothing,** and otherwise matches its formula. This is tested on drawn cycles.

The program checks on every run that the reader passes on no negative time or starting amount, no addition that ends before it starts, and only species that exist. A failed check would stop the program. It isn't proved never to panic.
