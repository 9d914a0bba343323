# Stiff Reaction Batch

Turns a reaction list into concentration curves, shows how much material passed through each reaction, and picks the sampled time with the most product within an impurity limit. It uses RODAS4, an implicit Rosenbrock method, with exact derivatives built from the list.

    stet build
    tmp/main examples/alkylation.txt
    tmp/main --csv examples/alkylation.txt > tmp/curves.csv

The report has a table of concentrations and one of reactions, and ends with:

    Best stop: 45 min, with 0.548058 mol/L of mono.
    The impurity is then 0.0310143 mol/L, which meets di + BnOH <= 6% of product.

## Recipes

    # A name, a formula, and the starting concentration if there is any.
    species A    C4H8    1 mol/L
    species H+   H^+     0.01 mol/L
    species AH+  C4H9^+
    species P    (C4H8)2
    species tar  (C4H8)3

    reaction protonate: A + H+ <=> AH+;       k 1e9;  reverse k 1e10
    reaction dimerize:  AH+ + A -> P + H+;    k 0.1 at 25 C Ea 50 kJ/mol
    reaction degrade:   3 P -> 2 tar;         A 1e8 Ea 80 kJ/mol

    temperature 25 C at 0 min
    temperature 60 C at 30 min

    sample every 10 min until 3 h
    sample at 1 us

    product P
    limit tar <= 0.005 mol/L

- **Formulas** may have brackets, and a charge after `^`, as in `[Fe(CN)6]^4-`. Any capital with its small letters counts as a kind of atom, so groups such as `Ph` or `Boc` work too.
- **Reactions** follow mass action: each coefficient is also an order. Put spaces around coefficients, `+` and arrows. Rate constants are always in mol, L and seconds. A plain `k` doesn't depend on temperature, and the other two forms follow Arrhenius.
- **The temperature** starts at time 0, runs straight from each point to the next, and holds after the last. Two points at one time make a jump.
- **Samples** from all lines are merged, with one at time 0. The batch ends at the last.
- **The limit** is on a sum of species, in mol/L or as in `limit tar + A <= 2% of product`, by moles.
- **Units** are ns, us, ms, s, min and h; C and K; and J/mol, kJ/mol and kcal/mol.

## Options

`--rtol` (1e-8) and `--atol` (1e-20 mol/L) set the error allowed in each step. Amounts below `--atol` aren't resolved, and show as `trace`, so keep it far below any amount that matters, such as an autocatalyst's seed. `--max-steps` (1,000,000) says when to give up. `--no-steps` leaves the line of solver steps out of the report, so that two reports can be compared line by line. A recipe of `-` is standard input.

The exit code is 0 for a report, even one that finds no stop, 1 for a refused recipe, 2 for a bad option or a failure to read or write, and 3 if the solver gives up.

## Limits of accuracy

The report gives no warning of these. To check a result, run it again with a much smaller `--rtol` and `--atol`.
- **Amounts below `--atol`** can be wrong by many powers of ten, and so can whatever depends on them: a limit that low, a percentage of a trace of product, or an autocatalyst that grows from there. One that has all but died out may come back far too soon, whatever `--atol` is.
- **A sample very near the limit** can be judged wrongly, since amounts are only good to about `--rtol`, or less.
- **Oscillations** that set in during a batch can start late, or be missed if they're very fast.
- **In a loop of fast reversible reactions,** the net amount through each depends on the last digits of the rate constants. Rounding alone can move it by 1e-5 mol/L in a day, and rounded constants can drive huge amounts around the loop. The concentrations aren't sensitive to this.

## What's proved, and what isn't

Proved, for every input:
- **Balance.** A reaction is added to the network if and only if each kind of atom and the charge balance exactly. Reading the formulas and equations is only tested, on drawn recipes with brackets, charges and coefficients.
- **Negative concentrations.** Every step is checked, so the solver never keeps one that has a negative concentration, and no sample has one. After a step is refused, the next try is shorter and starts from the same concentrations, unless the solver gives up. That runs get to their end, and that a step doesn't hide a negative by rounding it up, is only tested.
- **Time.** The sample times rise, and are just those that the recipe's reader asks for. Each sample is taken when the solver's clock shows its time. A temperature program starts at 0 and never goes back, and the solver pauses at each of its points on the way. Reading the times, the temperature between points, and that the steps add up to the time on the clock are only tested.
- **The stop.** The chosen sample meets the limit, and no sample within the limit has more product by over a part in a billion. It's the earliest such sample, and none is chosen only when none meets the limit. This is about the computed concentrations. Reading the limit is only tested. So is the check in exact decimals, which decides when floats put a sample over the limit by a part in a trillion or less.
- **The advice.** If any sample meets the limit, the advice gives the time of one that does. Otherwise it says that none does. That this is the chosen sample, how its time and unit are written, and the rest of the report and the CSV are only tested, on drawn batches in seconds, minutes and hours.

Only tested:
- Accuracy, against exact formulas, Robertson's published solution and a separate solver in test/. On drawn recipes, with rate constants from 1e-3 to 1e5, ramps and jumps, every concentration and extent has to match a plain model to a part in a million, plus 1e-11 mol/L. With constants up to 1e10, a quench has to end the same with more samples, and a jump in temperature the same without the cold wait before it.
- That the advice names a better sample that's too close to the limit to call.
- That atoms are conserved, and that concentrations agree with what passed through the reactions, on random stiff networks.

Checked at run time: that the reader passes on no negative time or starting amount, and only species that exist. A failed check would stop the program. It isn't proved never to panic.
