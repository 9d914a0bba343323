# Reviews

Bugs 1 to 4 below have since been dealt with, and the owner has settled the questions. A `#` in a word is now refused, and the others stay as README.md describes them.

## 2027-01-07, at 2cca5ac: two bugs, both with order 0

Tried, on the built program:
- 800 random recipes with ramps and additions, most with orders, against a separate solver in quad precision. Sixteen differed at first. As that solver was made finer, 13 came to agree, two moved toward the program's answer, and one, which was 4 parts in 100,000 off, timed out.
- 70,000 such recipes for failures. Fifteen ran out of steps, each with an order 0 (bug 2). 40,000 against a finer run with more samples. Twelve differed, and those that I followed up were cycles of order 0 (bug 1) or growth from below `--atol`.
- 294 variants of the alkylation example with orders. Odd names and numbers, the edges of orders, times and volumes, CRLF, a link, a folder, a full disk, and a recipe that's cut short, doubled or piped from a report. None panicked.
- Size: 900,000 samples took 5 s, 20,000 flows 8 s, 2,000 species 17 s and 10,000 reactions 30 s.

### Bug 1: a dead catalyst goes on making product

    species S     C2H4  1 mol/L
    species P     C2H4
    species cat   Pd    0.001 mol/L
    species catS  PdC2H4
    species dead  Pd
    reaction bind:    cat + S -> catS;  k 1e-4; order cat 0
    reaction release: catS -> cat + P;  k 1; order catS 0
    reaction die:     cat -> dead;      k 1
    temperature 25 C at 0 s
    sample every 1 h until 2 h
    product P
    limit S <= 1 mol/L

**Right:** stop at 60 min, with about 0.0062 mol/L of P. `release` keeps up with `bind`, so the catalyst is all `cat`, which falls as 0.001 exp(-t). It passes 1e-30 mol/L at 62 s, and has then run out (NOTES.md, rules 6 and 8). Until then P is made at 1e-4 mol/L a second. The separate solver gives 0.00618436 at both samples.

**Seen:** "Best stop: 120 min, with 0.220734 mol/L of P", which is 35 times too much, and "a longer batch may give more". The exit code is 0, with no warning.

README.md warns of a cycle whose species are all below `--atol`, and says to check with a smaller one. That makes it worse. With `--atol 1e-40`, P is 0.512884, and `1e-35` and `1e-100` seem to confirm it with 0.512 and 0.513. In those runs `cat` is well above `--atol`, so the warning doesn't apply. It stays at 1e-30 for two hours, although `die` should halve it every 0.7 s. With `--rtol 1e-10 --atol 1e-40`, the solver runs out of steps.

### Bug 2: the solver gives up on a fast equilibrium with a base of order 0

In examples/alkylation.txt, start `base` at 0.5 mol/L. Write `deprotonate` as two one-way reactions, as README.md says to for orders:

    reaction deprotonate: monoH+ + base -> mono + baseH+; k 1e9; order base 0
    reaction reprotonate: mono + baseH+ -> monoH+ + base; k 1e9

**Right:** "Best stop: 75 min, with 0.486391 mol/L of mono" (NOTES.md, rule 6). The program itself finds that in 0.01 s with `--atol 1e-12` or `--rtol 1e-4`. The base runs out once, for which README.md allows about 400 steps. Its warning on cycles doesn't apply, since the other three species are plentiful.

**Seen:** with the default options, it works for 10 s, prints "the solver stopped at 4420.185609478956 s: it ran out of steps", and exits with 3. With `--max-steps 10000000` it needs 4.5 million steps and 40 s.

### For the owner to decide

Each of these could hurt a user. All but the first are named in README.md or NOTES.md.

1. **Should `#` inside a word start a comment?** It's also how a triple bond is typed. `species ArBr BrC6H4C#N 1 mol/L` is read as BrC6H4C, with none at the start. If the product is a nitrile too, the reaction still balances, and the advice is to stop at 0 min with no product. README.md only shows a comment on a line of its own.
2. **Should a catalyst of order 0 have to be there?** Take `A + cat -> P + cat; k 1e-3; order cat 0`, with `cat` first added at 1 h. The report has 83% of A converted by 30 min, beside a `cat` of 0.
3. **Should the report warn when a result grew from below `--atol`?**
   - With 1 mol/L of A, 1e-24 of B and `A + B -> 2 B; k 0.01`, B at 1 h is 5.1e-8 mol/L and should be 4.3e-9. A smaller `--atol` cures that.
   - With 0.01 mol/L of B in 1 L, `A + B -> 2 B; k 1`, `B -> D; k 0.1` and 0.2 mol of A added at 1 h, B should take another hour to come back. The advice is to stop at 90 min with 0.169 mol of D, when there would be 0.01. `--atol 1e-40` gives the same.
4. **Should it warn of an oscillation that it may have missed?** A Brusselator with all constants 1, whose B is fed from 1.5 to 3.5 mol/L over 1,000 s, oscillates from about 500 s. By the end X swings between 0.3 and 5 mol/L, in a solution to 60 digits. The report has X flat at 0.997996, even with `--rtol 1e-11`. So a slow oscillation can be missed too, where README.md says only that of a very fast one.
5. **Should it warn of a loop whose constants don't agree?** In a loop of three reversible reactions near 1e9, writing 3.33e8 for a third of 1e9 passes 3e8 mol/L through each in an hour, from 1 mol/L of material.

Two other named gaps did no harm. Four batches that were diluted to exactly the limit all met it. 3,000 run-outs of a reactant of order 0 need a higher `--max-steps`, and the program says so.

## 2027-01-07, at 17dadda: two smaller bugs, and no new wrong answer

The code hasn't changed since the review above, so its two bugs stand. Tried, on the built program, where that review didn't look:
- Rules 7 and 9 of NOTES.md. On 1,000 random recipes, the report and the CSV matched builds from before additions and from before orders, byte for byte.
- 10,000 random networks with no orders, with consistent equilibria, from -78 to 150 C and for up to a year. Each was run again shuffled with every `<=>` split in two, and again more finely. Seven differed. Six had a species that fell below `--atol`. The other moved by up to 3% between tolerances, and when cut down had a futile cycle that passed 1e13 mol/L, which no real batch could. Ten needed over 100,000 steps, and four of those over 300,000: three oscillate, and one has a futile cycle.
- 12,000 small recipes, most with orders, at looser and finer tolerances. The books added up in each such run that finished. Nine differed: seven only with an `--atol` of 1e-10 or more, and two by under 5 parts in 10,000 in the material through a reaction. Three needed over 100,000 steps at the default options, each with an order 0 in an equilibrium or a cycle, like bug 2.
- 8,000 plateaus of fast equilibria. All kept their atoms, and all stopped at their start but two, whose product was below 1e-12 mol/L.
- A titration in water, micelles of 60, a dissolving solid, chiral amplification, an Oregonator, a chain of 1,000 species, three years with constants of 1e12, and a vessel that starts all but empty. Names that need quoting in the CSV, odd line breaks, and the edges of each option. None panicked.
- Size: 200,000 temperature points or `sample at` lines took about 1 s.

### Bug 3: README.md's check of a result gives up on one slow reaction of order 0

    species A C2H4 1 mol/L
    species B C3H6
    species P C5H10
    reaction r: A + B -> P; k 0.01; order B 0
    temperature 25 C at 0 s
    volume 1 L
    add dose: 1 L from 0 h to 2 h; B 2 mol/L
    sample every 30 min until 2 h
    product P
    limit B <= 0.01 mol/L

Run it with `--rtol 1e-10 --atol 1e-40`, since README.md says to check a result with much smaller values of both.

**Right:** "Best stop: 60 min, with 0.989781 mol of P". B is used as it comes until 3,500 s, when 1/36 mol of A is left, and A then falls as exp(-0.01 t). The program finds that in under 6,000 steps with the default options, with `--rtol 1e-12` alone, or with `--atol 1e-40` alone. Unlike bugs 1 and 2, this has no cycle, no equilibrium and nothing fast.

**Seen:** after 5 s, "the solver stopped at 3500.000002004871 s: it ran out of steps", and exit code 3. examples/fed.txt with `; order diketene 0` on `acylate` takes 800,000 steps at those options, against 915 without the order. With `--rtol 1e-10 --atol 1e-35`, 93 of the 12,000 small recipes needed over 200,000 steps.

### Bug 4: a day's pump log takes minutes

This feeds examples/fed.txt from a log with a line for each second:

    { grep -v -e '^add' -e '^sample' examples/fed.txt
      echo 'sample every 1 h until 24 h'
      awk 'BEGIN { for (s = 0; s < 86400; s++)
        print "add p" s ": 0.002 mL from", s, "s to", s + 1, "s; diketene 5 mol/L" }'
    } | tmp/main -

**Right:** "Best stop: 24 h, with 0.68555 mol of PAA", in seconds. The same feed as one line gives that in 0.01 s, and a temperature log of the same length takes 0.6 s. README.md sets no limit on additions.

**Seen:** it works for 2 minutes, prints "the solver stopped at 43476.00476837158 s: it ran out of steps", and exits with 3. With `--max-steps 3000000` the answer is right, after 3.5 minutes. The time goes as the square of the lines: 21,600 take 12 s, and 43,200 take 52 s.

### For the owner to decide

README.md names both of these.

6. **Should a batch that's diluted to exactly the limit meet it?** The review above found no harm in four tries, but it often doesn't. Take 1 L with 0.27 mol/L of an inert impurity, add 2 L of solvent, and set the limit at 0.09 mol/L. The report says "No sampled time meets the impurity limit", and then that the best sample is too close to call. Of 2,000 such batches, rounding put over the limit a fifth of those diluted at once, two fifths of those diluted by a flow, and nearly four fifths of those whose impurity a reaction had made. Each was named as too close to call.
7. **Should a limit below `--atol` be refused?** `limit A <= 0 mol/L` is a natural way to ask that no starting material be left, and the advice then depends on the samples. Take `A -> P; k 1000`, from 1 mol/L, for 8 h. Sampled every second, the stop is at 2.3 min. Sampled every 10 min, no sampled time meets the limit.
