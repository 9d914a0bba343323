# Reviews

## 2027-01-07, at 2cca5ac: two bugs, both with order 0

Tried, on the built program:
- 800 random recipes with ramps and additions, most with orders, against a separate solver in quad precision. Sixteen differed at first. As that solver was made finer, 13 came to agree, two moved toward the program's answer, and one, which was 4 parts in 100,000 off, timed out.
- 70,000 such recipes for failures. Fifteen ran out of steps, each with an order 0 (bug 2). 40,000 against a finer run with more samples. Twelve differed, and those that I followed up were cycles of order 0 (bug 1) or growth from below `--atol`.
- 294 variants of the alkylation example with orders. Odd names and numbers, the edges of orders, times and volumes, CRLF, a link, a folder, a full disk, and a recipe that's cut short, doubled or piped from a report. None panicked.
- Size: 900,000 samples took 5 s, 20,000 flows 8 s, 2,000 species 17 s and 10,000 reactions 30 s.

### Bug 1: a dead catalyst goes on making product

    species S     C2H4  1 mol/L
    species P     C2H4
    species cat   Pd    0.001 mol/L
    species catS  PdC2H4
    species dead  Pd
    reaction bind:    cat + S -> catS;  k 1e-4; order cat 0
    reaction release: catS -> cat + P;  k 1; order catS 0
    reaction die:     cat -> dead;      k 1
    temperature 25 C at 0 s
    sample every 1 h until 2 h
    product P
    limit S <= 1 mol/L

**Right:** stop at 60 min, with about 0.0062 mol/L of P. `release` keeps up with `bind`, so the catalyst is all `cat`, which falls as 0.001 exp(-t). It passes 1e-30 mol/L at 62 s, and has then run out (NOTES.md, rules 6 and 8). Until then P is made at 1e-4 mol/L a second. The separate solver gives 0.00618436 at both samples.

**Seen:** "Best stop: 120 min, with 0.220734 mol/L of P", which is 35 times too much, and "a longer batch may give more". The exit code is 0, with no warning.

README.md warns of a cycle whose species are all below `--atol`, and says to check with a smaller one. That makes it worse. With `--atol 1e-40`, P is 0.512884, and `1e-35` and `1e-100` seem to confirm it with 0.512 and 0.513. In those runs `cat` is well above `--atol`, so the warning doesn't apply. It stays at 1e-30 for two hours, although `die` should halve it every 0.7 s. With `--rtol 1e-10 --atol 1e-40`, the solver runs out of steps.

### Bug 2: the solver gives up on a fast equilibrium with a base of order 0

In examples/alkylation.txt, start `base` at 0.5 mol/L. Write `deprotonate` as two one-way reactions, as README.md says to for orders:

    reaction deprotonate: monoH+ + base -> mono + baseH+; k 1e9; order base 0
    reaction reprotonate: mono + baseH+ -> monoH+ + base; k 1e9

**Right:** "Best stop: 75 min, with 0.486391 mol/L of mono" (NOTES.md, rule 6). The program itself finds that in 0.01 s with `--atol 1e-12` or `--rtol 1e-4`. The base runs out once, for which README.md allows about 400 steps. Its warning on cycles doesn't apply, since the other three species are plentiful.

**Seen:** with the default options, it works for 10 s, prints "the solver stopped at 4420.185609478956 s: it ran out of steps", and exits with 3. With `--max-steps 10000000` it needs 4.5 million steps and 40 s.

### For the owner to decide

Each of these could hurt a user. All but the first are named in README.md or NOTES.md.

1. **Should `#` inside a word start a comment?** It's also how a triple bond is typed. `species ArBr BrC6H4C#N 1 mol/L` is read as BrC6H4C, with none at the start. If the product is a nitrile too, the reaction still balances, and the advice is to stop at 0 min with no product. README.md only shows a comment on a line of its own.
2. **Should a catalyst of order 0 have to be there?** Take `A + cat -> P + cat; k 1e-3; order cat 0`, with `cat` first added at 1 h. The report has 83% of A converted by 30 min, beside a `cat` of 0.
3. **Should the report warn when a result grew from below `--atol`?**
   - With 1 mol/L of A, 1e-24 of B and `A + B -> 2 B; k 0.01`, B at 1 h is 5.1e-8 mol/L and should be 4.3e-9. A smaller `--atol` cures that.
   - With 0.01 mol/L of B in 1 L, `A + B -> 2 B; k 1`, `B -> D; k 0.1` and 0.2 mol of A added at 1 h, B should take another hour to come back. The advice is to stop at 90 min with 0.169 mol of D, when there would be 0.01. `--atol 1e-40` gives the same.
4. **Should it warn of an oscillation that it may have missed?** A Brusselator with all constants 1, whose B is fed from 1.5 to 3.5 mol/L over 1,000 s, oscillates from about 500 s. By the end X swings between 0.3 and 5 mol/L, in a solution to 60 digits. The report has X flat at 0.997996, even with `--rtol 1e-11`. So a slow oscillation can be missed too, where README.md says only that of a very fast one.
5. **Should it warn of a loop whose constants don't agree?** In a loop of three reversible reactions near 1e9, writing 3.33e8 for a third of 1e9 passes 3e8 mol/L through each in an hour, from 1 mol/L of material.

Two other named gaps did no harm. Four batches that were diluted to exactly the limit all met it. 3,000 run-outs of a reactant of order 0 need a higher `--max-steps`, and the program says so.
