# Notes

## Open questions about the spec
- **What is the impurity limit a limit on?** The spec doesn't say. Here it's the sum of the species that the chemist names, either in mol/L or as a molar percentage of the product.
- **Is the start a sampled time?** Here it is. So a batch that starts clean always has a stop, which may be "at 0 s", and the report then says that running it gains nothing.
- **What is "material through" a reversible reaction?** Here it's the net amount. To see each direction, write two one-way reactions.
- **May the stop be over the limit by the solver's rounding?** Here it may not. If 0.01 mol/L of a contaminant all turns into the impurity and the limit is 0.01 mol/L, rounding can put every later sample over. The advice then names the best of them as too close to call. It could be the stop instead, if the limit gave way by a part in a billion.
- **Should the report warn when it can't vouch for an answer?** Here it doesn't, and README.md lists the cases under "Limits of accuracy". In the worst, an autocatalyst falls below `--atol` and then grows: with `A + B -> 2 B; k 1`, 1 mol/L of A and 1e-30 of B, it shows 0.64 mol/L of B at 60 s, where 0.0001 is right. Solving each batch again with tighter tolerances would expose most such cases, but take over twice as long.

## Rules that must always hold
1. A reaction whose atoms or charges don't balance exactly is refused, and one that balances isn't refused as unbalanced.
2. No concentration is ever negative. A step that would make one so is retried smaller.
3. The suggested stop meets the impurity limit. The report says that no sampled time does only when that's so.
4. No other sampled time within the limit gives more product than the suggested stop, ties apart.
5. The books add up: each species changes by what passed through its reactions, so no atom appears or vanishes.
6. The curves follow the rate laws and the temperature program, even when some reactions are millions of times faster than others.

## Other rules that a user would notice
- Amounts of product within a part in a billion are a tie, and the earliest wins. So a plateau stops at its start.
- A sample whose computed amounts are exactly at the limit meets it, as 0.1 + 0.2 meets 0.3, whatever floats would make of the sum. The limit is tested before amounts are rounded for printing, and only at that sample, so a batch may go over and come back.
- If a limit a part in a billion higher would give a stop with more product, the advice names that sample as too close to call. It's still marked as over.
- A concentration within 2e-308 mol/L of zero, where floats underflow, is zero. Nothing else is ever rounded up to zero. An `--atol` below that can make the solver give up.
- Times are read to 14 digits, so closer ones are the same time. The report writes them to 10, or more if two samples would look alike.
- `sample every … until` samples its end too, even when that isn't a multiple of the gap.
- A sample at a jump in temperature shows the temperature after it.
- A `sample every` line that would bring the samples above `--max-steps` is refused, since each needs a step. A time that two lines ask for counts twice.
- Coefficients are whole numbers up to 65,535, and a formula's counts and charge fit in 32 bits. A count can't begin with 0, so `C02` is refused.
- The vessel is closed and its volume is constant. Heats of reaction don't change its temperature.
- A run that the solver gives up on prints no results.
