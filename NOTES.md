# Notes

## Open questions about the spec
None.

## Rules that must always hold
1. A reaction whose atoms or charges don't balance exactly is refused, and one that balances isn't refused as unbalanced.
2. No concentration is ever negative. A step that would make one so is retried smaller.
3. The suggested stop meets the impurity limit. The report says that no sampled time does only when that's so.
4. No other sampled time within the limit has more moles of product than the suggested stop, ties apart.
5. The books add up: at every sample, the moles of each species are what the vessel began with, plus what has been added, plus what its reactions made, less what they used. No addition is missed or counted twice, however brief it is and wherever the samples fall.
6. The curves follow the rate laws, the temperature program and the dilution, even when some reactions are millions of times faster than others.
7. A recipe with no `volume` line gives the same answers as it did before there were additions.
8. An order changes only how fast a reaction runs. What it uses and makes is still what its equation says, so it never runs on a reactant that's used up.
9. A recipe with no orders gives the same answers as it did before there were orders.
10. No part of a word in a recipe is ever dropped as a comment.
11. No result rests on a cycle of order 0 that's running on next to nothing, as README.md defines that. The run gives up instead.

## Other rules that a user would notice
- The limit is on the sum of the species that the chemist names, in mol/L or as a molar percentage of the product. It's judged on each sample's concentrations, so dilution can bring a batch back within it.
- The start is a sample. So a batch that starts clean always has a stop, which may be "at 0 s", and the report then says that running it gains nothing.
- The material through a reversible reaction is the net amount. To see each direction, write two one-way reactions.
- The limit is strict: a sample that only rounding puts over it, in the solver or in a dilution, is never the stop.
- The limits of accuracy are documented in README.md, and the report doesn't warn of them.
- Moles of product within a part in a billion are a tie, and the earliest wins. So a plateau stops at its start, even if it's diluted later.
- A sample whose computed amounts are exactly at the limit meets it, as 0.1 + 0.2 meets 0.3, whatever floats would make of the sum. The limit is tested before amounts are rounded for printing, and only at that sample, so a batch may go over and come back.
- If a limit a part in a billion higher would give a stop with more product, the advice names that sample as too close to call. It's still marked as over.
- A concentration within 2e-308 mol/L of zero, where floats underflow, is zero. Nothing else is ever rounded up to zero. An `--atol` below that can make the solver give up.
- Times are read to 14 digits, so closer ones are the same time, and a flow between them is refused. The report writes them to 10, or more if two samples would look alike.
- `sample every … until` samples its end too, even when that isn't a multiple of the gap.
- A sample at a jump in temperature shows the temperature after it.
- A `sample every` line that would bring the samples above `--max-steps` is refused, since each needs a step. A time that two lines ask for counts twice.
- Coefficients are whole numbers up to 65,535, and a formula's counts and charge fit in 32 bits. A count can't begin with 0, so `C02` is refused.
- An order is written in digits alone, like a coefficient, so `1.0` and `+1` are refused.
- A reactant of order 0 has run out when it's below 1e-30 mol/L, where the rate falls in proportion to what's left. Reactions that are short of the same one share what arrives, in proportion to their full rates.
- Only additions change the volume, and nothing leaves the vessel. Neither they nor heats of reaction change its temperature.
- A sample at the time of an `at` shows the vessel just after it, even at time 0. So that addition is finished at a stop there, as is a flow that ends there.
- The share of an addition that has gone in is rounded to six digits, so one that's all but finished can say 100%.
- An `add` with no `volume` line is refused at the first `add`. One with no volume and no species is allowed, and adds nothing.
- A flow that lasts less than 1e-200 s goes in at once.
- A run that the solver gives up on prints no results. It gives up if the volume or the moles of a species overflow a float.
