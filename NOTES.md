# Notes

## Open questions about the spec
None.

## Rules that must always hold
1. A reaction whose atoms or charges don't balance exactly is refused, and one that balances isn't refused as unbalanced.
2. No concentration is ever negative. A step that would make one so is retried smaller.
3. The suggested stop meets the impurity limit, and no other sampled time that meets it has more moles of product, ties apart. The report says that no sampled time meets it only when that's so.
4. The books add up. At every sample, the moles of each species are what the vessel began with, plus what has been added, plus what its reactions made, less what they used. No addition is missed or counted twice, however brief it is and wherever the samples fall. A reaction uses and makes what its equation says, whatever its orders are, so it never runs on a reactant that's used up.
5. The curves follow the rate laws, the temperature program and the dilution, even when some reactions are millions of times faster than others.
6. No part of a word in a recipe is ever dropped as a comment.
7. No result rests on a cycle of order 0 that's running on next to nothing, as README.md defines that. The run gives up instead.

## Other rules that a user would notice
- The limit is strict, and is tested on the computed amounts before they're rounded for printing. Amounts that are exactly at it meet it, as 0.1 + 0.2 meets 0.3, whatever floats would make of the sum.
- A concentration within 2e-308 mol/L of zero, where floats underflow, is zero. Nothing else is ever rounded up to zero. An `--atol` below that can make the solver give up.
- Times are read to 14 digits, so closer ones are the same time, and a flow between them is refused. The report writes them to 10, or more if two samples would look alike.
- `sample every … until` samples its end too, even when that isn't a multiple of the gap.
- A sample at a jump in temperature shows the temperature after it.
- A `sample every` line that would bring the samples above `--max-steps` is refused, since each needs a step. A time that two lines ask for counts twice.
- Coefficients are whole numbers up to 65,535, and a formula's counts and charge fit in 32 bits. A count can't begin with 0, so `C02` is refused.
- An order is written in digits alone, like a coefficient, so `1.0` and `+1` are refused.
- A reactant of order 0 has run out when it's below 1e-30 mol/L, where the rate falls in proportion to what's left. Reactions that are short of the same one share what arrives, in proportion to their full rates.
- Only additions change the volume, and nothing leaves the vessel. Heats of reaction don't change its temperature.
- An addition is finished at a stop that's at the time of its `at`, or at the end of its flow. The share of an unfinished one is rounded to six digits, so it can say 100%.
- An `add` with no `volume` line is refused at the first `add`. One with no volume and no species is allowed, and adds nothing.
- A flow that lasts less than 1e-200 s goes in at once.
