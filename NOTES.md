# Notes

## Open questions about the spec
- **What is the impurity limit a limit on?** The spec doesn't say. Here it's the sum of the species that the chemist names, either in mol/L or as a molar percentage of the product.
- **Is the start a sampled time?** Here it is. So a batch that starts clean always has a stop, which may be "at 0 s", and the report then says that running it gains nothing.
- **What is "material through" a reversible reaction?** Here it's the net amount. To see each direction, write two one-way reactions.

## Rules that must always hold
1. A reaction whose atoms or charges don't balance exactly is refused, and one that balances isn't refused as unbalanced.
2. No concentration is ever negative. A step that would make one so is retried smaller.
3. The suggested stop meets the impurity limit. The report says that no sampled time does only when that's so.
4. No other sampled time within the limit gives more product than the suggested stop.
5. The books add up: each species changes by what passed through its reactions, so no atom appears or vanishes.
6. The curves follow the rate laws and the temperature program, even when some reactions are millions of times faster than others.
