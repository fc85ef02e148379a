# Notes

## Open questions about the spec
- **Does a trim yield apply to things that are counted?** We assume that every amount in a recipe is
  the usable amount, so `2 each onion` at a yield of 80% buys 2.5 onions. If a chef means two onions
  as they were bought, the dish looks a little too dear, which is the safer mistake.
- **Should a line that can't be read stop every dish?** We assume so. A line that was skipped could be
  an ingredient or a yield of any dish. The same goes for files that contradict themselves. A missing
  price, a missing conversion or an impossible loop stops only the recipes that depend on it.
- **Is a stock that reuses itself costed in its steady state?** We assume so: the previous batch cost
  the same as this one. The very first batch, which has no previous one, isn't costed.

## Rules that must always hold
1. A dish never looks cheaper than it is. If it depends on a missing price or conversion, however
   deep in its recipes, it gets no cost, and I'm told what's missing.
2. Every cost is exact. A number is rounded only as it's printed, and never used again.
3. I buy enough: what's left after trimming is just what the recipes call for.
4. A batch costs just what goes into it, even if that includes some of itself or of another stock
   that uses it.
5. A loop that consumes as much as it makes, or more, is rejected with its recipes named, and no
   other loop is called impossible.
6. A problem in one recipe never changes or hides the cost of a dish that doesn't use it.
7. A portion's exact cost is the sum of the exact costs in its breakdown.
