# Notes

## Open questions about the spec
None.

## Rules that must always hold
1. A dish never looks cheaper than it is. If it depends on a missing price or conversion, however
   deep in its recipes, it gets no cost, and I'm told what's missing. If a recipe behind it has a
   mistake, it gets no cost, and I'm told where.
2. Every cost is exact. A number is rounded only as it's printed, and never used again. The one
   exception is an order, which is rounded up once for each ingredient: to whole packs, or to two
   decimal places of its price's unit if it's sold loose.
3. A batch costs just what goes into it, even if that includes some of itself or of another stock
   that uses it. I buy enough that what's left after trimming is just what the recipes call for.
4. A loop that consumes as much as it makes, or more, is rejected with its recipes named, and no
   other loop is called impossible.
5. A problem in one recipe never changes or hides the cost of a dish that doesn't use it.
6. An exact total is the sum of all its exact rows, in a portion's breakdown and in an order. An
   order's row, loose or in packs, costs what it orders at its price.
7. I never run short or overbuy. What I have, make and order covers every planned line and all the
   prep, after trimming. With one pack fewer, 0.01 less of anything loose, or less of any prep, it
   wouldn't.
8. Nothing that I ask for is silently dropped. Every plan that I give is either planned or refused,
   and one with a line left out never looks complete.
9. Marking something `sold loose` never changes what a dish costs.
10. A recipe that gets a cost has no conversion of its own that leads neither to what it makes nor
    to its portions, even one that only repeats a general conversion.

## Other rules

### Reading the files
- Control characters other than tabs are refused. In a heading's indentation, a no-break space or any
  other kind of space counts as one.
- In a name or a unit, it makes no difference whether an accented letter is one character or two.
- `portions` is the same unit as `portion`. No other plural is guessed.
- An ingredient and a recipe can't share a name. A second price or yield line is a mistake, and never
  an override.
- A price may be 0, as for tap water, and that ingredient is ordered like any other. An amount may not
  be 0, except in a `have` line.
- A yield is above 0% and at most 100%, and can be written as `85%`, `0.85` or `17/20`. It applies to
  counted things too, so `2 each onion` at 80% buys 2.5 onions. Only ingredients have one, since a
  recipe's losses are already in what it makes.
- `sold loose` is just those two words. Any other line that begins with `sold` can't be read.
- Conversions chain, work both ways, and have to agree exactly. An ingredient's or a recipe's own
  can't override a general one.
- Files with no recipe at all give exit code 2.

### Mistakes
- The lines below a heading that can't be read, such as `recipie soup` or `recipe` alone, count as
  those of the heading above it.
- A heading whose name begins with a digit counts as having its price or size even if that line can't
  be read, as with `serves one`. Only that line is then the mistake.
- A recipe's mistakes are listed in the order of their lines, with a missing size at its heading.
  Each conversion is judged by the accepted ones above it, and `serves` by them all.
- A conversion that's refused for having a name as a unit isn't also called a contradiction. A unit
  that's like its own recipe's name is still refused if it's like another name too. Being under
  `units` only clears the same spelling: `cup` there doesn't clear `Cup` or `cups`.

### Costs
- An ingredient with no price isn't reported as missing one unless something uses it.
- A recipe that no purchased ingredient goes into, such as an empty one, gets no cost, and nor does
  what uses it.
- In a stock's steady state, the previous batch cost the same as this one. The very first batch isn't
  costed.
- An impossible loop is named by all the recipes that use each other, even if fewer would be
  impossible by themselves. Prices play no part in it, so a loop of free ingredients can be impossible.
  One with a missing conversion is called impossible only if its other lines already make it so.
- `serves` divides the whole batch, including what's kept back. If a chef makes 4 l and serves 3 l of
  it as 12 portions, `1 portion = 250 ml` gives their cost, and `serves 12` a third more.
- A portion may be sized by any unit that converts to it, as by `1 serving = 200 g` in a recipe and
  `1 serving = 1 portion` under `units`. If it can't be converted to what the recipe makes, that recipe
  gets no cost, but those that use it by another unit still do.
- A portion's size under `units` doesn't oblige every recipe. With `1 portion = 200 g` there, a soup
  that only says `makes 2 l` is costed by the batch, and no conversion is reported missing.
- Recipes are reported in the files' order, and purchases from the dearest down, in the unit of their
  price. Totals have 2 decimal places, and the breakdown has 4. A figure that would round to zero
  but isn't zero is shown as `<0.01` or `<0.0001`.

### Plans
- `have` ignores case. A conversion or a heading is a line of neither kind, and all such lines are
  listed. If there are none, all bad `have` lines are.
- Each wanted line is judged by itself, so one whose unit doesn't convert doesn't leave out the other
  lines for that name.
- A `have` line has to convert even if the plan doesn't need it, or its amount is 0, or its recipe
  has no cost for a reason other than a mistake of its own.
- A problem gives all its places, even those in recipes that the plan doesn't reach. Problems that are
  first met on the same wanted line keep the usual report's order, as if the plan were the last recipe
  in the files.
- What's sold loose is ordered to two decimal places even if it's counted, as in `2.5 each`.
