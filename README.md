# platecost

Works out what one portion of each dish costs, and what's bought for it, from files of prices and
recipes. It follows recipes through other recipes, trim losses and unit conversions, in exact
fractions. Stocks that reuse themselves or each other are solved as simultaneous equations.

`stet build` writes the program to tmp/main. Give it any number of files, in any order:

    tmp/main examples/units.txt examples/prices.txt examples/recipes.txt

For each recipe, it prints the cost, and then how much of each ingredient is bought and what that
costs. A recipe without portions is costed by the batch.

    braised chicken: 2.04 per portion
      chicken thigh  0.2907  kg  1.9768
      onion          0.0428  kg  0.0535
      veal bones     0.0043  lb  0.0091
      water          0.1449  l   0.0000

Each figure is rounded by itself, so the lines may not add up to the total as printed. `--exact`
shows the fractions, which do.

A recipe that depends on a missing price, a missing conversion or an impossible loop gets no cost,
and the others still get theirs. `tmp/main examples/*.txt` ends like this:

    saffron chicken: NO COST, see problems 1, 2, 3

    Problems
      1. no conversion from each to kg for "chicken thigh" (examples/trouble.txt:13)
      2. no price or recipe for "saffron" (examples/trouble.txt:14)
      3. impossible loop, which consumes as much as it makes, or more: "glaze", "jus" (examples/trouble.txt:2, examples/trouble.txt:6)

| Exit code | Meaning |
|-|-|
| 0 | Every recipe was costed. |
| 1 | Some recipes have no cost. |
| 2 | The command or a file is wrong, so nothing was costed. |
| 3 | The report couldn't be written. |

## The notation
Files are UTF-8 text, with three kinds of heading. Each line belongs to the heading above it.

    units                     # conversions that hold for everything
      1 kg = 1000 g
      1 l = 1000 ml
      1 ladle = 200 ml

    ingredient onion
      price 12.50 per 10 kg   # or: price 1.25 per kg
      yield 88%               # what's usable after trimming, 100% if it's left out
      1 each = 150 g          # a weight per piece or a density, for this ingredient only

    recipe onion broth
      makes 4 l               # the whole batch, including what's kept back for the next
      serves 16               # or: 1 portion = 250 ml
      1 1/2 kg onion          # a number, a unit and a name. This is the amount after trimming.
      2 ladle onion broth     # any recipe can be used, even this one

- A recipe needs `makes`, `serves` or both. It can have conversions of its own, and other recipes can
  use it by the `portion` if it has portions.
- Numbers are written as `12`, `0.75`, `3/4` or `1 3/4`, with no currency sign or separators.
- A unit is any one word. No conversion is built in, and examples/units.txt is a start.
- Names ignore case. Units don't, so `T` and `t` can be different spoons.

NOTES.md has the finer points.

## What's proved and what's tested
**Proved**
- Adding, multiplying and dividing fractions is exact, as is telling which is less. Rounding gives
  the nearest value, with ties going up. That fractions end up in lowest terms, which `==` relies on,
  is only tested, as are reading numbers and writing out their digits.
- The trim formula buys an amount that leaves just what's needed, and never less than what's served.
  That it's applied to every line is only tested.
- A recipe has a problem noted for its lines exactly when one of them lacks a definition, a price or
  a conversion. Looking up names and converting units are only tested.
- A recipe or a loop gets no shopping list if it has such a problem, or uses a recipe that has
  already been refused. Finding which recipes use which, taking them in the right order and carrying
  a refusal into the report are only tested.

**Checked on every run**
- Each solution is put back into its equations: what's bought for a batch is exactly what's bought
  for all that goes into it. Setting up the equations is only tested.

**Only tested**
- Which loops are impossible, a portion's cost and its breakdown, that unaffected dishes keep their
  costs, the notation and the report. The solver is compared with Cramer's rule, and the whole
  program with an independent model on 1,500 random kitchens (test/reference.py).

5,000 nested recipes take under a second, and so does a loop of 40 stocks that all use each other.
Exact fractions grow long in larger tangles: 100 such stocks take about 20 seconds.
