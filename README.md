# platecost

platecost tells a chef what one portion of each dish costs, and what has to be bought for it. It reads
files of prices and recipes, and follows each recipe through other recipes, trim losses and unit
conversions, in exact fractions. It solves stocks that reuse themselves or each other, and it never
guesses a missing price. It can also say [what to prep and order](#planning-a-service) for a service.

## A first example
Save this as soup.txt:

    units
      1 kg = 1000 g

    ingredient onion
      price 12 per 10 kg
      yield 80%

    ingredient bones
      price 2 per kg

    recipe stock
      makes 10 l
      4.5 kg bones
      1 l stock

    recipe onion soup
      serves 4
      800 g onion
      1 l stock

Run `stet build`, which writes the program to tmp/main. Then give it the file:

    tmp/main soup.txt

It prints:

    stock: 10.00 per batch of 10 l
      bones  5  kg  10.0000

    onion soup: 0.55 per portion
      onion   0.25  kg  0.3000
      bones  0.125  kg  0.2500

Each recipe gets its cost, and then a row for each ingredient, with how much is bought and what that
costs. A portion of soup has 200 g of peeled onion, so 250 g is bought. The stock has no portions, so
it's costed by the batch. Each batch starts with a litre of the last one, which brings its 4.5 kg of
bones up to 5.

Each figure is rounded by itself, so the rows may not add up to the total as printed. `--exact` shows
the fractions, which do.

You can give any number of files, in any order. The folder examples/ has a larger kitchen:

    tmp/main examples/units.txt examples/prices.txt examples/recipes.txt

## The notation
Files are UTF-8 text, with three kinds of heading. Each line belongs to the heading above it.

    units                     # conversions that hold for everything
      1 kg = 1000 g
      1 l = 1000 ml
      1 ladle = 200 ml

    ingredient onion
      price 12.50 per 10 kg   # or: price 1.25 per kg
      yield 88%               # what's usable after trimming, 100% if it's left out
      1 each = 150 g          # a weight per piece or a density, for this ingredient only
      sold loose              # a plan orders it by amount, or in whole packs if this is left out

    recipe onion broth
      makes 4 l               # the whole batch, including what's kept back for the next
      serves 16               # or: 1 portion = 250 ml
      1 1/2 kg onion          # a number, a unit and a name. This is the amount after trimming.
      2 ladle onion broth     # any recipe can be used, even this one

- A recipe needs `makes`, `serves` or both. It can have conversions of its own, and other recipes can
  use it by the `portion` if it has portions.
- Numbers are written as `12`, `0.75`, `3/4` or `1 3/4`, with no currency sign or separators.
- A unit is one word that doesn't begin with a digit or a fraction sign (¼, ½, ¾, or ⅐ to ⅞). So
  `1 ½ kg flour` can't be read: write `1 1/2 kg flour`. A name such as `½ chicken` is fine.
- No conversion is built in, and examples/units.txt is a start.
- A line that begins with `#` is a comment. Later in a line, `#` needs a space on both sides to begin
  one, so `flour #2` is a name.
- Names ignore case. Units don't, so `T` and `t` can be different spoons.

Some lines [may not mean what you expect](#what-to-watch-for), and NOTES.md has the finer points.

## Planning a service
`--plan PLAN` prints a prep list and an order in place of the costs, and works with `--exact`. A plan
has the usual numbers, names and comments, but no headings. Lines for one name add up. More than one
`--plan` is a wrong command, so put the services in one file to order for them together.

    80 portions onion soup    # wants something, as a recipe's line does
    have 4 l brown stock      # what's on the shelves, which may be 0
    have 3 kg onion           # as bought, before trimming

`tmp/main --plan examples/saturday.plan examples/*.txt` prints:

    Prep
      brown stock: 16.8407 l (1.6841 x the recipe)
      white stock: 6.6841 l (0.8355 x the recipe)
      onion soup: 24 l (10 x the recipe)
      braised chicken: 40 portion (10 x the recipe)

    Order
      gruyère: 4 x 1 kg = 96.00 (short by 3.3684 kg)
      chicken thigh: 13 x 1 kg = 88.40 (short by 12.0761 kg)
      veal bones: 23 x 1 lb = 48.30 (short by 22.2765 lb)
      onion: 2 x 10 kg = 25.00 (short by 13.4891 kg)
      butter: 1 x 250 g = 2.45 (short by 60 g)
      water: 28 x 1 l = 0.00 (short by 27.7285 l)

    Order total: 260.15
    Food cost: 253.46

- **Prep** has the least of each recipe that, with the shelves, covers the plan and all the prep,
  including what a loop puts back into itself. Nothing is bought for what's on the shelves, and a
  surplus doesn't turn back into its ingredients. Next is always the first recipe in the files that
  waits for no other. A recipe waits for those that it uses, however deep, unless they use it too.
- **Order** has the dearest row first, and whole packs of all that isn't sold loose. A pack is the
  amount in the price line. An ingredient's needs are added up, with trimming allowed for and the
  shelves taken off, and only then rounded up.
- **Food cost** is what the wanted lines cost, whatever is on the shelves and however the packs fall.

An ingredient that's `sold loose` is ordered by amount, in its price's unit, rounded up to two decimal
places. It costs that amount at the price's rate, so `price 12.50 per 10 kg` is 1.25 a kilo:

    gruyère: 0.51 kg = 12.24 (short by 0.5053 kg)

`--exact` orders the same amount, shown as `51/100 kg`. `sold loose` ignores case, and can stand
anywhere under its ingredient, but only once. It changes nothing but the order and its total.

A dear loose ingredient, such as saffron, is best priced per gram. At `price 9000 per kg`, a need for
0.1 g is rounded up to `0.01 kg = 90.00`. At `price 9 per g`, the order is `0.1 g = 0.90`.

A plan doesn't check that a loop has something to start from. A stock that takes a ladle of itself is
planned in its steady state, as it's costed, even with none on the shelves.

An empty list says `nothing`. Amounts are rounded to the nearest as they're printed, as in a breakdown.

A wanted line that would stop a recipe from being costed is left out of both lists, whatever is on the
shelves. The report then begins with `Left out`, its totals read `Order total: at least 21.50` and
`Food cost: NO COST`, and it ends with the problems that stop those lines, numbered as they're first
met. Other problems aren't shown, and don't change the exit code.

A `have` line for an ingredient with no price, or a recipe with a mistake, is ignored. The run stops
for any other whose name is unknown or whose unit doesn't convert, for a line of neither kind, for a
plan that can't be read or wants nothing, and for whatever stops it without a plan.

## When something is missing or wrong
A recipe that depends on a missing price, a missing conversion or an impossible loop gets no cost,
and the others still get theirs. `tmp/main examples/*.txt` ends like this:

    saffron chicken: NO COST, see problems 1, 2, 3

    Problems
      1. no conversion from each to kg for "chicken thigh" (examples/trouble.txt:13)
      2. no price or recipe for "saffron" (examples/trouble.txt:14)
      3. impossible loop, which consumes as much as it makes, or more: "glaze", "jus" (examples/trouble.txt:2, examples/trouble.txt:6)

A mistake under a recipe's heading stops only that recipe and those that use it, however deep. That
covers a line that can't be read or doesn't belong there, a second `makes` or `serves`, a conversion
that contradicts others or can't measure what the recipe makes, and a missing size. Each mistake is a
problem of its own:

      1. stew needs a makes line or a serves line (r.txt:1)

A recipe with a mistake lists only its mistakes. Its other lines aren't followed, and no missing
conversion to it is reported. One with a line that can't be read isn't also said to lack a size.

The whole run stops for a file that can't be read, a name that's defined twice, a heading that may be
a recipe's line, `units` indented under an ingredient or a recipe ([see below](#what-to-watch-for) for
both), or a mistake under `units`, under an ingredient or above the first heading. It then also lists the
recipes' lines that can't be read.

| Exit code | Meaning |
|-|-|
| 0 | Every recipe was costed, or every wanted line was planned. |
| 1 | Some recipes have no cost, or some wanted lines were left out. |
| 2 | The command, a file or the plan is wrong, so nothing was costed or planned. |
| 3 | The report couldn't be written. |

If its reader stops early, as `| head` does, the command ends quietly by SIGPIPE, like other tools.

## What to watch for

### Numbers and comments
The program gives no warning of these.
- `price 60 per 4/5 lb` is for four fifths of a pound, and not a case of four bags. For four bags of
  5 lb, write `price 60 per 20 lb`.
- `1.500 g` is a gram and a half. Write `1500 g` if you mean a kilo and a half.
- `#10 can beef` is a comment, so that beef is left out of its recipe or plan. So is the end of
  `tuna # 1`, which is just `tuna`. Write `1 can beef` and `tuna #1`.

### Where a conversion holds
Whatever is under `units` holds for everything. So `1 lb = 16 oz` with `1 cup = 8 oz` gives everything
a density, and a missing one goes unreported. Writing `1 cup = 8 floz` avoids that.

In the same way, a portion's weight under `units` gives a weight to a recipe that only says `serves`.
With `1 portion = 200 g` there, a recipe that `serves 4` is taken to weigh 800 g. A dish that takes
`400 g` of it is then charged for half the batch, whatever that really weighs.

One ingredient's density goes straight under its own heading. A `units` heading stops the run if the
nearest heading above it in that file is an ingredient or a recipe, and is indented less. A space or a
tab counts as one. Indentation means nothing otherwise.

A recipe's conversions only measure what it makes. So one is a mistake in that recipe if no chain links
its units to the unit in `makes`, or to `portion`. A chain may use the recipe's conversions in any
order, the general ones and `serves`. This is only reported if the recipe has no other kind of mistake.

A conversion that's accepted still never applies to the recipe's lines. With `makes 400 g` and
`1 each = 400 g`, a line of `1 each ribeye` is costed at the ingredient's own weight per piece. Write
`400 g ribeye`.

### Lines that read as something else
`2 eggs = 100 g` reads as a conversion, which would leave the eggs out. So a conversion under a recipe
is a mistake in that recipe, if either unit matches the name of an ingredient or of another recipe, in
any file. They match if, ignoring case, they're equal or one is the other plus `s` or `es`. `portion`,
and any unit that appears under `units`, never match. Write `2 each egg` or `100 g egg`.

This doesn't catch `2 yolks = 36 g` where nothing is named yolk, even if there's an `egg yolk`. Nor
does it catch other plurals, such as `loaves` for `loaf`, or `2 egg = 100 g` if `egg` appears under
`units`. Those are taken as conversions if they can measure what the recipe makes, as with
`makes 1 kg`, and then add nothing to the cost.

`ingredient 2 kg beef` reads as a heading, which would leave the beef out of the recipe above. So a
heading whose name begins with a digit stops the whole run, if it's an ingredient with no price, or a
recipe with no `makes` or `serves` line. Write a recipe's line as `2 kg beef`.
`ingredient 00 pizza flour` with a price is fine, as is `recipe 12 oz ribeye` with a size.

This doesn't catch a line with its name first, such as `ingredient beef 2 kg` or `recipe stock 2 l`,
or one that happens to have a price or a size below it. Nor does it catch `ingredient .5 kg beef` or
`ingredient ½ kg beef`, whose names don't begin with a digit. Those are all taken as headings, and the
recipe above is costed without them.

## What's proved and what's tested
The proofs are about the exact costs and lists, for the recipes and plans as the program has read them.
Reading the files and printing the report are mostly only tested, as is that the program never crashes.
So no proof says that a line was read as you meant it. One that
[reads as something else](#lines-that-read-as-something-else) can still make a dish too cheap, and a
misspelt heading counts as a mistake in the recipe above it.

**Proved of every dish** (`costing.of`)
- If it depends on a missing definition, price or conversion, however deep, it gets no cost, and one
  of its problems says what's missing. The same goes if its own portion can't be converted.
- If any recipe behind it was found to have a mistake, it gets no cost, and each of those mistakes is
  among its problems, with its line.
- Each batch behind it costs just what its lines add up to, with trimming allowed for, even in a loop.
  Only one cost fits those lines, so a recipe that the dish doesn't use can't change it.
- Selling something loose doesn't change its cost (`costing.loose_changes_no_cost`). That it can't
  gain or lose a cost that way, and that its breakdown stays the same, is only tested.
- Its cost is a portion's share of its batch, or the whole batch if it has no portions. Its breakdown
  has that share of each ingredient that's bought, at its price, and adds up to the total.
- It gets no cost if it's in an impossible loop, or uses one.
- It does get a cost if it's sound and any portion that it has converts, whatever is wrong with other
  recipes, unless a mistake stops the whole run.

A recipe is *sound* if it and all the recipes behind it lack nothing, were found to have no mistake,
each lead to something that's bought, and are possible.

Recipes are *possible* if they make more than they consume: each batch can be given a value above that
of the batches that go into it. They're *impossible* if there are values, none negative and not all zero,
by which no batch gains. That every loop is one or the other is a known theorem, not proved here.

**Proved of every plan** (`service.of`)
- Each wanted line is either planned or among those left out. There's a food cost only if none is left
  out, and it's what the wanted lines cost by the rules above.
- A line is left out if it, or a recipe behind it, lacks a definition, a price or a conversion, has a
  mistake, or is in an impossible loop. It's planned if it lacks nothing, and names an ingredient or a
  sound recipe.
- What's needed is every planned line and every line of all the prep, with trimming, and nothing else.
- Every `have` line that isn't ignored is counted, with no trimming. It stops the plan exactly when its
  name is unknown or its unit doesn't convert.
- The order has each ingredient that the shelves are short of, and no other. If it's sold loose, its
  amount has at most two decimal places and covers the need, and 0.01 less wouldn't. Otherwise its
  whole packs cover the need, and one fewer wouldn't. Each row costs what it orders at its price, its
  shortfall is right, and the total is the sum of all the rows.
- That the prep is enough, with none left over, is checked on every run (see below). Prep that passes
  is proved to be the least that would do, if its recipes are possible (`prep.is_the_least`).

**Proved of the parts**
- As a loop is solved, an impossible one gets a problem that names all its recipes, and a possible
  one isn't called impossible. That this problem reaches the report is only tested.
- Two units convert exactly when a chain of your conversions links them, and the result is right if
  those conversions are. Conversions are called contradictory exactly when they can't all be true.
- An ingredient, or a recipe with no mistake, keeps the price, yield, `makes`, `serves`, conversions
  and lines under its heading. No price, yield, batch size, conversion or line is made up, and the
  general conversions are just those under `units`. An ingredient is sold loose exactly if a line
  under it says so.
- A recipe is found to have a mistake if a line can't be read or doesn't belong, if it has a second
  `makes` or `serves` or has neither, or if a conversion has a name for a unit. Each line that can't
  be read is among its mistakes.
- If a recipe has no mistake, a chain links each of its conversions to what it makes or to a portion.
- A unit is taken for a name, as in `2 eggs = 100 g`, exactly by
  [the rule above](#lines-that-read-as-something-else), whichever file has the name.
- Each ingredient and recipe is found by its name, and no name finds anything else.
- A recipe counts as giving a portion's size exactly when it makes portions, or a chain links one of
  its own conversions to them.
- What's bought is never less than what's served, and trimming it leaves just what's needed.
- Adding, subtracting, multiplying, dividing and comparing fractions is exact. Rounding for display
  gives the nearest value, with ties going up.

**Checked on every run**
- A library finds the loops and their order. A proved check confirms each before it's solved, and the
  program panics if one is wrong, or if one that a plan needs was passed over.
- The library's greatest common divisor really divides both numbers.
- Each solution is put back into its equations, though it's proved to satisfy them.
- The search for a plan's prep isn't proved. A proved check confirms that no recipe runs short, and
  that nothing is left over of any that's made, and the program panics if not.

**Only tested**
- Most of reading is only tested. That covers the notation and its numbers, which heading a line belongs
  to, that every ingredient, recipe and general conversion is passed on to be costed, and that files and
  recipes with no mistake are accepted. It also covers refusing a heading that may be a line, an indented
  `units` or a fraction sign for a unit, which mistakes stop the whole run, and that a recipe's other
  mistakes are all listed, in the right words.
- For the report, tests check its digits, order and layout, lowest terms, the places of problems, that a
  dish lists no problem but those that stop it, and the exit codes.
- For plans, tests check reading one, refusing a second, that the search's answer passes its check, that
  no unused loop is solved, the order of each list, which problems are given for a line that's left out,
  and the words that mark a plan as incomplete.

test/reference.py compares the exact and the rounded report with an independent model on 3,000 random
kitchens, a third of them with mistakes, and the solver's tests compare it with Cramer's rule.
test/reference_plans.py does the same for 3,000 random plans, by trying every possible prep list.

`stet prove` checks the proofs, and `stet test --scripts` runs all the tests.

## How long it takes
5,000 nested recipes take about a second, but only if their breakdowns are short. If each leads to
hundreds of ingredients, the report can have millions of lines, and take a minute or two.

A loop of 40 stocks that all use each other takes about a second too. Exact fractions grow long in larger
tangles: 100 such stocks take about 20 seconds. A loop of 200 stocks with few links can take 5 seconds,
depending on the order of their lines. But with hundreds of ingredients, a loop of over 100 recipes can
take minutes.

A plan reads every recipe, but only solves those behind its wanted lines, so it never waits for a loop
that it doesn't use (test/unused_loops.py). One that preps all of a very long loop takes longer than its
costs do: a ring of 1,000 stocks takes a second, and one of 5,000 about a minute.
