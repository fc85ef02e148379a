# Reviews
Each review describes the program as it was then. Since these, bug 1 has been fixed, and so has bug 2 for
a plan that doesn't use the loop. Point 4 is refused, and so is a conversion in 1 or 9 that can't measure
what its recipe makes. README.md gives the limits in 9 and 10, and rounding up in 8 is settled. The other
points stay as they are.

## 2027-01-06, at 47d42af
I read all the code that runs, and tried the built program on:
- odd numbers, names, comments, line endings and encodings, and lines that look like something else
- files that were given twice, linked, piped, cut short or joined, its own report as input, and a full disk
- loops just under, at and just over breaking even, and the edges of loose amounts, packs and shelves
- 1,500 random kitchens with plans, against a model of my own. Every exact cost, refusal, prep amount,
  order total and food cost agreed.
- kitchens of up to 20,000 recipes, and loops of up to 250

I found no wrong arithmetic and no panic. There are two bugs.

### Bug 1: with two plans, the first is dropped without a word
    echo "10 kg onion" > lunch.plan
    echo "1 kg butter" > dinner.plan
    tmp/main --plan lunch.plan --plan dinner.plan examples/*.txt

**Right answer:** an order with both the onions and the butter, or exit code 2 for a wrong command.
The command takes any number of other files, so a chef may well give it two plans. Rules 8 and 10 in
NOTES.md say that an order covers what's planned, and never looks complete with a line left out.

**What it did:** it ordered only the butter, printed `Order total: 9.80` and `Food cost: 9.80`, and
exited with 0, with nothing on standard error. It does the same if lunch.plan doesn't exist.

### Bug 2: a large kitchen with a loop takes minutes, even for a plan that uses no recipe
This Python writes big.txt, a caterer's 1,000 recipes in 170 KB. Each has 8 ingredients and uses 3
other recipes. The ten stocks take leftovers of dishes, which ties 144 recipes into a loop.

    from random import Random
    r = Random(1)
    for i in range(600):
        print(f"ingredient f{i}\nprice {r.randint(100, 5000) / 100} per kg\nyield {r.randint(55, 100)}%")
    for n in range(1000):  # 10 stocks, then 140 sauces, then 850 dishes
        print(f"recipe d{n}\nmakes {r.randint(20, 200) / 10} l")
        for i in r.sample(range(600), 8): print(f"{r.randint(1, 999)} g f{i}")
        for k in r.sample(range(1000) if n < 10 else range(min(n, 150)), 3):
            print(f"{r.randint(100, 500)} ml d{k}")

    echo "1 kg f0" > one.plan
    tmp/main --plan one.plan examples/units.txt big.txt
    tmp/main examples/units.txt big.txt

**Right answer:** the same reports in seconds. The plan wants one bought ingredient, so no recipe
bears on it. For the costs, a short Python script with exact integers worked out every breakdown in 26
seconds, and its 1,000 totals were the same. README.md gave 5 seconds for "a loop of 200 stocks with
few links".

**What it did:** the plan took 80 seconds and the costs 115, with no output until the end. The answers
were right. If the stocks use no recipes, the costs take 3 seconds. With recipes of that size in one
loop, each using three others, 40 took 3 seconds, 80 took 34, 120 took 159, and I stopped 200 after 400.
All these were timed on four cores, with up to four runs at once. Loops this large will be rare.

### For the owner to decide
These follow from the notation as README.md and NOTES.md give it, but could cost a chef money. In 1 to
5, a dish can be too cheap with no warning. The stew is `recipe stew`, `serves 1` and
`1 kg onion`, which costs 1.00, and lines were added at its end.

1. **A line that reads as a conversion.** The stew stays at 1.00 with `6 anchovies = 30 g` beside a
   priced `anchovy`, with `2 yolks = 36 g` beside `egg yolk`, and with `2 egg = 100 g` if `egg` is under
   `units`. Should a recipe's conversion be refused if nothing uses it?
2. **A line that reads as a heading.** It stays at 1.00 with `ingredient beef 2 kg` or
   `recipe stock 2 l`, though the second is reported as a recipe with no size. So it does with
   `ingredient .5 kg beef` and `ingredient ½ kg beef`, which README.md doesn't mention. Should an
   ingredient with no price that nothing uses be reported?
3. **A line that reads as a comment.** `#10 can beef`, for the can size, is skipped in a recipe or a plan.
4. **`units` indented under an ingredient holds for everything.** With `units` and `1 cup = 120 g`
   indented under flour, `1 l milk` is costed as 0.48 kg, where its missing density would have been
   reported. Should an indented `units` be refused?
5. **A batch with no weight gets one from a general portion.** With `1 portion = 200 g` under `units`, a
   recipe of `serves 4` and `2 kg beef` is taken to weigh 800 g. That's what the files say, but a dish
   that takes `400 g` of it is charged for half the batch, whatever it really weighs.
6. **A misspelt heading hides the cost of the good recipe above it.** `recipie b` or `ingredent salt`
   below the stew gives the stew no cost, though rule 6 reads as if it shouldn't. The line is reported.
7. **`serves` counts what's kept back.** With `makes 4 l`, `serves 12` and `1 l` of itself, a plan for
   12 portions preps and orders for 1.3333 batches. A chef who meant the 3 l that's served overbuys.
8. **A dear loose ingredient is overbought.** For 0.1 g of saffron at `9000 per kg`, the order is
   `0.01 kg = 90.00`. That's from rounding up, which is still the open question in NOTES.md. Pricing it
   per gram avoids it.

## 2027-01-06, at f9b19b1
This is a second review of the same code, so both bugs above still stand. I read all the code that
runs, and the earlier tickets, and tried the built program on:
- conversions under different headings that meet, suppliers' ways of writing packs and prices, Persian,
  Turkish and Japanese names, `have` lines beside left-out ones, wrong commands and a closed output
- 20,000 copies of the example files and plan, with words and lines dropped, swapped or added. None
  panicked, and the exit code always matched the report.
- 1,500 random kitchens with loops. Shuffling their lines, sections and files, and adding broken
  recipes, changed no cost or breakdown. In the 1,473 that had a dish to plan, putting the order on the
  shelves left nothing to order, and putting the prep there left nothing to prep. The food cost was
  that of one recipe with the plan's lines.
- 200,000 ingredients, 20,000 conversions, 3,000 recipes with no prices, a plan of 100,000 lines, a
  ring of 365 stocks, and a stock that trades with 2,000 others. Each took under 10 seconds.

**I found no new bug.**

### For the owner to decide
The numbers go on from the list above. Each was run with examples/units.txt. In 9 to 14, the exit code
is 0 and there's no warning.

9. **A recipe's conversion doesn't apply to its own lines.** It only says how to measure what the recipe
   makes, and neither README.md nor NOTES.md says so. This steak costs 8.00, where a chef who meant a
   400 g ribeye pays 16.00. A plan for 10 of them orders 2 kg, and not 4. Should a recipe's conversion be
   refused if it disagrees with that of something which the recipe takes in the same unit?

       ingredient ribeye
         price 40 per kg
         1 each = 200 g
       recipe big steak
         serves 1
         1 each ribeye
         1 each = 400 g

10. **One word for two units gives everything a density.** `1 lb = 16 oz` and `1 cup = 8 oz` under
    `units` are both lines from a kitchen chart, but together they link weight to volume. `1 l honey`
    is then costed as 0.9072 kg, where it weighs about 1.4, and its missing density isn't reported.
    Giving it `1 l = 1.4 kg` stops the run as a contradiction. Should examples/units.txt have an `oz`
    and a `floz`, with a word of warning?
11. **A point between thousands is read as a decimal point.** At `20 per kg`, `1.500 g beef` costs 0.03,
    and not 30.00. README.md says to use no separators, and `1,500` and `1 500` are refused.
12. **A grade after a lone `#` is a comment.** `1 kg tuna # 1` is costed at the price of
    `ingredient tuna # 2`, since both are just `tuna`.
13. **A supplier's case size is read as a fraction.** `price 60 per 4/5 lb`, for four bags of 5 lb, is
    75.00 a pound, and not 3.00. A plan for 20 lb orders `25 x 0.8 lb = 1500.00`, where one case would do.
14. **A very small prep can be printed short.** For `0.14 g` of a rub that `makes 1 kg`, the row says
    `0.0001 kg`, since it's rounded to the nearest.

### Smaller things
- `makes 3 portions` with `serves 2` is rightly refused, at the `serves` line. But the reason given is
  `this contradicts other lines, by which 3 portion = 3 portion`.
- README.md says that 5,000 nested recipes take about a second, but that depends on how long their
  breakdowns are. Bug 2's kitchen, with 5,000 recipes and no loop, took 16 seconds. If each recipe may
  use any before it, that took 101, for a report of 2.7 million lines. I don't count it as a bug, since
  a Python script with exact fractions took 31 and 105 seconds. All its totals were the same.
