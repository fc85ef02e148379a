#!/usr/bin/env python3
"""Compares the built program, $PROGRAM, with a plain model, on random kitchens.

The model shares no method with the program. It knows each unit's true size, finds loops by
reachability, judges them by the signs of an inverse matrix, and solves a whole dish at once.
Each kitchen is run twice, for the exact report and for the rounded one.
"""
import random
import re
import sys
from collections import Counter, namedtuple
from decimal import ROUND_HALF_UP, Decimal, getcontext
from fractions import Fraction as F

sys.dont_write_bytecode = True
from program import run

KITCHENS = 2000
KITCHENS_WITH_MISTAKES = 1000
GRAMS = {"g": F(1), "kg": F(1000), "lb": F("453.59237")}
MILLILITRES = {"ml": F(1), "l": F(1000), "ladle": F(200)}
UNITS = "units\n1 kg = 1000 g\n1 lb = 0.45359237 kg\n5 ladle = 1 l\n1000 ml = 1 l"

# Other ways to say "1 portion", which the general conversions give.
OTHER_PORTIONS = ["1 serving", "1/2 platter"]
UNITS += "\n1 serving = 1 portion\n1 platter = 2 serving"

# No recipe uses these. A general unit is never taken for a name, so "ladle" is still fair.
UNITS += "\ningredient mint\ningredient ladles"

# The lines that can give a recipe its size. "portion" stands for one such as `1 portion = 250 g`.
WAYS = ["makes", "serves", "makes, serves", "makes, portion", "serves, portion"]

Line = namedtuple("Line", "item unit share")

# Lines that are mistakes under any recipe, and what's said of them.
UNREADABLE = {
    "a pinch of salt": "expected units, ingredient, recipe, price, yield, makes, serves or a number",
    "2 eggs": "expected a number, a unit and a name, as in: 2 each egg",
    "0 g food 1": "an amount has to be more than 0",
    "serves one": "expected a number of portions, as in: serves 8",
    "sold by weight": "expected units, ingredient, recipe, price, yield, makes, serves or a number",
    "1 each =": "expected a number and a one-word unit, as in: 2.5 kg",
    "# note\a": "this line has a control character",
}
WRONG = {
    "yield 90%": "this line doesn't belong under a recipe",
    "price 1 per kg": "this line doesn't belong under a recipe",
    "sold loose": "this line doesn't belong under a recipe",
    "1 kg = 900 g": "this contradicts other lines, by which 1 kg = 1000 g",
    "1 ladle = 1 l": "this contradicts other lines, by which 1 ladle = 1/5 l",
    "2 mints = 1 g": '"mints" is a name, not a unit, so write it as in: 2 each egg',
    "1 g = 2 Mint": '"Mint" is a name, not a unit, so write it as in: 2 each egg',
}
MEASURES_NOTHING = "this conversion doesn't apply to the recipe's lines, and can't measure what it makes"


def written(rng, number):
    """Writes a number in one of the ways that are exact for it."""
    whole, part = divmod(number, 1)
    ways = [str(number), f"{number.numerator * 3}/{number.denominator * 3}", f"{whole} {part}"]
    if not part:
        ways.pop()
    places = rng.randint(1, 9)
    decimals = part * 10**places
    if decimals.denominator == 1:
        ways.append(f"{whole}.{decimals.numerator:0{places}}")
    return rng.choice(ways)


class Item:
    """An ingredient or a recipe. `sizes` has its units that convert, in one common measure."""

    def __init__(self, rng, name, is_recipe):
        self.name = name
        self.text = [f"{'recipe' if is_recipe else 'ingredient'} {name}"]
        self.mistakes = {}  # What's said of each line that has one, by its index in the text.
        self.sizes = dict(GRAMS)
        if rng.random() < (0.6 if is_recipe else 0.9):
            density = F(rng.randint(5, 15), 10)
            self.sizes.update({unit: ml * density for unit, ml in MILLILITRES.items()})
            self.sizes["each"] = F(rng.randint(20, 300))
            self.text += [f"1 l = {density} kg", f"{self.sizes['each']} g = 1 each"]
        self.unit = rng.choice(list(self.sizes))
        self.count = rng.choice([1, 2, 5]) * 1000 / self.sizes[self.unit]
        self.size = self.count * self.sizes[self.unit]


UNDEFINED = Item(random.Random(0), "mystery", False)


def give_size(rng, recipe):
    """Says what a recipe makes, and what a portion is, in one of the ways that a chef can."""
    recipe.way = rng.choice(WAYS)
    recipe.portions = None if recipe.way == "makes" else F(rng.randint(2, 24), 2)
    recipe.has_unknown_portion = False
    if "makes" in recipe.way:
        recipe.text.append(f"makes {written(rng, recipe.count)} {recipe.unit}")
    else:
        recipe.count, recipe.unit = recipe.portions, "portion"
    if "serves" in recipe.way:
        spellings = ["serves {}"] + ["makes {} portions"] * ("makes" not in recipe.way)
        recipe.text.append(rng.choice(spellings).format(written(rng, recipe.portions)))

    if "portion" in recipe.way:
        unit = rng.choice([*GRAMS, *MILLILITRES])
        one = rng.choice(["1 portion", *OTHER_PORTIONS])
        sides = [one, f"{recipe.size / recipe.portions / recipe.sizes.get(unit, 1)} {unit}"]
        recipe.text.append(" = ".join(rng.sample(sides, 2)))
        if unit not in recipe.sizes and recipe.way == "makes, portion":
            recipe.has_unknown_portion = True
            return
        if unit not in recipe.sizes:
            # With no density, this links the portion to the volumes, and to nothing else.
            recipe.sizes = {each: ml / MILLILITRES[unit] for each, ml in MILLILITRES.items()}
    elif recipe.way == "serves":
        recipe.sizes = {}
    if recipe.portions:
        recipe.sizes["portion"] = recipe.size / recipe.portions


def add_chain(rng, recipe):
    """Adds conversions of new units, in any order, which hang from some other unit or from none."""
    units = [rng.choice([recipe.unit, recipe.unit, "lb", "ladle", "each", "tray"])]
    if recipe.portions and rng.random() < 0.5:
        units = [rng.choice(["portion", "platter"])]
    for unit in ["bowl", "scoop", "Scoop"][: rng.randint(1, 3)]:
        sides = [f"{rng.randint(1, 9)} {each}" for each in (unit, rng.choice(units))]
        recipe.text.insert(rng.randint(1, len(recipe.text)), " = ".join(rng.sample(sides, 2)))
        units.append(unit)


def units_converted(line):
    sides = line.partition(" # ")[0].split(" = ")
    return {side.split()[-1] for side in sides} if len(sides) == 2 else set()


def judge_conversions(recipe):
    """If a recipe has no other mistake, each conversion that can't measure it is one."""
    if recipe.mistakes:
        return
    # `serves` links just these two, so it adds nothing to them.
    linked = {recipe.unit, "portion"}
    links = [units_converted(line) for line in UNITS.splitlines() + recipe.text]
    while more := [link for link in links if link & linked and link - linked]:
        linked = linked.union(*more)
    for index, line in enumerate(recipe.text):
        if units_converted(line) - linked:
            recipe.mistakes[index] = MEASURES_NOTHING
            recipe.lines, recipe.has_unknown_portion = [], False


def add_line(rng, recipe, item):
    """A line's share is of the item's pack or batch, or None if its unit doesn't convert."""
    any_unit = [*GRAMS, *MILLILITRES, "each", "portion"]
    unit = rng.choice(any_unit if rng.random() < 0.2 else [*item.sizes])
    if "portion" in item.sizes and rng.random() < 0.3:
        unit = "portion"
    share = rng.choice([F(1, 10), F(1, 7), F(1, 3), F(1, 2), F(1, 2), F(1), F(2)])
    count = share * item.size / item.sizes.get(unit, 1)
    spelled = rng.choice(["portion", "portions"]) if unit == "portion" else unit
    name = rng.choice([item.name, item.name.upper(), item.name.replace(" ", " \t")])
    name = item.name if item is UNDEFINED else name  # A problem quotes it as it's written.
    comment = rng.choice(["", " # 2 kg food 0 = 1 l"])
    recipe.text.append(f"{written(rng, count)} {spelled} {name}{comment}")
    recipe.lines.append(Line(item, unit, share if unit in item.sizes else None))


def random_kitchen(rng):
    ingredients = [Item(rng, f"food {n}", False) for n in range(4)]
    for item in ingredients:
        scale = rng.choice([100, 100, 10_000, 10_000_000])
        item.price = F(rng.randint(0, 5000), scale) if rng.random() < 0.95 else None
        item.usable = F(rng.choice([100, rng.randint(1, 100)]), 100)
        usable = rng.choice([f"{written(rng, item.usable * 100)}%", written(rng, item.usable)])
        item.text.append(f"yield {usable}")
        if item.price is not None:
            price, count = written(rng, item.price), written(rng, item.count)
            item.text.append(f"price {price} per {count} {item.unit}")
        item.is_loose = rng.random() < 0.4  # Only a plan's order depends on this, and no cost.
        if item.is_loose:
            spelled = rng.choice(["sold loose", "Sold  LOOSE", "sold loose # to order"])
            item.text.insert(rng.randint(1, len(item.text)), spelled)

    recipes = [Item(rng, f"dish {n}", True) for n in range(rng.randint(1, 7))]
    for recipe in recipes:
        give_size(rng, recipe)
        if rng.random() < 0.2:
            add_chain(rng, recipe)
    for recipe in recipes:
        recipe.lines = []
        items = rng.choices(ingredients, k=rng.randint(1, 2) if rng.random() < 0.9 else 0)
        items += rng.choices(recipes, k=rng.randint(0, 2)) + [UNDEFINED] * (rng.random() < 0.02)
        for item in rng.sample(items, len(items)):
            add_line(rng, recipe, item)
    return ingredients, recipes


def add_mistakes(rng, recipe):
    """Spoils a recipe in one or more ways. None of its other lines count after that."""
    heading, *lines = recipe.text
    sizes = [line for line in lines if line.startswith(("makes", "serves"))]
    way = rng.choice(["no size", "second size", "lines", "lines"])
    said = [(line, None) for line in lines if way != "no size" or line not in sizes]
    if way == "second size":
        for line in rng.choices(sizes, k=rng.randint(1, 2)):
            said.append((line, f"this is a second {line.split()[0]} line"))
    added = rng.choices([*UNREADABLE.items(), *WRONG.items()], k=rng.randint(way == "lines", 3))
    for mistake in added:
        said.insert(rng.randint(0, len(said)), mistake)

    lacks_size = way == "no size" and not any(line in UNREADABLE for line, _ in added)
    lack = f"{recipe.name} needs a makes line or a serves line" if lacks_size else None
    said.insert(0, (heading, lack))
    recipe.text = [line for line, _ in said]
    recipe.mistakes = {index: message for index, (_, message) in enumerate(said) if message}
    recipe.lines, recipe.has_unknown_portion = [], False


def reached_from(recipe, recipes):
    reached = {recipe}
    for _ in recipes:
        reached |= {line.item for user in reached for line in user.lines if line.item in recipes}
    return [each for each in recipes if each in reached]


def share_used(user, used):
    return sum((line.share or 0 for line in user.lines if line.item is used), F(0))


def batches_made(recipes):
    """How many batches of each recipe are made for one of each, or None if that's impossible."""
    n = len(recipes)
    rows = [
        [(a is b) - share_used(a, b) for b in recipes] + [F(a is b) for b in recipes]
        for a in recipes
    ]
    for k in range(n):
        pivot = next((i for i in range(k, n) if rows[i][k]), None)
        if pivot is None:
            return None
        rows[k], rows[pivot] = rows[pivot], rows[k]
        rows[k] = [x / rows[k][k] for x in rows[k]]
        for i in set(range(n)) - {k}:
            rows[i] = [x - rows[i][k] * y for x, y in zip(rows[i], rows[k])]
    inverse = [row[n:] for row in rows]
    return inverse if all(x >= 0 for row in inverse for x in row) else None


def problems_of_lines(recipe, recipes):
    problems = set()
    for item, unit, share in recipe.lines:
        if item is UNDEFINED:
            problems.add(("no price or recipe for", item.name))
        elif item not in recipes and item.price is None:
            problems.add(("no price for", item.name))
        elif share is None and not item.mistakes:
            problems.add((f"no conversion from {unit} to {item.unit} for", item.name))
    return problems


def expected_problems(dish, below, recipes):
    problems = set()
    if dish.has_unknown_portion:
        problems.add((f"no conversion from portion to {dish.unit} for", dish.name))
    for recipe in below:
        for index, message in recipe.mistakes.items():
            problems.add(("mistake", f"{message} ({recipe.file}:{recipe.first_line + index})"))
        if recipe.mistakes:
            continue
        problems |= problems_of_lines(recipe, recipes)
        loop = [r for r in reached_from(recipe, recipes) if recipe in reached_from(r, recipes)]
        names = [member.name for member in loop]
        if batches_made(loop) is None:
            problems.add(("impossible loop, which consumes as much as it makes, or more:", *names))
        elif all(line.item in loop and line.share for member in loop for line in member.lines):
            problems.add(("no purchased ingredient goes into", *names))
    return problems


def expected_purchases(recipe, below, ingredients):
    made = batches_made(below)[below.index(recipe)]
    purchases = {}
    for item in ingredients:
        served = sum(batches * share_used(user, item) for batches, user in zip(made, below))
        packs = served / item.usable / (recipe.portions or 1)
        if packs:
            purchases[item.name] = (packs * item.count, item.unit, packs * item.price)
    return purchases


def rounded(value, places):
    """Rounds half up, by the decimal module and not by dividing whole numbers."""
    step = Decimal(10) ** -places
    shown = (Decimal(value.numerator) / value.denominator).quantize(step, ROUND_HALF_UP)
    return f"<{step}" if value and not shown else str(shown)


def printers(is_exact):
    money = (lambda value, _: str(value)) if is_exact else rounded
    quantity = str if is_exact else lambda value: rounded(value, 4).rstrip("0").rstrip(".")
    return money, quantity


def expected_paragraph(recipe, purchases, is_exact):
    """Returns a costed recipe's heading, and the cells of its rows, from the dearest down."""
    money, quantity = printers(is_exact)
    total = sum(cost for _, _, cost in purchases.values())
    basis = "portion" if recipe.portions else f"batch of {quantity(recipe.count)} {recipe.unit}"
    in_order = sorted(purchases.items(), key=lambda entry: (-entry[1][2], entry[0]))
    rows = [[name, quantity(count), unit, money(cost, 4)] for name, (count, unit, cost) in in_order]
    return f"{recipe.name}: {money(total, 2)} per {basis}", rows


def shuffled_files(rng, items):
    """Shuffles the sections into two files. Returns those, and the items in their new order."""
    sections = [(None, UNITS)] + [(item, "\n".join(item.text)) for item in items]
    rng.shuffle(sections)
    cut = rng.randint(0, len(sections))
    files = {}
    for name, part in [("a", sections[:cut]), ("b", sections[cut:])]:
        files[name] = "\n".join(text for _, text in part)
        line = 1
        for item, text in part:
            if item:
                item.file, item.first_line = name, line
            line += text.count("\n") + 1
    return files, [item for item, _ in sections]


def read_report(files, is_exact, plan=None):
    """Returns the exit code, each paragraph's lines, and the numbered problems."""
    done = run(files, *["--exact"] * is_exact, plan=plan)
    assert done.exit_code in (0, 1), done.stderr
    report, _, listed = done.stdout.partition("\nProblems\n")
    problems = {}
    for line in listed.splitlines():
        number, text = re.fullmatch(r"  (\d+)\. (.*)", line).groups()
        if text.startswith(("no ", "impossible loop")):
            problems[number] = (text.partition(' "')[0], *sorted(re.findall(r'"(.*?)"', text)))
        else:
            problems[number] = ("mistake", text)
    return done.exit_code, [text.splitlines() for text in report.split("\n\n")], problems


def compare(rng, seen, has_mistakes):
    ingredients, recipes = random_kitchen(rng)
    if has_mistakes:
        for recipe in rng.sample(recipes, rng.randint(1, min(2, len(recipes)))):
            add_mistakes(rng, recipe)
    for recipe in recipes:
        judge_conversions(recipe)
    files, in_order = shuffled_files(rng, ingredients + recipes)
    in_files = [item for item in in_order if item in recipes]
    reports = {is_exact: read_report(files, is_exact) for is_exact in (True, False)}
    all_wanted = set()
    for position, recipe in enumerate(in_files):
        below = reached_from(recipe, recipes)
        wanted = expected_problems(recipe, below, recipes)
        all_wanted |= wanted
        purchases = None if wanted else expected_purchases(recipe, below, ingredients)
        count_outcome(seen, recipe, below, wanted, purchases)
        seen["costed beside a mistake"] += has_mistakes and not wanted
        for is_exact, (_, paragraphs, problems) in reports.items():
            heading, *rows = paragraphs[position]
            if wanted:
                numbers = re.fullmatch(f"{recipe.name}: NO COST, see problems? (.*)", heading)[1]
                assert {problems[n] for n in numbers.split(", ")} == wanted and not rows, heading
            else:
                cells = [re.split(r"  +", row.strip()) for row in rows]
                assert (heading, cells) == expected_paragraph(recipe, purchases, is_exact), heading

    for exit_code, paragraphs, problems in reports.values():
        assert exit_code == (1 if all_wanted else 0) and len(paragraphs) == len(recipes)
        assert sorted(problems.values()) == sorted(all_wanted)


def count_outcome(seen, recipe, below, problems, purchases):
    if problems:
        seen.update(re.sub(" from .*|,.*", "", problem[0]) for problem in problems)
        seen["unknown portion"] += recipe.has_unknown_portion
        seen["measures nothing"] += MEASURES_NOTHING in recipe.mistakes.values()
        seen["uses a mistake"] += any(r.mistakes for r in below if r is not recipe)
        return

    is_mutual = any(recipe in reached_from(r, below) for r in below if r is not recipe)
    seen["solved together" if is_mutual else "costed"] += 1
    seen[recipe.way] += 1
    seen["measured by a chain"] += any("scoop" in line for line in recipe.text)
    seen["used by the portion"] += any(line.unit == "portion" for line in recipe.lines)
    seen["uses an unknown portion"] += any(r.has_unknown_portion for r in below)
    costs = [cost for _, _, cost in purchases.values()]
    seen["rounded from a tie"] += any(cost * 10_000 % 1 == F(1, 2) for cost in costs)
    seen["too small to show"] += any(0 < cost < F(1, 20_000) for cost in costs)


getcontext().prec = 200
if __name__ == "__main__":
    seen = Counter()
    for seed in range(KITCHENS + KITCHENS_WITH_MISTAKES):
        try:
            compare(random.Random(seed), seen, has_mistakes=seed >= KITCHENS)
        except Exception:
            print(f"kitchen {seed} differs from the model")
            raise

    print(dict(seen))
    assert len(seen) == 22 and min(seen.values()) >= 50, "the kitchens should reach every outcome"
