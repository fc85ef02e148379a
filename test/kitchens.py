"""Draws random kitchens and plans: their text for the program, and their true sizes for model.py."""
import itertools
import random
import re
from collections import Counter, namedtuple
from fractions import Fraction as F
from types import SimpleNamespace

GRAMS = {"g": F(1), "kg": F(1000), "lb": F("453.59237")}
MILLILITRES = {"ml": F(1), "l": F(1000), "ladle": F(200)}
UNITS = "units\n1 kg = 1000 g\n1 lb = 0.45359237 kg\n5 ladle = 1 l\n1000 ml = 1 l"

# Other ways to say "1 portion", which the general conversions give.
OTHER_PORTIONS = ["1 serving", "1/2 platter"]
UNITS += "\n1 serving = 1 portion\n1 platter = 2 serving"

# No recipe uses these. A general unit is never taken for a name, so "ladle" is still fair.
UNITS += "\ningredient mint\ningredient ladles"

# The lines that can give a recipe its size. "portion" stands for one such as `1 portion = 250 g`.
WAYS = ["makes", "serves", "makes, serves", "makes, portion", "serves, portion"]

Line = namedtuple("Line", "item unit share")

# Lines that are mistakes under any recipe, and what's said of them.
UNREADABLE = {
    "a pinch of salt": "expected units, ingredient, recipe, price, yield, makes, serves or a number",
    "2 eggs": "expected a number, a unit and a name, as in: 2 each egg",
    "0 g food 1": "an amount has to be more than 0",
    "serves one": "expected a number of portions, as in: serves 8",
    "sold by weight": "expected units, ingredient, recipe, price, yield, makes, serves or a number",
    "1 each =": "expected a number and a one-word unit, as in: 2.5 kg",
    "# note\a": "this line has a control character",
}
WRONG = {
    "yield 90%": "this line doesn't belong under a recipe",
    "price 1 per kg": "this line doesn't belong under a recipe",
    "sold loose": "this line doesn't belong under a recipe",
    "1 kg = 900 g": "this contradicts other lines, by which 1 kg = 1000 g",
    "1 ladle = 1 l": "this contradicts other lines, by which 1 ladle = 1/5 l",
    "2 mints = 1 g": '"mints" is a name, not a unit, so write it as in: 2 each egg',
    "1 g = 2 Mint": '"Mint" is a name, not a unit, so write it as in: 2 each egg',
}


def written(rng, number):
    """Writes a number in one of the ways that are exact for it."""
    whole, part = divmod(number, 1)
    ways = [str(number), f"{number.numerator * 3}/{number.denominator * 3}", f"{whole} {part}"]
    if not part:
        ways.pop()
    places = rng.randint(1, 9)
    decimals = part * 10**places
    if decimals.denominator == 1:
        ways.append(f"{whole}.{decimals.numerator:0{places}}")
    return rng.choice(ways)


class Item:
    """An ingredient or a recipe. `sizes` has its units that convert, in one common measure."""

    def __init__(self, rng, name, is_recipe):
        self.name = name
        self.text = [f"{'recipe' if is_recipe else 'ingredient'} {name}"]
        self.mistakes = {}  # What's said of each line that has one, by its index in the text.
        self.sizes = dict(GRAMS)
        if rng.random() < (0.6 if is_recipe else 0.9):
            density = F(rng.randint(5, 15), 10)
            self.sizes.update({unit: ml * density for unit, ml in MILLILITRES.items()})
            self.sizes["each"] = F(rng.randint(20, 300))
            self.text += [f"1 l = {density} kg", f"{self.sizes['each']} g = 1 each"]
        self.unit = rng.choice(list(self.sizes))
        self.count = rng.choice([1, 2, 5]) * 1000 / self.sizes[self.unit]
        self.size = self.count * self.sizes[self.unit]


UNDEFINED = Item(random.Random(0), "mystery", False)


def give_size(rng, recipe):
    """Says what a recipe makes, and what a portion is, in one of the ways that a chef can."""
    recipe.way = rng.choice(WAYS)
    recipe.portions = None if recipe.way == "makes" else F(rng.randint(2, 24), 2)
    recipe.has_unknown_portion = False
    if "makes" in recipe.way:
        recipe.text.append(f"makes {written(rng, recipe.count)} {recipe.unit}")
    else:
        recipe.count, recipe.unit = recipe.portions, "portion"
    if "serves" in recipe.way:
        spellings = ["serves {}"] + ["makes {} portions"] * ("makes" not in recipe.way)
        recipe.text.append(rng.choice(spellings).format(written(rng, recipe.portions)))

    if "portion" in recipe.way:
        unit = rng.choice([*GRAMS, *MILLILITRES])
        one = rng.choice(["1 portion", *OTHER_PORTIONS])
        sides = [one, f"{recipe.size / recipe.portions / recipe.sizes.get(unit, 1)} {unit}"]
        recipe.text.append(" = ".join(rng.sample(sides, 2)))
        if unit not in recipe.sizes and recipe.way == "makes, portion":
            recipe.has_unknown_portion = True
            return
        if unit not in recipe.sizes:
            # With no density, this links the portion to the volumes, and to nothing else.
            recipe.sizes = {each: ml / MILLILITRES[unit] for each, ml in MILLILITRES.items()}
    elif recipe.way == "serves":
        recipe.sizes = {}
    if recipe.portions:
        recipe.sizes["portion"] = recipe.size / recipe.portions


def add_chain(rng, recipe):
    """Adds conversions of new units, in any order, which hang from some other unit or from none."""
    units = [rng.choice([recipe.unit, recipe.unit, "lb", "ladle", "each", "tray"])]
    if recipe.portions and rng.random() < 0.5:
        units = [rng.choice(["portion", "platter"])]
    for unit in ["bowl", "scoop", "Scoop"][: rng.randint(1, 3)]:
        sides = [f"{rng.randint(1, 9)} {each}" for each in (unit, rng.choice(units))]
        recipe.text.insert(rng.randint(1, len(recipe.text)), " = ".join(rng.sample(sides, 2)))
        units.append(unit)


def add_line(rng, recipe, item):
    """A line's share is of the item's pack or batch, or None if its unit doesn't convert."""
    any_unit = [*GRAMS, *MILLILITRES, "each", "portion"]
    unit = rng.choice(any_unit if rng.random() < 0.2 else [*item.sizes])
    if "portion" in item.sizes and rng.random() < 0.3:
        unit = "portion"
    share = rng.choice([F(1, 10), F(1, 7), F(1, 3), F(1, 2), F(1, 2), F(1), F(2)])
    count = share * item.size / item.sizes.get(unit, 1)
    spelled = rng.choice(["portion", "portions"]) if unit == "portion" else unit
    name = rng.choice([item.name, item.name.upper(), item.name.replace(" ", " \t")])
    name = item.name if item is UNDEFINED else name  # A problem quotes it as it's written.
    comment = rng.choice(["", " # 2 kg food 0 = 1 l"])
    recipe.text.append(f"{written(rng, count)} {spelled} {name}{comment}")
    recipe.lines.append(Line(item, unit, share if unit in item.sizes else None))


def random_kitchen(rng):
    ingredients = [Item(rng, f"food {n}", False) for n in range(4)]
    for item in ingredients:
        scale = rng.choice([100, 100, 10_000, 10_000_000])
        item.price = F(rng.randint(0, 5000), scale) if rng.random() < 0.95 else None
        item.usable = F(rng.choice([100, rng.randint(1, 100)]), 100)
        usable = rng.choice([f"{written(rng, item.usable * 100)}%", written(rng, item.usable)])
        item.text.append(f"yield {usable}")
        if item.price is not None:
            price, count = written(rng, item.price), written(rng, item.count)
            item.text.append(f"price {price} per {count} {item.unit}")
        item.is_loose = rng.random() < 0.4  # Only a plan's order depends on this, and no cost.
        if item.is_loose:
            spelled = rng.choice(["sold loose", "Sold  LOOSE", "sold loose # to order"])
            item.text.insert(rng.randint(1, len(item.text)), spelled)

    recipes = [Item(rng, f"dish {n}", True) for n in range(rng.randint(1, 7))]
    for recipe in recipes:
        give_size(rng, recipe)
        if rng.random() < 0.2:
            add_chain(rng, recipe)
    for recipe in recipes:
        recipe.lines = []
        items = rng.choices(ingredients, k=rng.randint(1, 2) if rng.random() < 0.9 else 0)
        items += rng.choices(recipes, k=rng.randint(0, 2)) + [UNDEFINED] * (rng.random() < 0.02)
        for item in rng.sample(items, len(items)):
            add_line(rng, recipe, item)
    return ingredients, recipes


def add_mistakes(rng, recipe):
    """Spoils a recipe in one or more ways. None of its other lines count after that."""
    heading, *lines = recipe.text
    sizes = [line for line in lines if line.startswith(("makes", "serves"))]
    way = rng.choice(["no size", "second size", "lines", "lines"])
    said = [(line, None) for line in lines if way != "no size" or line not in sizes]
    if way == "second size":
        for line in rng.choices(sizes, k=rng.randint(1, 2)):
            said.append((line, f"this is a second {line.split()[0]} line"))
    added = rng.choices([*UNREADABLE.items(), *WRONG.items()], k=rng.randint(way == "lines", 3))
    for mistake in added:
        said.insert(rng.randint(0, len(said)), mistake)

    lacks_size = way == "no size" and not any(line in UNREADABLE for line, _ in added)
    lack = f"{recipe.name} needs a makes line or a serves line" if lacks_size else None
    said.insert(0, (heading, lack))
    recipe.text = [line for line, _ in said]
    recipe.mistakes = {index: message for index, (_, message) in enumerate(said) if message}
    recipe.lines, recipe.has_unknown_portion = [], False


def shuffled_files(rng, items):
    """Shuffles the sections into two files. Returns those, and the items in their new order."""
    sections = [(None, UNITS)] + [(item, "\n".join(item.text)) for item in items]
    rng.shuffle(sections)
    cut = rng.randint(0, len(sections))
    files = {}
    for name, part in [("a", sections[:cut]), ("b", sections[cut:])]:
        files[name] = "\n".join(text for _, text in part)
        line = 1
        for item, text in part:
            if item:
                item.file, item.first_line = name, line
            line += text.count("\n") + 1
    return files, [item for item, _ in sections]


# ## Plans


def keep_only_ingredients(recipe, ingredients):
    is_kept = [line.item in ingredients and line.share for line in recipe.lines]
    first = len(recipe.text) - len(recipe.lines)
    recipe.text[first:] = itertools.compress(recipe.text[first:], is_kept)
    recipe.lines = list(itertools.compress(recipe.lines, is_kept))


def add_loop(rng, recipes):
    members = rng.sample(recipes, rng.randint(1, min(4, len(recipes))))
    for user, used in zip(members, members[1:] + members[:1]):
        share = F(1, rng.randint(2, 5))
        user.text.append(f"{share * used.count} {used.unit} {used.name}")
        user.lines.append(Line(used, used.unit, share))


def random_plan(rng, ingredients, recipes):
    """Returns a plan, its wanted lines as written, and the packs or batches on the shelves."""
    plan = SimpleNamespace(text=[], lines=[])
    choices = recipes * 8 + ingredients * 2 + [UNDEFINED]
    for item in rng.choices(choices, k=rng.randint(1, 4)):
        add_line(rng, plan, item)
    names = [re.search(r"(?i)(food|dish)\s+\d|mystery", text)[0] for text in plan.text]

    shelves = Counter()
    for item in rng.choices(ingredients + recipes * 2, k=rng.randint(0, 8)):
        unit = rng.choice([*item.sizes])
        share = rng.choice([F(0), F(1, 20), F(1, 10), F(1, 7), F(1, 3), F(1, 2), F(1), F(3)])
        count = written(rng, share * item.size / item.sizes[unit])
        if item.mistakes or (item in ingredients and item.price is None):
            unit = "pinch"
        plan.text.insert(rng.randint(0, len(plan.text)), f"have {count} {unit} {item.name.title()}")
        shelves[item] += share
    wanted = [(" ".join(name.split()), line) for name, line in zip(names, plan.lines)]
    return "\n".join(plan.text), wanted, shelves
