#!/usr/bin/env python3
"""Compares the built program, $PROGRAM, with a plain model, on random kitchens.

The model shares no method with the program. It knows each unit's true size, finds loops by
reachability, judges them by the signs of an inverse matrix, and solves a whole dish at once.
"""
import os
import random
import re
import subprocess
from collections import Counter
from fractions import Fraction as F

KITCHENS = 400
GRAMS = {"g": F(1), "kg": F(1000), "lb": F("453.59237")}
MILLILITRES = {"ml": F(1), "l": F(1000), "ladle": F(200)}
UNITS = "units\n1 kg = 1000 g\n1 lb = 0.45359237 kg\n5 ladle = 1 l\n1000 ml = 1 l"


class Item:
    """An ingredient or a recipe. `sizes` has its units that convert, in one common measure."""

    def __init__(self, rng, name, is_recipe):
        self.name = name
        self.text = [f"{'recipe' if is_recipe else 'ingredient'} {name}"]
        self.sizes = dict(GRAMS)
        if rng.random() < 0.9:
            density = F(rng.randint(5, 15), 10)
            self.sizes.update({unit: ml * density for unit, ml in MILLILITRES.items()})
            self.sizes["each"] = F(rng.randint(20, 300))
            self.text += [f"1 l = {density} kg", f"{self.sizes['each']} g = 1 each"]
        self.unit = rng.choice(list(self.sizes))
        self.count = rng.choice([1, 2, 5]) * 1000 / self.sizes[self.unit]
        self.size = self.count * self.sizes[self.unit]


def random_kitchen(rng):
    ingredients = [Item(rng, f"food {n}", False) for n in range(4)]
    for item in ingredients:
        item.price = F(rng.randint(0, 5000), 100) if rng.random() < 0.95 else None
        item.usable = F(rng.choice([100, rng.randint(1, 100)]), 100)
        item.text.append(f"yield {item.usable * 100}%")
        if item.price is not None:
            item.text.append(f"price {item.price} per {item.count} {item.unit}")

    recipes = [Item(rng, f"dish {n}", True) for n in range(rng.randint(1, 7))]
    for recipe in recipes:
        recipe.portions = rng.choice([None, rng.randint(1, 12)])
        recipe.text.append(f"makes {recipe.count} {recipe.unit}")
        if recipe.portions:
            recipe.text.append(f"serves {recipe.portions}")
        # Each line is an item and the share of its pack or batch, or None if that's unknown.
        recipe.lines = []
        bought = rng.choices(ingredients, k=rng.randint(1, 2))
        for item in bought + rng.choices(recipes, k=rng.randint(0, 2)):
            unit = rng.choice([*GRAMS, *MILLILITRES, "each"] if rng.random() < 0.3 else [*GRAMS])
            share = rng.choice([F(1, 10), F(1, 7), F(1, 3), F(1, 2), F(1, 2), F(1), F(2)])
            recipe.text.append(f"{share * item.size / item.sizes.get(unit, 1)} {unit} {item.name}")
            recipe.lines.append((item, share if unit in item.sizes else None))
    return ingredients, recipes


def reached_from(recipe, recipes):
    reached = {recipe}
    for _ in recipes:
        reached |= {item for user in reached for item, _ in user.lines if item in recipes}
    return [each for each in recipes if each in reached]


def share_used(user, used):
    return sum((share or 0 for item, share in user.lines if item is used), F(0))


def batches_made(recipes):
    """How many batches of each recipe are made for one of each, or None if that's impossible."""
    n = len(recipes)
    rows = [
        [(a is b) - share_used(a, b) for b in recipes] + [F(a is b) for b in recipes]
        for a in recipes
    ]
    for k in range(n):
        pivot = next((i for i in range(k, n) if rows[i][k]), None)
        if pivot is None:
            return None
        rows[k], rows[pivot] = rows[pivot], rows[k]
        rows[k] = [x / rows[k][k] for x in rows[k]]
        for i in set(range(n)) - {k}:
            rows[i] = [x - rows[i][k] * y for x, y in zip(rows[i], rows[k])]
    inverse = [row[n:] for row in rows]
    return inverse if all(x >= 0 for row in inverse for x in row) else None


def expected_problems(below, recipes):
    problems = set()
    for recipe in below:
        for item, share in recipe.lines:
            if item not in recipes and item.price is None:
                problems.add(("no price", item.name))
            elif share is None:
                problems.add(("no conversion", item.name))
        loop = [r for r in reached_from(recipe, recipes) if recipe in reached_from(r, recipes)]
        if batches_made(loop) is None:
            problems.add(("impossible loop", *(member.name for member in loop)))
    return problems


def expected_purchases(recipe, below, ingredients):
    made = batches_made(below)[below.index(recipe)]
    purchases = {}
    for item in ingredients:
        served = sum(batches * share_used(user, item) for batches, user in zip(made, below))
        packs = served / item.usable / (recipe.portions or 1)
        if packs:
            purchases[item.name] = (packs * item.count, item.unit, packs * item.price)
    return purchases


def run(rng, items):
    """Returns the exit code, each recipe's lines of the report, and the numbered problems."""
    sections = [UNITS] + ["\n".join(item.text) for item in items]
    files = [[], []]
    for section in rng.sample(sections, len(sections)):
        rng.choice(files).append(section)
    for name, contents in zip("ab", files):
        with open(name, "w") as file:
            file.write("\n".join(contents))

    command = [os.environ["PROGRAM"], "--exact", "a", "b"]
    done = subprocess.run(command, capture_output=True, text=True)
    assert done.returncode in (0, 1), done.stderr
    report, _, listed = done.stdout.partition("\nProblems\n")
    problems = {}
    for line in listed.splitlines():
        number, kind = re.match(r"  (\d+)\. (\w+ \w+)", line).groups()
        problems[number] = (kind, *sorted(re.findall(r'"(.*?)"', line)))
    paragraphs = {text.split(":")[0]: text.splitlines() for text in report.split("\n\n")}
    return done.returncode, paragraphs, problems


def compare(rng, seen):
    ingredients, recipes = random_kitchen(rng)
    exit_code, paragraphs, problems = run(rng, ingredients + recipes)
    assert len(paragraphs) == len(recipes)
    assert exit_code == (1 if problems else 0)
    for recipe in recipes:
        heading, *rows = paragraphs[recipe.name]
        below = reached_from(recipe, recipes)
        if wanted := expected_problems(below, recipes):
            numbers = re.fullmatch(r".*: NO COST, see problems? (.*)", heading)[1].split(", ")
            assert {problems[number] for number in numbers} == wanted and not rows, heading
            seen.update(problem[0] for problem in wanted)
            continue

        purchases = expected_purchases(recipe, below, ingredients)
        total = sum(cost for _, _, cost in purchases.values())
        basis = "portion" if recipe.portions else f"batch of {recipe.count} {recipe.unit}"
        assert heading == f"{recipe.name}: {total} per {basis}", heading
        assert sorted(re.split(r"  +", row.strip()) for row in rows) == [
            [name, *map(str, cells)] for name, cells in sorted(purchases.items())
        ], heading
        is_mutual = any(recipe in reached_from(r, recipes) for r in below if r is not recipe)
        seen["solved together" if is_mutual else "costed"] += 1


seen = Counter()
for seed in range(KITCHENS):
    try:
        compare(random.Random(seed), seen)
    except Exception:
        print(f"kitchen {seed} differs from the model")
        raise

print(dict(seen))
assert len(seen) == 5 and min(seen.values()) >= 50, "the kitchens should reach every outcome"
