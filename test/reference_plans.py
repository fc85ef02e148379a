#!/usr/bin/env python3
"""Compares the built program's plans with a plain model, on reference.py's random kitchens.

The model shares no method with the program. It tries every set of recipes that could be the prep
list, and takes the least that leaves nothing short.
"""
import itertools
import math
import random
import re
import sys
from collections import Counter
from fractions import Fraction as F
from types import SimpleNamespace

sys.dont_write_bytecode = True
from reference import (
    UNDEFINED, Line, add_line, add_mistakes, batches_made, expected_problems, expected_purchases,
    judge_conversions, printers, problems_of_lines, random_kitchen, reached_from, read_report,
    share_used, shuffled_files, written,
)

PLANS = 3000


def keep_only_ingredients(recipe, ingredients):
    is_kept = [line.item in ingredients and line.share for line in recipe.lines]
    first = len(recipe.text) - len(recipe.lines)
    recipe.text[first:] = itertools.compress(recipe.text[first:], is_kept)
    recipe.lines = list(itertools.compress(recipe.lines, is_kept))


def add_loop(rng, recipes):
    members = rng.sample(recipes, rng.randint(1, min(4, len(recipes))))
    for user, used in zip(members, members[1:] + members[:1]):
        share = F(1, rng.randint(2, 5))
        user.text.append(f"{share * used.count} {used.unit} {used.name}")
        user.lines.append(Line(used, used.unit, share))


def random_plan(rng, ingredients, recipes):
    """Returns a plan, its wanted lines as written, and the packs or batches on the shelves."""
    plan = SimpleNamespace(text=[], lines=[])
    choices = recipes * 8 + ingredients * 2 + [UNDEFINED]
    for item in rng.choices(choices, k=rng.randint(1, 4)):
        add_line(rng, plan, item)
    names = [re.search(r"(?i)(food|dish)\s+\d|mystery", text)[0] for text in plan.text]

    shelves = Counter()
    for item in rng.choices(ingredients + recipes * 2, k=rng.randint(0, 8)):
        unit = rng.choice([*item.sizes])
        share = rng.choice([F(0), F(1, 20), F(1, 10), F(1, 7), F(1, 3), F(1, 2), F(1), F(3)])
        count = written(rng, share * item.size / item.sizes[unit])
        if item.mistakes or (item in ingredients and item.price is None):
            unit = "pinch"
        plan.text.insert(rng.randint(0, len(plan.text)), f"have {count} {unit} {item.name.title()}")
        shelves[item] += share
    wanted = [(" ".join(name.split()), line) for name, line in zip(names, plan.lines)]
    return "\n".join(plan.text), wanted, shelves


def problems_of_line(line, recipes):
    """They're those of a recipe that has this line, and buys something besides."""
    user = SimpleNamespace(has_unknown_portion=False, lines=[line])
    below = reached_from(line.item, recipes) if line.item in recipes else []
    return expected_problems(user, below, recipes) | problems_of_lines(user, recipes)


def used_by(planned, made, item):
    return share_used(planned, item) + sum(n * share_used(user, item) for user, n in made.items())


def least_prep(planned, shelves, below):
    """Returns the batches of each recipe that's made."""
    enough = []
    for size in range(len(below) + 1):
        for chosen in itertools.combinations(below, size):
            lacking = [share_used(planned, recipe) - shelves[recipe] for recipe in chosen]
            columns = zip(*batches_made(chosen))
            made = {r: sum(a * b for a, b in zip(lacking, col)) for r, col in zip(chosen, columns)}
            if all(n > 0 for n in made.values()) and all(
                used_by(planned, made, r) <= made.get(r, 0) + shelves[r] for r in below
            ):
                enough.append(made)
    least = min(enough, key=lambda made: sum(made.values()))
    assert all(n <= other.get(recipe, 0) for other in enough for recipe, n in least.items())
    return least


def in_turn(left, recipes):
    below = {recipe: reached_from(recipe, recipes) for recipe in left}
    while left:
        first = next(r for r in left if all(o not in below[r] or r in below[o] for o in left))
        left.remove(first)
        yield first


def expected_row(item, packs, is_exact):
    """Returns the cost and the row for an ingredient that's short by that many packs."""
    money, quantity = printers(is_exact)
    short_by = packs * item.count
    if item.is_loose:
        amount = short_by + -short_by % F(1, 100)
        cost, ordered = amount * item.price / item.count, quantity(amount)
    else:
        cost, ordered = math.ceil(packs) * item.price, f"{math.ceil(packs)} x {quantity(item.count)}"
    lack = f"(short by {quantity(short_by)} {item.unit})"
    return cost, f"  {item.name}: {ordered} {item.unit} = {money(cost, 2)} {lack}"


def expected_lists(made, short, food_cost, recipes, is_exact):
    """Returns the paragraphs from Prep to the totals. The recipes are in the files' order."""
    money, quantity = printers(is_exact)
    prep = [
        f"  {r.name}: {quantity(made[r] * r.count)} {r.unit} ({quantity(made[r])} x the recipe)"
        for r in in_turn([recipe for recipe in recipes if recipe in made], recipes)
    ]
    rows = [expected_row(item, packs, is_exact) for item, packs in short.items()]
    order = [text for _, text in sorted(rows, key=lambda row: (-row[0], row[1]))]
    total = money(sum((cost for cost, _ in rows), F(0)), 2)
    if food_cost is None:
        totals = [f"Order total: at least {total}", "Food cost: NO COST"]
    else:
        totals = [f"Order total: {total}", f"Food cost: {money(food_cost, 2)}"]
    return [["Prep", *(prep or ["  nothing"])], ["Order", *(order or ["  nothing"])], totals]


def cost_of_line(line, ingredients, recipes):
    if line.item in ingredients:
        return line.share / line.item.usable * line.item.price
    purchases = expected_purchases(line.item, reached_from(line.item, recipes), ingredients)
    return line.share * (line.item.portions or 1) * sum(cost for _, _, cost in purchases.values())


def check_left_out(paragraph, problems, left_out):
    assert paragraph[0] == "Left out" and len(paragraph) == len(left_out) + 1
    met = []
    for row, (name, wanted) in zip(paragraph[1:], left_out):
        numbers = re.fullmatch(f"  {name}: NO COST, see problems? (.*)", row)[1].split(", ")
        assert {problems[n] for n in numbers} == wanted and numbers == sorted(set(numbers), key=int)
        met += [n for n in numbers if n not in met]
    assert met == list(problems) == [str(n + 1) for n in range(len(met))]


def compare_plan(rng, seen):
    ingredients, recipes = random_kitchen(rng)
    if rng.random() < 0.5:  # Few random loops are both long and sound, so these are made to be.
        for recipe in recipes:
            keep_only_ingredients(recipe, ingredients)
        add_loop(rng, recipes)
        add_loop(rng, recipes)
    if rng.random() < 0.15:
        add_mistakes(rng, rng.choice(recipes))
    for recipe in recipes:
        judge_conversions(recipe)
    files, in_order = shuffled_files(rng, ingredients + recipes)
    in_files = [item for item in in_order if item in recipes]
    plan, wanted, shelves = random_plan(rng, ingredients, recipes)

    judged = [(name, line, problems_of_line(line, recipes)) for name, line in wanted]
    left_out = [(name, problems) for name, _, problems in judged if problems]
    planned = SimpleNamespace(lines=[line for _, line, problems in judged if not problems])
    named = [line.item for line in planned.lines if line.item in recipes]
    below = [r for r in recipes if any(r in reached_from(each, recipes) for each in named)]
    made = least_prep(planned, shelves, below)
    needed = {item: used_by(planned, made, item) / item.usable for item in ingredients}
    short = {item: packs - shelves[item] for item, packs in needed.items() if packs > shelves[item]}
    food_cost = sum(cost_of_line(line, ingredients, recipes) for line in planned.lines)

    for is_exact in (True, False):
        exit_code, paragraphs, problems = read_report(files, is_exact, plan)
        if left_out:
            check_left_out(paragraphs.pop(0), problems, left_out)
        assert exit_code == bool(left_out) == bool(problems)
        cost = None if left_out else food_cost
        assert paragraphs == expected_lists(made, short, cost, in_files, is_exact), paragraphs

    seen["partly planned" if left_out else "complete"] += bool(planned.lines)
    seen["covered exactly"] += any(0 < shelves[r] == used_by(planned, made, r) for r in below)
    seen["whole packs exactly"] += any(n % 1 == 0 and not i.is_loose for i, n in short.items())
    hundredths = [packs * item.count * 100 for item, packs in short.items() if item.is_loose]
    seen["loose exactly"] += any(n % 1 == 0 for n in hundredths)
    seen["the nearest would be short"] += any(0 < n % 1 < F(1, 2) for n in hundredths)
    seen["loose beside packs"] += 0 < len(hundredths) < len(short)
    for recipe in made:
        loop = [r for r in reached_from(recipe, recipes) if recipe in reached_from(r, recipes)]
        if len(loop) > 1 and any(shelves[member] for member in loop):
            seen["all of a loop" if all(r in made for r in loop) else "part of a loop"] += 1


if __name__ == "__main__":
    seen = Counter()
    for seed in range(PLANS):
        try:
            compare_plan(random.Random(f"plan {seed}"), seen)
        except Exception:
            print(f"plan {seed} differs from the model")
            raise

    print(dict(seen))
    assert len(seen) == 9 and min(seen.values()) >= 30, "the plans should reach every outcome"
