#!/usr/bin/env python3
"""Compares the built program's plans with model.py's, on random kitchens."""
import re
import sys
from collections import Counter
from fractions import Fraction as F
from types import SimpleNamespace

sys.dont_write_bytecode = True
from kitchens import (
    add_loop, add_mistakes, keep_only_ingredients, random_kitchen, random_plan, shuffled_files,
)
from model import (
    cost_of_line, expected_lists, judge_conversions, least_prep, problems_of_line, reached_from,
    used_by,
)
from program import read_report
from trials import expect_outcomes, for_each_seed

PLANS = 3000

OUTCOMES = [
    "complete", "partly planned",
    # The prep.
    "covered exactly", "all of a loop", "part of a loop",
    # The order.
    "whole packs exactly", "loose exactly", "the nearest would be short", "loose beside packs",
]


def check_left_out(paragraph, problems, left_out):
    assert paragraph[0] == "Left out" and len(paragraph) == len(left_out) + 1
    met = []
    for row, (name, wanted) in zip(paragraph[1:], left_out):
        numbers = re.fullmatch(f"  {name}: NO COST, see problems? (.*)", row)[1].split(", ")
        assert {problems[n] for n in numbers} == wanted and numbers == sorted(set(numbers), key=int)
        met += [n for n in numbers if n not in met]
    assert met == list(problems) == [str(n + 1) for n in range(len(met))]


def compare_plan(rng, seen):
    ingredients, recipes = random_kitchen(rng)
    if rng.random() < 0.5:  # Few random loops are both long and sound, so these are made to be.
        for recipe in recipes:
            keep_only_ingredients(recipe, ingredients)
        add_loop(rng, recipes)
        add_loop(rng, recipes)
    if rng.random() < 0.15:
        add_mistakes(rng, rng.choice(recipes))
    for recipe in recipes:
        judge_conversions(recipe)
    files, in_order = shuffled_files(rng, ingredients + recipes)
    in_files = [item for item in in_order if item in recipes]
    plan, wanted, shelves = random_plan(rng, ingredients, recipes)

    judged = [(name, line, problems_of_line(line, recipes)) for name, line in wanted]
    left_out = [(name, problems) for name, _, problems in judged if problems]
    planned = SimpleNamespace(lines=[line for _, line, problems in judged if not problems])
    named = [line.item for line in planned.lines if line.item in recipes]
    below = [r for r in recipes if any(r in reached_from(each, recipes) for each in named)]
    made = least_prep(planned, shelves, below)
    needed = {item: used_by(planned, made, item) / item.usable for item in ingredients}
    short = {item: packs - shelves[item] for item, packs in needed.items() if packs > shelves[item]}
    food_cost = sum(cost_of_line(line, ingredients, recipes) for line in planned.lines)

    for is_exact in (True, False):
        exit_code, paragraphs, problems = read_report(files, is_exact, plan)
        if left_out:
            check_left_out(paragraphs.pop(0), problems, left_out)
        assert exit_code == bool(left_out) == bool(problems)
        cost = None if left_out else food_cost
        assert paragraphs == expected_lists(made, short, cost, in_files, is_exact), paragraphs

    seen["partly planned" if left_out else "complete"] += bool(planned.lines)
    seen["covered exactly"] += any(0 < shelves[r] == used_by(planned, made, r) for r in below)
    seen["whole packs exactly"] += any(n % 1 == 0 and not i.is_loose for i, n in short.items())
    hundredths = [packs * item.count * 100 for item, packs in short.items() if item.is_loose]
    seen["loose exactly"] += any(n % 1 == 0 for n in hundredths)
    seen["the nearest would be short"] += any(0 < n % 1 < F(1, 2) for n in hundredths)
    seen["loose beside packs"] += 0 < len(hundredths) < len(short)
    for recipe in made:
        loop = [r for r in reached_from(recipe, recipes) if recipe in reached_from(r, recipes)]
        if len(loop) > 1 and any(shelves[member] for member in loop):
            seen["all of a loop" if all(r in made for r in loop) else "part of a loop"] += 1


seen = Counter()
for_each_seed([f"plan {n}" for n in range(PLANS)], lambda rng: compare_plan(rng, seen))
expect_outcomes(seen, OUTCOMES, at_least=30)
