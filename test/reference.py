#!/usr/bin/env python3
"""Compares the built program's costs with model.py's, on random kitchens.

Each kitchen is run twice, for the exact report and for the rounded one.
"""
import re
import sys
from collections import Counter
from fractions import Fraction as F

sys.dont_write_bytecode = True
from kitchens import add_mistakes, random_kitchen, shuffled_files
from model import (
    MEASURES_NOTHING, expected_paragraph, expected_problems, expected_purchases, judge_conversions,
    reached_from,
)
from program import read_report
from trials import expect_outcomes, for_each_seed

KITCHENS = 2000
KITCHENS_WITH_MISTAKES = 1000

OUTCOMES = [
    # A recipe is costed.
    "costed", "solved together", "costed beside a mistake", "measured by a chain",
    "used by the portion", "uses an unknown portion", "rounded from a tie", "too small to show",
    # It's costed with its size given in each way.
    "makes", "serves", "makes, serves", "makes, portion", "serves, portion",
    # It's refused.
    "no price or recipe for", "no price for", "no conversion", "unknown portion", "impossible loop",
    "no purchased ingredient goes into", "mistake", "measures nothing", "uses a mistake",
]


def compare(rng, seen, has_mistakes):
    ingredients, recipes = random_kitchen(rng)
    if has_mistakes:
        for recipe in rng.sample(recipes, rng.randint(1, min(2, len(recipes)))):
            add_mistakes(rng, recipe)
    for recipe in recipes:
        judge_conversions(recipe)
    files, in_order = shuffled_files(rng, ingredients + recipes)
    in_files = [item for item in in_order if item in recipes]
    reports = {is_exact: read_report(files, is_exact) for is_exact in (True, False)}
    all_wanted = set()
    for position, recipe in enumerate(in_files):
        below = reached_from(recipe, recipes)
        wanted = expected_problems(recipe, below, recipes)
        all_wanted |= wanted
        purchases = None if wanted else expected_purchases(recipe, below, ingredients)
        count_outcome(seen, recipe, below, wanted, purchases)
        seen["costed beside a mistake"] += has_mistakes and not wanted
        for is_exact, (_, paragraphs, problems) in reports.items():
            heading, *rows = paragraphs[position]
            if wanted:
                numbers = re.fullmatch(f"{recipe.name}: NO COST, see problems? (.*)", heading)[1]
                assert {problems[n] for n in numbers.split(", ")} == wanted and not rows, heading
            else:
                cells = [re.split(r"  +", row.strip()) for row in rows]
                assert (heading, cells) == expected_paragraph(recipe, purchases, is_exact), heading

    for exit_code, paragraphs, problems in reports.values():
        assert exit_code == (1 if all_wanted else 0) and len(paragraphs) == len(recipes)
        assert sorted(problems.values()) == sorted(all_wanted)


def count_outcome(seen, recipe, below, problems, purchases):
    if problems:
        seen.update(re.sub(" from .*|,.*", "", problem[0]) for problem in problems)
        seen["unknown portion"] += recipe.has_unknown_portion
        seen["measures nothing"] += MEASURES_NOTHING in recipe.mistakes.values()
        seen["uses a mistake"] += any(r.mistakes for r in below if r is not recipe)
        return

    is_mutual = any(recipe in reached_from(r, below) for r in below if r is not recipe)
    seen["solved together" if is_mutual else "costed"] += 1
    seen[recipe.way] += 1
    seen["measured by a chain"] += any("scoop" in line for line in recipe.text)
    seen["used by the portion"] += any(line.unit == "portion" for line in recipe.lines)
    seen["uses an unknown portion"] += any(r.has_unknown_portion for r in below)
    costs = [cost for _, _, cost in purchases.values()]
    seen["rounded from a tie"] += any(cost * 10_000 % 1 == F(1, 2) for cost in costs)
    seen["too small to show"] += any(0 < cost < F(1, 20_000) for cost in costs)


seen = Counter()
for_each_seed(range(KITCHENS), lambda rng: compare(rng, seen, has_mistakes=False))
later_seeds = range(KITCHENS, KITCHENS + KITCHENS_WITH_MISTAKES)
for_each_seed(later_seeds, lambda rng: compare(rng, seen, has_mistakes=True))
expect_outcomes(seen, OUTCOMES, at_least=50)
