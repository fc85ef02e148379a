#!/usr/bin/env python3
"""Checks that the built program, $PROGRAM, doesn't make a plan wait for a loop that it doesn't use.

Each of these loops takes about a minute to solve, and each plan should take well under a second.
"""
import sys
from random import Random

sys.dont_write_bytecode = True
from kitchens import random_kitchen, random_plan, shuffled_files
from program import run
from trials import for_each_seed

SECONDS_ALLOWED = 10
PLANS = 200

BUTCHER = """units
  1 kg = 1000 g
  1 l = 1000 ml
ingredient ribeye
  price 40 per kg
ingredient flour
  price 1.20 per kg
recipe starter
  makes 1 l
  500 g flour
  100 ml starter
"""


def large_kitchen(foods, recipes, foods_each, recipes_used):
    rng, lines = Random(1), []
    for n in range(foods):
        price, usable = rng.randint(100, 5000) / 100, rng.randint(55, 100)
        lines += [f"ingredient f{n}", f"price {price} per kg", f"yield {usable}%"]
    for n in range(recipes):
        lines += [f"recipe d{n}", f"makes {rng.randint(20, 200) / 10} l"]
        lines += [f"{rng.randint(1, 999)} g f{k}" for k in rng.sample(range(foods), foods_each)]
        lines += [f"{rng.randint(100, 500)} ml d{k}" for k in recipes_used(rng, n)]
    return "\n".join(lines)


# 120 stocks in one loop.
STOCKS = large_kitchen(200, 120, 4, lambda rng, n: [(n + 1) % 120, *rng.sample(range(120), 2)])

# 10 stocks, 140 sauces and 850 dishes. The stocks take leftovers, which ties 144 into a loop.
CATERER = large_kitchen(600, 1000, 8, lambda rng, n: rng.sample(range(1000 if n < 10 else min(n, 150)), 3))


def run_plan(files, plan):
    return run(files, plan=plan, timeout=SECONDS_ALLOWED)


beside_stocks = {"butcher": BUTCHER, "stocks": STOCKS}
assert run_plan(beside_stocks, "9 l starter\n1 kg ribeye\nhave 2 l d7") == (0, """Prep
  starter: 10 l (10 x the recipe)

Order
  ribeye: 1 x 1 kg = 40.00 (short by 1 kg)
  flour: 5 x 1 kg = 6.00 (short by 5 kg)

Order total: 46.00
Food cost: 46.00
""", "")

refusal = 'plan:2: no conversion from kg to l for "d7"\nplatecost: nothing was planned\n'
assert run_plan(beside_stocks, "9 l starter\nhave 2 kg d7") == (2, "", refusal)

assert run_plan({"butcher": BUTCHER, "caterer": CATERER}, "1 kg f0") == (0, """Prep
  nothing

Order
  f0: 2 x 1 kg = 24.00 (short by 1.0989 kg)

Order total: 24.00
Food cost: 13.19
""", "")


def compare_beside_loop(rng):
    """The loop may use what's wanted, be used by other dishes, be on the shelves or have problems."""
    ingredients, recipes = random_kitchen(rng)
    files, _ = shuffled_files(rng, ingredients + recipes)
    plan, _, _ = random_plan(rng, ingredients, recipes)
    alone = run_plan(files, plan)

    # These go below the last stock's lines.
    more = [f"1 {recipe.unit} {recipe.name}" for recipe in recipes]
    more += ["1 kg unheard of", "99 l d119", "recipe leftovers\nserves 1\n1 l d7"]
    stocks = "\n".join([STOCKS] + [line for line in more if rng.random() < 0.3])
    plan += "".join(f"\nhave {rng.randint(0, 3)} l d{n}" for n in range(rng.randint(0, 2)))
    beside = list(files.items())
    beside.insert(rng.randint(0, 2), ("stocks", stocks))
    assert run_plan(dict(beside), plan) == alone
    return alone.exit_code


exit_codes = for_each_seed([f"unused {n}" for n in range(PLANS)], compare_beside_loop)
assert set(exit_codes) == {0, 1}, "some plans should be complete, and the others partial"
