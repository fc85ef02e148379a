#!/usr/bin/env python3
"""Runs the built program, $PROGRAM, on large, deep and tangled kitchens."""
import os
import random
import subprocess
import time

rng = random.Random(1)


def pantry(size):
    return ["units\n1 kg = 1000 g"] + [
        f"ingredient food {n}\nprice {rng.randint(1, 9999)}/100 per kg\nyield {rng.randint(40, 100)}%"
        for n in range(size)
    ]


def recipe(n, lines, makes="makes 10 l"):
    return "\n".join([f"recipe dish {n}", makes, *lines])


def foods(count, among):
    return [f"{rng.randint(1, 999)} g food {n}" for n in rng.sample(range(among), count)]


def expect(title, sections, recipes, exit_code=0):
    """Returns the report, which has to speak of that many recipes."""
    with open("kitchen", "w") as file:
        file.write("\n".join(sections))
    start = time.time()
    done = subprocess.run([os.environ["PROGRAM"], "kitchen"], capture_output=True, text=True)
    print(f"{title}: {time.time() - start:.1f} s", flush=True)
    assert done.returncode == exit_code, done.stderr
    assert sum(line.startswith("dish ") for line in done.stdout.splitlines()) == recipes
    return done.stdout


def catalogue(size):
    """Each recipe uses two from the first tenth of those before it."""
    return pantry(2000) + [
        recipe(
            n,
            foods(6, 2000) + [f"1/2 l dish {rng.randrange(n // 10 + 1)}" for _ in range(2)],
            f"makes {rng.randint(2, 20)} l\nserves {rng.randint(4, 40)}",
        )
        for n in range(size)
    ]


def tangle(size):
    """Every stock uses every stock."""
    return pantry(40) + [
        recipe(n, foods(5, 40) + [f"{rng.randint(1, 50)}/1000 l dish {k}" for k in range(size)])
        for n in range(size)
    ]


def ring(size, litres):
    return [BONES] + [
        recipe(n, ["1 kg bones", f"{litres} l dish {(n + 1) % size}"]) for n in range(size)
    ]


BONES = "ingredient bones\nprice 1 per kg"

expect("5,000 recipes", catalogue(5000), 5000)
expect("40 stocks that all use each other", tangle(40), 40)

chain = [recipe(n, ["1 kg bones"] + [f"10 l dish {n - 1}"] * (n > 0)) for n in range(50_000)]
report = expect("recipes nested 50,000 deep", [BONES] + chain[::-1], 50_000)
assert report.startswith("dish 49999: 50000.00 per batch")

chain[0] += "\na pinch of salt"
report = expect("a mistake 50,000 deep", [BONES] + chain, 50_000, exit_code=1)
assert report.count(": NO COST, see problem 1\n") == 50_000

drafts = [recipe(n, ["2 bone = 1 kg", "yield 1"], makes="") for n in range(20_000)]
report = expect("20,000 drafts", [BONES] + drafts, 20_000, exit_code=1)
assert report.count("(kitchen:") == 60_000

report = expect("a ring of 1,000", ring(1000, 9), 1000)
assert report.count(": 10.00 per batch") == 1000

report = expect("a ring of 5,000 that breaks even", ring(5000, 10), 5000, exit_code=1)
assert report.count("NO COST") == 5000 and report.count('"dish ') == 5000

spokes = [recipe(n, ["1 kg bones", "5 l dish 0"]) for n in range(1, 2001)]
hub = recipe(0, [f"1/200 l dish {n}" for n in range(1, 2001)])
report = expect("a stock that uses, and is used by, 2,000 others", [BONES, *spokes, hub], 2001)
assert report.count(": 2.00 per batch") == 2001


def expect_plan(title, sections, plan, tasks, exit_code=0):
    """Returns the report, whose prep list has to have that many rows."""
    for name, lines in [("kitchen", sections), ("plan", plan)]:
        with open(name, "w") as file:
            file.write("\n".join(lines))
    start = time.time()
    command = [os.environ["PROGRAM"], "--plan", "plan", "kitchen"]
    done = subprocess.run(command, capture_output=True, text=True)
    print(f"a plan for {title}: {time.time() - start:.1f} s", flush=True)
    assert done.returncode == exit_code, done.stderr
    assert done.stdout.count(" x the recipe)") == tasks
    return done.stdout


def each_dish(size, words):
    return [f"{words} dish {n}" for n in range(size)]


plan = each_dish(5000, "40 portion") + each_dish(5000, "have 3 portion")
expect_plan("5,000 recipes", catalogue(5000), plan, 5000)
loose = [section.replace("per kg", "per kg\nsold loose") for section in catalogue(5000)]
report = expect_plan("5,000 recipes of loose ingredients", loose, plan, 5000)
assert report.count(" kg = ") == 2000 and " x 1 kg" not in report
plan = ["1000 l dish 0"] + each_dish(40, "have 1/1000 l")
expect_plan("40 stocks that all use each other", tangle(40), plan, 40)

report = expect_plan("a mistake 50,000 deep", [BONES] + chain, each_dish(50_000, "1 l"), 0, 1)
assert report.count(": NO COST, see problem 1\n") == 50_000

chain[0] = recipe(0, ["1 kg bones"])
report = expect_plan("recipes nested 50,000 deep", [BONES] + chain[::-1], ["10 l dish 49999"], 50_000)
assert report.startswith("Prep\n  dish 0: 10 l") and "Order total: 50000.00\n" in report

report = expect_plan("a ring of 1,000", ring(1000, 9), ["10 l dish 0"], 1000)
assert "Order total: 10.00\n" in report

# Each member is short by 0.9 of the one before, less 1 l, and 1010 * 0.9^n is above 10 up to 43.
plan = ["1001 l dish 0"] + each_dish(1000, "have 1 l")
expect_plan("a ring that the shelves cut short", ring(1000, 9), plan, 44)

report = expect_plan("a stock with 2,000 others", [BONES, *spokes, hub], ["10 l dish 0"], 2001)
assert "Order total: 2.00\n" in report


def ladder(size):
    """Each stock takes half a batch of both its neighbours, so each top-up reaches a little further."""
    return [BONES] + [
        recipe(n, ["1 kg bones"] + [f"5 l dish {k}" for k in (n - 1, n + 1) if 0 <= k < size])
        for n in range(size)
    ]


plan = ["1000 l dish 0"] + each_dish(300, "have 1/1000 l")
expect_plan("a loop that has to be solved many times", ladder(300), plan, 300)
