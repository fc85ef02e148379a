#!/usr/bin/env python3
"""Runs the built program on large, deep and tangled kitchens.

Each check builds its own kitchen, so they can run in any order.
"""
import sys
import time
from random import Random

sys.dont_write_bytecode = True
from program import run

BONES = "ingredient bones\nprice 1 per kg"


def pantry(rng, size):
    return ["units\n1 kg = 1000 g"] + [
        f"ingredient food {n}\nprice {rng.randint(1, 9999)}/100 per kg\nyield {rng.randint(40, 100)}%"
        for n in range(size)
    ]


def recipe(n, lines, makes="makes 10 l"):
    return "\n".join([f"recipe dish {n}", makes, *lines])


def foods(rng, count, among):
    return [f"{rng.randint(1, 999)} g food {n}" for n in rng.sample(range(among), count)]


def catalogue(size):
    """Each recipe uses two from the first tenth of those before it."""
    rng = Random(1)
    return pantry(rng, 2000) + [
        recipe(
            n,
            foods(rng, 6, 2000) + [f"1/2 l dish {rng.randrange(n // 10 + 1)}" for _ in range(2)],
            f"makes {rng.randint(2, 20)} l\nserves {rng.randint(4, 40)}",
        )
        for n in range(size)
    ]


def tangle(size):
    """Every stock uses every stock."""
    rng = Random(1)
    return pantry(rng, 40) + [
        recipe(n, foods(rng, 5, 40) + [f"{rng.randint(1, 50)}/1000 l dish {k}" for k in range(size)])
        for n in range(size)
    ]


def chain(size, deepest_lines=()):
    """Each recipe uses a whole batch of the one before it."""
    return [BONES] + [
        recipe(n, ["1 kg bones", *([f"10 l dish {n - 1}"] if n else deepest_lines)])
        for n in range(size)
    ]


def ring(size, litres):
    return [BONES] + [
        recipe(n, ["1 kg bones", f"{litres} l dish {(n + 1) % size}"]) for n in range(size)
    ]


def wheel(size):
    """One stock uses, and is used by, that many others."""
    spokes = [recipe(n, ["1 kg bones", "5 l dish 0"]) for n in range(1, size + 1)]
    return [BONES, *spokes, recipe(0, [f"10/{size} l dish {n}" for n in range(1, size + 1)])]


def ladder(size):
    """Each stock takes half a batch of both its neighbours, so each top-up reaches a little further."""
    return [BONES] + [
        recipe(n, ["1 kg bones"] + [f"5 l dish {k}" for k in (n - 1, n + 1) if 0 <= k < size])
        for n in range(size)
    ]


def each_dish(size, words):
    return [f"{words} dish {n}" for n in range(size)]


def expect(title, sections, recipes, plan=None, exit_code=0):
    """Returns the report, which has to speak of that many recipes, or with a plan, prep that many."""
    start = time.time()
    done = run({"kitchen": "\n".join(sections)}, plan=plan and "\n".join(plan))
    print(f"{'a plan for ' if plan else ''}{title}: {time.time() - start:.1f} s", flush=True)
    assert done.exit_code == exit_code, done.stderr
    if plan:
        assert done.stdout.count(" x the recipe)") == recipes
    else:
        assert sum(line.startswith("dish ") for line in done.stdout.splitlines()) == recipes
    return done.stdout


def check_many_recipes():
    title, kitchen = "5,000 recipes", catalogue(5000)
    expect(title, kitchen, 5000)
    plan = each_dish(5000, "40 portion") + each_dish(5000, "have 3 portion")
    expect(title, kitchen, 5000, plan)
    loose = [section.replace("per kg", "per kg\nsold loose") for section in kitchen]
    report = expect(f"{title} of loose ingredients", loose, 5000, plan)
    assert report.count(" kg = ") == 2000 and " x 1 kg" not in report


def check_tangle():
    title, kitchen = "40 stocks that all use each other", tangle(40)
    expect(title, kitchen, 40)
    expect(title, kitchen, 40, ["1000 l dish 0"] + each_dish(40, "have 1/1000 l"))


def check_deep_nesting():
    title, kitchen = "recipes nested 50,000 deep", chain(50_000)[::-1]
    assert expect(title, kitchen, 50_000).startswith("dish 49999: 50000.00 per batch")
    report = expect(title, kitchen, 50_000, ["10 l dish 49999"])
    assert report.startswith("Prep\n  dish 0: 10 l") and "Order total: 50000.00\n" in report


def check_deep_mistake():
    title, kitchen = "a mistake 50,000 deep", chain(50_000, ["a pinch of salt"])
    refusal = ": NO COST, see problem 1\n"
    assert expect(title, kitchen, 50_000, exit_code=1).count(refusal) == 50_000
    assert expect(title, kitchen, 0, each_dish(50_000, "1 l"), exit_code=1).count(refusal) == 50_000


def check_many_mistakes():
    drafts = [recipe(n, ["2 bone = 1 kg", "yield 1"], makes="") for n in range(20_000)]
    report = expect("20,000 drafts", [BONES] + drafts, 20_000, exit_code=1)
    assert report.count("(kitchen:") == 60_000


def check_ring():
    title, kitchen = "a ring of 1,000", ring(1000, 9)
    assert expect(title, kitchen, 1000).count(": 10.00 per batch") == 1000
    assert "Order total: 10.00\n" in expect(title, kitchen, 1000, ["10 l dish 0"])

    # Each member is short by 0.9 of the one before, less 1 l, and 1010 * 0.9^n is above 10 up to 43.
    plan = ["1001 l dish 0"] + each_dish(1000, "have 1 l")
    expect("a ring that the shelves cut short", kitchen, 44, plan)


def check_impossible_ring():
    report = expect("a ring of 5,000 that breaks even", ring(5000, 10), 5000, exit_code=1)
    assert report.count("NO COST") == 5000 and report.count('"dish ') == 5000


def check_wheel():
    title, kitchen = "a stock that uses, and is used by, 2,000 others", wheel(2000)
    assert expect(title, kitchen, 2001).count(": 2.00 per batch") == 2001
    assert "Order total: 2.00\n" in expect(title, kitchen, 2001, ["10 l dish 0"])


def check_ladder():
    plan = ["1000 l dish 0"] + each_dish(300, "have 1/1000 l")
    expect("a loop that has to be solved many times", ladder(300), 300, plan)


check_many_recipes()
check_tangle()
check_deep_nesting()
check_deep_mistake()
check_many_mistakes()
check_ring()
check_impossible_ring()
check_wheel()
check_ladder()
