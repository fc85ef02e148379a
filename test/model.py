"""A plain, slow model of the program, for the kitchens and plans that kitchens.py draws.

It shares no method with the program. It knows each unit's true size, finds loops by reachability,
judges them by the signs of an inverse matrix, and solves a whole dish at once. For a plan, it tries
every set of recipes that could be the prep list, and takes the least that leaves nothing short.
"""
import itertools
import math
from decimal import ROUND_HALF_UP, Decimal, getcontext
from fractions import Fraction as F
from types import SimpleNamespace

from kitchens import UNDEFINED, UNITS

MEASURES_NOTHING = "this conversion doesn't apply to the recipe's lines, and can't measure what it makes"

getcontext().prec = 200


def units_converted(line):
    sides = line.partition(" # ")[0].split(" = ")
    return {side.split()[-1] for side in sides} if len(sides) == 2 else set()


def judge_conversions(recipe):
    """If a recipe has no other mistake, each conversion that can't measure it is one."""
    if recipe.mistakes:
        return
    # `serves` links just these two, so it adds nothing to them.
    linked = {recipe.unit, "portion"}
    links = [units_converted(line) for line in UNITS.splitlines() + recipe.text]
    while more := [link for link in links if link & linked and link - linked]:
        linked = linked.union(*more)
    for index, line in enumerate(recipe.text):
        if units_converted(line) - linked:
            recipe.mistakes[index] = MEASURES_NOTHING
            recipe.lines, recipe.has_unknown_portion = [], False


def reached_from(recipe, recipes):
    reached = {recipe}
    for _ in recipes:
        reached |= {line.item for user in reached for line in user.lines if line.item in recipes}
    return [each for each in recipes if each in reached]


def share_used(user, used):
    return sum((line.share or 0 for line in user.lines if line.item is used), F(0))


def batches_made(recipes):
    """How many batches of each recipe are made for one of each, or None if that's impossible."""
    n = len(recipes)
    rows = [
        [(a is b) - share_used(a, b) for b in recipes] + [F(a is b) for b in recipes]
        for a in recipes
    ]
    for k in range(n):
        pivot = next((i for i in range(k, n) if rows[i][k]), None)
        if pivot is None:
            return None
        rows[k], rows[pivot] = rows[pivot], rows[k]
        rows[k] = [x / rows[k][k] for x in rows[k]]
        for i in set(range(n)) - {k}:
            rows[i] = [x - rows[i][k] * y for x, y in zip(rows[i], rows[k])]
    inverse = [row[n:] for row in rows]
    return inverse if all(x >= 0 for row in inverse for x in row) else None


def problems_of_lines(recipe, recipes):
    problems = set()
    for item, unit, share in recipe.lines:
        if item is UNDEFINED:
            problems.add(("no price or recipe for", item.name))
        elif item not in recipes and item.price is None:
            problems.add(("no price for", item.name))
        elif share is None and not item.mistakes:
            problems.add((f"no conversion from {unit} to {item.unit} for", item.name))
    return problems


def expected_problems(dish, below, recipes):
    problems = set()
    if dish.has_unknown_portion:
        problems.add((f"no conversion from portion to {dish.unit} for", dish.name))
    for recipe in below:
        for index, message in recipe.mistakes.items():
            problems.add(("mistake", f"{message} ({recipe.file}:{recipe.first_line + index})"))
        if recipe.mistakes:
            continue
        problems |= problems_of_lines(recipe, recipes)
        loop = [r for r in reached_from(recipe, recipes) if recipe in reached_from(r, recipes)]
        names = [member.name for member in loop]
        if batches_made(loop) is None:
            problems.add(("impossible loop, which consumes as much as it makes, or more:", *names))
        elif all(line.item in loop and line.share for member in loop for line in member.lines):
            problems.add(("no purchased ingredient goes into", *names))
    return problems


def expected_purchases(recipe, below, ingredients):
    made = batches_made(below)[below.index(recipe)]
    purchases = {}
    for item in ingredients:
        served = sum(batches * share_used(user, item) for batches, user in zip(made, below))
        packs = served / item.usable / (recipe.portions or 1)
        if packs:
            purchases[item.name] = (packs * item.count, item.unit, packs * item.price)
    return purchases


def rounded(value, places):
    """Rounds half up, by the decimal module and not by dividing whole numbers."""
    step = Decimal(10) ** -places
    shown = (Decimal(value.numerator) / value.denominator).quantize(step, ROUND_HALF_UP)
    return f"<{step}" if value and not shown else str(shown)


def printers(is_exact):
    money = (lambda value, _: str(value)) if is_exact else rounded
    quantity = str if is_exact else lambda value: rounded(value, 4).rstrip("0").rstrip(".")
    return money, quantity


def expected_paragraph(recipe, purchases, is_exact):
    """Returns a costed recipe's heading, and the cells of its rows, from the dearest down."""
    money, quantity = printers(is_exact)
    total = sum(cost for _, _, cost in purchases.values())
    basis = "portion" if recipe.portions else f"batch of {quantity(recipe.count)} {recipe.unit}"
    in_order = sorted(purchases.items(), key=lambda entry: (-entry[1][2], entry[0]))
    rows = [[name, quantity(count), unit, money(cost, 4)] for name, (count, unit, cost) in in_order]
    return f"{recipe.name}: {money(total, 2)} per {basis}", rows


# ## Plans


def problems_of_line(line, recipes):
    """They're those of a recipe that has this line, and buys something besides."""
    user = SimpleNamespace(has_unknown_portion=False, lines=[line])
    below = reached_from(line.item, recipes) if line.item in recipes else []
    return expected_problems(user, below, recipes) | problems_of_lines(user, recipes)


def used_by(planned, made, item):
    return share_used(planned, item) + sum(n * share_used(user, item) for user, n in made.items())


def least_prep(planned, shelves, below):
    """Returns the batches of each recipe that's made."""
    enough = []
    for size in range(len(below) + 1):
        for chosen in itertools.combinations(below, size):
            lacking = [share_used(planned, recipe) - shelves[recipe] for recipe in chosen]
            columns = zip(*batches_made(chosen))
            made = {r: sum(a * b for a, b in zip(lacking, col)) for r, col in zip(chosen, columns)}
            if all(n > 0 for n in made.values()) and all(
                used_by(planned, made, r) <= made.get(r, 0) + shelves[r] for r in below
            ):
                enough.append(made)
    least = min(enough, key=lambda made: sum(made.values()))
    assert all(n <= other.get(recipe, 0) for other in enough for recipe, n in least.items())
    return least


def in_turn(left, recipes):
    below = {recipe: reached_from(recipe, recipes) for recipe in left}
    while left:
        first = next(r for r in left if all(o not in below[r] or r in below[o] for o in left))
        left.remove(first)
        yield first


def expected_row(item, packs, is_exact):
    """Returns the cost and the row for an ingredient that's short by that many packs."""
    money, quantity = printers(is_exact)
    short_by = packs * item.count
    if item.is_loose:
        amount = short_by + -short_by % F(1, 100)
        cost, ordered = amount * item.price / item.count, quantity(amount)
    else:
        cost, ordered = math.ceil(packs) * item.price, f"{math.ceil(packs)} x {quantity(item.count)}"
    lack = f"(short by {quantity(short_by)} {item.unit})"
    return cost, f"  {item.name}: {ordered} {item.unit} = {money(cost, 2)} {lack}"


def expected_lists(made, short, food_cost, recipes, is_exact):
    """Returns the paragraphs from Prep to the totals. The recipes are in the files' order."""
    money, quantity = printers(is_exact)
    prep = [
        f"  {r.name}: {quantity(made[r] * r.count)} {r.unit} ({quantity(made[r])} x the recipe)"
        for r in in_turn([recipe for recipe in recipes if recipe in made], recipes)
    ]
    rows = [expected_row(item, packs, is_exact) for item, packs in short.items()]
    order = [text for _, text in sorted(rows, key=lambda row: (-row[0], row[1]))]
    total = money(sum((cost for cost, _ in rows), F(0)), 2)
    if food_cost is None:
        totals = [f"Order total: at least {total}", "Food cost: NO COST"]
    else:
        totals = [f"Order total: {total}", f"Food cost: {money(food_cost, 2)}"]
    return [["Prep", *(prep or ["  nothing"])], ["Order", *(order or ["  nothing"])], totals]


def cost_of_line(line, ingredients, recipes):
    if line.item in ingredients:
        return line.share / line.item.usable * line.item.price
    purchases = expected_purchases(line.item, reached_from(line.item, recipes), ingredients)
    return line.share * (line.item.portions or 1) * sum(cost for _, _, cost in purchases.values())
