// Lays out the costs for a chef to read. Numbers are rounded here, and nowhere else.
import unicode
import ./costing { Breakdown, Costing, RecipeCost }
import ./fraction { Fraction }
import ./numbers { Places }
import ./problems { Cause, Problem }

pub type Style = rounded | exact

const total_places: Places = 2

// One ingredient of one portion is often less than a cent's worth.
const detail_places: Places = 4

pub fn text(costs: Costing, style: Style) -> Text {
  var paragraphs = costs.recipes.map(recipe => recipe_text(recipe, style))
  if not costs.problems.is_empty() { paragraphs.push(problems_text(costs.problems)) }
  paragraphs.join("\n")
}

fn Style.money(self, value: Fraction, places: Places) -> Text {
  match self {
    :rounded => numbers.rounded(value, places)
    :exact => value.exact_text()
  }
}

fn Style.quantity(self, value: Fraction) -> Text {
  match self {
    :rounded => numbers.rounded_short(value, detail_places)
    :exact => value.exact_text()
  }
}

fn recipe_text(recipe: RecipeCost, style: Style) -> Text {
  match recipe.outcome {
    :costed(breakdown) => "{recipe.name}: {breakdown_text(breakdown, style)}"
    :refused(indexes) => {
      noun = if indexes.size == 1 { "problem" } else { "problems" }
      "{recipe.name}: NO COST, see {noun} {indexes.map(index => "{index + 1}").join(", ")}\n"
    }
  }
}

fn breakdown_text(breakdown: Breakdown, style: Style) -> Text {
  basis = match breakdown.basis {
    :one_portion => "portion"
    :batch(makes) => "batch of {style.quantity(makes.count)} {makes.unit}"
  }

  rows: List<List<Text>> = breakdown.purchases.map(purchase => [
    "  {purchase.ingredient}",
    style.quantity(purchase.bought.count),
    purchase.bought.unit,
    style.money(purchase.cost, detail_places),
  ])

  columns = unicode.format_table(rows, [:left, :right, :left, :right])
  "{style.money(breakdown.total, total_places)} per {basis}\n{columns}"
}

fn problems_text(all: [Problem]) -> Text {
  var lines = "Problems\n"
  for index, problem in all {
    places = problem.places.map(place => place.label()).join(", ")
    lines.add("  {index + 1}. {cause_text(problem.cause)} ({places})\n")
  }

  lines
}

fn cause_text(cause: Cause) -> Text {
  match cause {
    :mistake(mistake) => mistake.message
    :undefined(name) => "no price or recipe for {quoted(name)}"
    :no_price(name) => "no price for {quoted(name)}"
    :no_conversion(name, from, to) => "no conversion from {from} to {to} for {quoted(name)}"
    :impossible_loop(names) =>
      "impossible loop, which consumes as much as it makes, or more: {listed(names)}"
    :buys_nothing(names) => "no purchased ingredient goes into {listed(names)}"
  }
}

fn quoted(name: Str) -> Text { "\"{name}\"" }

fn listed(names: [Text]) -> Text { names.map(name => quoted(name)).join(", ") }
