// Lays out the costs, or a service, for a chef to read. Numbers are rounded here only for display.
// The one rounding that changes an answer is in orders, which rounds up what's to be bought.
import unicode
import ./costing { Breakdown, Costing, RecipeCost }
import ./fraction { Fraction }
import ./numbers { Places }
import ./orders { Row }
import ./problems { Problem }
import ./service { Service, Task }
import ./units { Amount }

pub type Style = rounded | exact

const total_places: Places = 2

// One ingredient of one portion is often less than a cent's worth.
const detail_places: Places = 4

pub fn text(costs: Costing, style: Style) -> Text {
  var paragraphs = costs.recipes.map(recipe => recipe_text(recipe, style))
  if not costs.problems.is_empty() { paragraphs.push(problems_text(costs.problems)) }
  paragraphs.join("\n")
}

pub fn service_text(planned: Service, style: Style) -> Text {
  prep = list_text("Prep", planned.tasks.map(task => task_text(task, style)))
  order = list_text("Order", planned.order.rows.map(row => order_row_text(row, style)))
  total = style.money(planned.order.total, total_places)
  match planned.coverage {
    :complete(food_cost) =>
      "{prep}\n{order}\nOrder total: {total}\nFood cost: {style.money(food_cost, total_places)}\n"
    :partial(rows, problems) => {
      left_out = list_text("Left out", rows.map(row => refusal_text(row.line.name, row.problems)))
      totals = "Order total: at least {total}\nFood cost: NO COST\n"
      "{left_out}\n{prep}\n{order}\n{totals}\n{problems_text(problems)}"
    }
  }
}

fn Style.money(self, value: Fraction, places: Places) -> Text {
  match self {
    :rounded => numbers.rounded(value, places)
    :exact => value.exact_text()
  }
}

fn Style.quantity(self, value: Fraction) -> Text {
  match self {
    :rounded => numbers.rounded_short(value, detail_places)
    :exact => value.exact_text()
  }
}

fn Style.amount(self, amount: Amount) -> Text { "{@quantity(amount.count)} {amount.unit}" }

fn recipe_text(recipe: RecipeCost, style: Style) -> Text {
  match recipe.outcome {
    :costed(breakdown) => "{recipe.name}: {breakdown_text(breakdown, style)}"
    :refused(indexes) => "{refusal_text(recipe.name, indexes)}\n"
  }
}

fn refusal_text(name: Str, indexes: [Int]) -> Text {
  noun = if indexes.size == 1 { "problem" } else { "problems" }
  "{name}: NO COST, see {noun} {indexes.map(index => "{index + 1}").join(", ")}"
}

fn breakdown_text(breakdown: Breakdown, style: Style) -> Text {
  basis = match breakdown.basis {
    :one_portion => "portion"
    :batch(makes) => "batch of {style.amount(makes)}"
  }

  rows: List<List<Text>> = breakdown.purchases.map(purchase => [
    "  {purchase.ingredient}",
    style.quantity(purchase.bought.count),
    purchase.bought.unit,
    style.money(purchase.cost, detail_places),
  ])

  columns = unicode.format_table(rows, [:left, :right, :left, :right])
  "{style.money(breakdown.total, total_places)} per {basis}\n{columns}"
}

fn list_text(title: Str, rows: [Text]) -> Text {
  if rows.is_empty() { "{title}\n  nothing\n" } else { "{title}\n  {rows.join("\n  ")}\n" }
}

fn task_text(task: Task, style: Style) -> Text {
  "{task.recipe}: {style.amount(task.amount)} ({style.quantity(task.batches)} x the recipe)"
}

fn order_row_text(row: Row, style: Style) -> Text {
  ordered = match row.packing {
    :packs(count, pack) => "{style.quantity(count)} x {style.amount(pack)}"
    :loose => style.amount(row.purchase.bought)
  }

  cost = style.money(row.purchase.cost, total_places)
  short_by = "{style.quantity(row.short_by)} {row.purchase.bought.unit}"
  "{row.purchase.ingredient}: {ordered} = {cost} (short by {short_by})"
}

fn problems_text(all: [Problem]) -> Text {
  var lines = "Problems\n"
  for index, problem in all {
    places = problem.places.map(place => place.label()).join(", ")
    lines.add("  {index + 1}. {problem.cause.message()} ({places})\n")
  }

  lines
}
