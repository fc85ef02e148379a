// Plans a service: which wanted lines can be planned, and what to prep and order for them.
import ./costing
import ./fraction { Fraction, Positive }
import ./inputs { Inputs }
import ./kitchen { Kitchen, Use }
import ./orders { Order }
import ./plans { Plan }
import ./prep
import ./problems { Problem, Problems }
import ./shelves
import ./shopping { Batch }
import ./solver { Quantities }
import ./turns
import ./units { Amount }

// A wanted line, named as it was written, with the indexes of the problems that stop it, in order.
pub data LeftOut { name: Text, problems: List<Int> }

// There's a food cost only if no line is left out.
pub type Coverage =
  | complete(food_cost: Fraction)
  | partial(left_out: List<LeftOut>, problems: List<Problem>)

// A row of the prep list.
pub data Task { recipe: Text, batches: Positive, amount: Amount }

pub data Service { coverage: Coverage, tasks: List<Task>, order: Order }

// Fails if a have line can't be used.
pub fn of(known: Kitchen, plan: Plan) -> Service {
  on_shelves = shelves.of(known, plan.on_shelves)

  var found = Problems()
  direct = shopping.inputs_of_all(known, edit found)
  each_line = plan.wanted.map(line => inputs.of_lines(known, [line], edit found))
  batches = shopping.for_each_recipe(known, direct, edit found)

  var planned = List<Use>(), left_out = List<LeftOut>()
  for at, line in plan.wanted {
    reasons = problems_of(each_line[at], batches)
    if reasons.is_empty() {
      planned.push(line)
    } else {
      left_out.push(LeftOut { name: line.name, problems: reasons })
    }
  }

  wanted = inputs.of_lines(known, planned, edit found)
  work = prep.least(known, direct, wanted, on_shelves.batches)
  Service {
    coverage: if left_out.is_empty() {
      :complete(food_cost(known, wanted, batches))
    } else {
      renumbered(left_out, found.all)
    },
    tasks: tasks_of(known, direct, work.made),
    order: orders.of(known, work.packs_needed, on_shelves.packs),
  }
}

// Returns a line's own problem, and those of the recipe that it names, in order.
fn problems_of(line: Inputs, batches: [Batch]) -> List<Int> {
  var reasons = Set.of(line.problems)
  for used in line.recipes_used {
    if batches[used] is :blocked(inherited) { reasons.add_all(inherited) }
  }

  reasons.keys().sorted()
}

// Keeps only the problems that stop these lines, in the order in which they're first met.
fn renumbered(left_out: [LeftOut], all: [Problem]) -> Coverage {
  var indexes = Map<Int, Int>()
  rows = left_out.map(line => LeftOut {
    name: line.name,
    problems: line.problems.map(reason => indexes.get_or_insert(reason, indexes.size)).sorted(),
  })

  :partial(rows, indexes.keys().map(reason => all[reason]))
}

fn food_cost(known: Kitchen, wanted: Inputs, batches: [Batch]) -> Fraction {
  var packs = wanted.packs
  for recipe, count in wanted.batches {
    :needs(each) = batches[recipe] else panic("a line that names a blocked recipe is left out")
    solver.add_scaled(edit packs, each, count)
  }

  costing.price_of(known, packs)
}

fn tasks_of(known: Kitchen, direct: [Inputs], made: Quantities) -> List<Task> {
  turn_of = turns.of(direct, recipe => made.has(recipe))
  made.keys()
    .sorted_by(recipe => turn_of[recipe])
    .map(recipe => task_of(known, recipe, made[recipe]))
}

fn task_of(known: Kitchen, index: Int, batches: Positive) -> Task {
  recipe = known.recipes[index]
  :method(method) = recipe.body else panic("a recipe with a mistake is never planned")
  amount = Amount { count: batches.times(method.makes.count), unit: method.makes.unit }
  Task { recipe: recipe.name, batches, amount }
}
