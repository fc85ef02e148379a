// Plans a service: which wanted lines can be planned, and what to prep and order for them.
part proofs/service

import ./costing
import ./fraction { Fraction, Positive }
import ./inputs { Inputs }
import ./kitchen { Kitchen, Use }
import ./menus { Menu, Route }
import ./orders { Order }
import ./plans { Have, Plan }
import ./prep { Prep }
import ./problems { Problem, Problems }
import ./quantities { Quantities }
import ./shelves { Shelves }
import ./shopping { Batch }
import ./turns
import ./units { Amount }
import ./worth { Valuation, Values }
import ./groups

// A wanted line, with the indexes of the problems that stop it, in order.
pub data LeftOut { line: Use, problems: List<Int> }

// There's a food cost only if no line is left out.
pub type Coverage =
  | complete(food_cost: Fraction)
  | partial(left_out: List<LeftOut>, problems: List<Problem>)

// A row of the prep list.
pub data Task { recipe: Text, batches: Positive, amount: Amount }

// `planned` has the wanted lines that the tasks and the order are for.
pub data Service {
  planned: ProofOnly<List<Use>>,
  coverage: Coverage,
  tasks: List<Task>,
  order: Order,
}

// ## Words for the claims

spec fn lines_in(rows: [LeftOut]) -> [Use] { rows.map(row => row.line) }

spec fn Coverage.lines_left_out(self) -> [Use] {
  if self is :partial(rows, _) { lines_in(rows) } else { [] }
}

// Whether nothing is missing from a line or from any recipe behind it, none of those has a mistake,
// and it uses no impossible loop.
spec fn has_no_problem(known: Kitchen, line: Use) -> Bool {
  opaque
  inputs.is_complete(known, line)
    and if known.find(line.name) is some(:recipe(dish)) {
      not menus.is_impossible(known, dish) and every route: Route, below: Int {
        if route.leads(known, dish, below) {
          inputs.are_complete(known, menus.lines_of(known, below))
            and menus.mistakes_of(known, below).is_empty()
        }
      }
    }
}

// Whether there's no reason to leave a line out, whatever is wrong elsewhere.
spec fn is_sound(known: Kitchen, line: Use) -> Bool {
  opaque
  inputs.is_complete(known, line)
    and if known.find(line.name) is some(:recipe(dish)) {
      any menu: Menu { menu.is_sound(known) and menu.recipes.has(dish) }
    }
}

// Whether it's what these lines cost, however the batches behind them are valued at just what goes
// into them. These are the values that costing.of gives them.
spec fn is_cost_of(cost: Fraction, known: Kitchen, lines: [Use]) -> Bool {
  opaque
  every menu: Menu, valuation: Valuation {
    if menu.is_closed(known)
        and (every dish: Int {
          if inputs.names_recipe(known, lines, dish) { menu.recipes.has(dish) }
        })
        and menu.balances(known, valuation)
        and identical(valuation.packs, costing.pack_prices(known)) {
      cost.value() == inputs.lines_worth(known, lines, valuation)
    }
  }
}

spec fn Task.is_of(self, known: Kitchen, index: Int, batches: Positive) -> Bool {
  known.recipes.get(index) is some(recipe)
    and recipe.body is :method(method)
    and @recipe == recipe.name
    and identical(@batches, batches)
    and @amount.unit == method.makes.unit
    and @amount.count.value() == batches.value().times(method.makes.count.value())
}

spec fn are_tasks_of(tasks: [Task], known: Kitchen, made: Quantities) -> Bool {
  opaque
  tasks.size == made.size and every recipe, batches in made {
    any task in tasks { task.is_of(known, recipe, batches) }
  }
}

// Whether the lists, with these shelves, have just enough for the planned lines and all the prep.
spec fn Service.is_just_enough(self, known: Kitchen, haves: [Have]) -> Bool {
  any wanted: Inputs, on_shelves: Shelves, work: Prep {
    wanted.stand_for(known, @planned)
      and on_shelves.stand_for(known, haves)
      and work.is_for(known, wanted)
      and work.is_enough(on_shelves.batches)
      and work.is_used_up(on_shelves.batches)
      and are_tasks_of(@tasks, known, work.made)
      and @order.is_of(known, work.packs_needed, on_shelves.packs)
  }
}

// ## Planning

// Fails if a have line can't be used.
pub fn of(known: Kitchen, plan: Plan) -> Service {
  claim succeeds == every line in plan.on_shelves { shelves.is_usable(known, line) }

  // I never run short, and I never overbuy. See prep.is_the_least too.
  claim if succeeds { result.is_just_enough(known, plan.on_shelves) }

  // Each wanted line is either planned or listed as left out, so a partial plan never looks
  // complete.
  claim if succeeds {
    is_permutation(result.planned + result.coverage.lines_left_out(), plan.wanted)
  }

  claim if succeeds and result.coverage is :partial(rows, _) { not rows.is_empty() }

  // The right lines are left out, whatever is on the shelves.
  claim if succeeds {
    every line in result.planned { has_no_problem(known, line) }
  }

  claim if succeeds {
    every line in result.coverage.lines_left_out() { not is_sound(known, line) }
  }

  claim if succeeds and result.coverage is :complete(cost) { is_cost_of(cost, known, plan.wanted) }

  on_shelves = shelves.of(known, plan.on_shelves)

  // The wanted lines are read like one more recipe's, so their problems are in the usual order.
  var found = Problems()
  direct = shopping.inputs_of_all(known, edit found)
  each_line = inputs_of_each(known, plan.wanted, edit found)

  // Every recipe's lines were read, so that a problem has all its places. But a loop can take
  // minutes to solve, so only those behind the wanted lines are.
  needed = groups.behind(direct, each_line.flat_map(line => line.recipes_used))
  batches = shopping.for_groups(known, direct, needed, edit found)
  (planned, left_out) = sort_out(known, plan.wanted, each_line, batches, found.all)

  wanted = inputs.of_lines(known, planned, edit found)
  work = prep.least(known, direct, wanted, on_shelves.batches)
  coverage: Coverage = if left_out.is_empty() {
    :complete(food_cost(known, planned, wanted, batches))
  } else {
    renumbered(left_out, found.all)
  }

  tasks = tasks_of(known, direct, work.made)
  Service {
    planned: proof_only(planned),
    coverage,
    tasks,
    order: orders.of(known, work.packs_needed, on_shelves.packs),
  }
}

fn inputs_of_each(known: Kitchen, lines: [Use], edit found: Problems) -> List<Inputs> {
  claim stand_for_each(known, lines, result), problems.are_kept(old found.all, found.all)

  var each_line = List<Inputs>()
  for at in 0..lines.size {
    each = inputs.of_lines(known, lines[at..at + 1], edit found)
    proof is_one_line(known, lines[at..at + 1], each)
    each_line.push(each)
  }

  each_line
}

// Returns the lines to plan, and those to leave out.
fn sort_out(
  _known: Kitchen,
  lines: [Use],
  each_line: [Inputs],
  batches: Map<Int, Batch>,
  _all: [Problem],
) -> (List<Use>, List<LeftOut>) {
  proved require stand_for_each(_known, lines, each_line)
  proved require shopping.are_right(_known, batches), shopping.are_told(_known, batches, _all)
  claim is_permutation(result.0 + lines_in(result.1), lines)
  claim if result.1.is_empty() { identical(result.0, lines) }
  claim every line in result.0 { has_no_problem(_known, line) }
  claim every line in lines_in(result.1) { not is_sound(_known, line) }

  var planned = List<Use>(), left_out = List<LeftOut>()
  for at, line in lines {
    invariant is_permutation(planned + lines_in(left_out), lines[..at])

    reasons = problems_of(each_line[at], batches)
    proof is_judged(_known, line, each_line[at], batches, _all)
    if reasons.is_empty() {
      planned.push(line)
    } else {
      left_out.push(LeftOut { line, problems: reasons })
    }
  }

  (planned, left_out)
}

// Returns a line's own problem, and those of the recipe that it names, in order.
fn problems_of(line: Inputs, batches: Map<Int, Batch>) -> List<Int> {
  claim result.is_empty() == is_clear(line, batches)
  claim every used in line.recipes_used { batches.has(used) }

  var reasons = Set.of(line.problems)
  for at, used in line.recipes_used {
    invariant reasons.is_empty()
      == (line.problems.is_empty()
        and every done in line.recipes_used[..at] { blocks_nothing(batches, done) })

    if batches[used] is :blocked(inherited) { reasons.add_all(inherited) }
  }

  reasons.keys().sorted()
}

// Keeps only the problems that stop these lines, in the order in which they're first met.
fn renumbered(left_out: [LeftOut], all: [Problem]) -> Coverage {
  claim result is :partial(kept, _) and identical(lines_in(kept), lines_in(left_out))

  var indexes = Map<Int, Int>()
  rows = left_out.map(row => LeftOut {
    line: row.line,
    problems: row.problems.map(reason => indexes.get_or_insert(reason, indexes.size)).sorted(),
  })

  :partial(rows, indexes.keys().map(reason => all[reason]))
}

fn food_cost(known: Kitchen, _lines: [Use], wanted: Inputs, batches: Map<Int, Batch>) -> Fraction {
  proved require wanted.stand_for(known, _lines), shopping.are_right(known, batches)
  claim is_cost_of(result, known, _lines)

  var packs = wanted.packs
  spec prices = costing.pack_prices(known)
  spec costs = shopping.costs_of(known, batches, prices)
  spec var rest = SpecMap.of(wanted.batches)
  for recipe, count in wanted.batches {
    invariant worth.are_same(rest, _rest)
    invariant prices.of(packs).plus(costs.of_entries(rest))
      == prices.of(wanted.packs).plus(costs.of(wanted.batches))

    :needs(each) = batches[recipe] else panic("a line that names a blocked recipe is left out")
    proof worth.move(prices.of(packs), rest, recipe, costs)
    quantities.add_scaled(edit packs, each, count)
    spec rest = rest.without(recipe)
  }

  cost = costing.price_of(known, packs)
  proof worth.none_left(rest)
  proof is_the_only_cost(known, _lines, wanted, batches, cost)
  cost
}

fn tasks_of(known: Kitchen, direct: [Inputs], made: Quantities) -> List<Task> {
  claim are_tasks_of(result, known, made)

  turn_of = turns.of(direct, recipe => made.has(recipe))
  made.keys()
    .sorted_by(recipe => turn_of[recipe])
    .map(recipe => task_of(known, recipe, made[recipe]))
}

fn task_of(known: Kitchen, index: Int, batches: Positive) -> Task {
  claim result.is_of(known, index, batches)

  recipe = known.recipes[index]
  :method(method) = recipe.body else panic("a recipe with a mistake is never planned")
  amount = Amount { count: batches.times(method.makes.count), unit: method.makes.unit }
  Task { recipe: recipe.name, batches, amount }
}
