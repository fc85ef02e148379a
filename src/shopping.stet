// Follows recipes through the recipes that they use, down to what has to be bought.
part proofs/equations, proofs/shopping

import ./fraction { Positive }
import ./groups
import ./inputs { Fault, Inputs }
import ./kitchen { Kitchen }
import ./menus { Menu, Route, lines_of, uses_recipe }
import ./problems { Cause, Problem, Problems }
import ./quantities { Quantities }
import ./rational { Rational }
import ./solver { Equation }
import ./worth { Valuation, Values }

// The packs of each ingredient that one batch needs, or the indexes of the problems in the way.
pub type Batch = needs(Quantities) | blocked(Set<Int>)

pub spec fn Batch.cost(self, prices: Values) -> Rational {
  if self is :needs(packs) { prices.of(packs) } else { rational.zero() }
}

// Whether it's blocked, by a problem that tells of this fault.
pub spec fn Batch.tells_of(self, known: Kitchen, fault: Fault, all: [Problem]) -> Bool {
  self is :blocked(reasons) and any reason in reasons { fault.is_told_at(known, reason, all) }
}

// Whether each of the recipe's own gaps and mistakes blocks the batch.
spec fn Batch.tells_of_faults(self, known: Kitchen, recipe: Int, all: [Problem]) -> Bool {
  opaque
  every fault: Fault {
    if menus.has_fault(known, recipe, fault) { @tells_of(known, fault, all) }
  }
}

// Whether all that blocks a recipe that it uses blocks this one too.
spec fn Batch.inherits_from(self, used: Batch) -> Bool {
  if used is :blocked(inherited) {
    self is :blocked(reasons) and every reason in inherited { reasons.has(reason) }
  }
}

// Whether its cost is the only one that the recipes which it uses allow, at any prices. So no other
// recipe can change it.
pub spec fn Batch.is_forced(self, known: Kitchen, recipe: Int) -> Bool {
  opaque
  every menu: Menu, valuation: Valuation {
    if menu.is_closed(known) and menu.recipes.has(recipe) and menu.balances(known, valuation) {
      valuation.batches.at(recipe) == @cost(valuation.packs)
    }
  }
}

// ## What costs and plans both know of the finished recipes

pub spec fn are_right(known: Kitchen, finished: Map<Int, Batch>) -> Bool {
  all_inherit(known, finished)
    and all_balance(known, finished)
    and every recipe, batch in finished { is_right(batch, known, recipe) }
}

// A gap or a mistake blocks its recipe.
pub spec fn are_told(known: Kitchen, finished: Map<Int, Batch>, all: [Problem]) -> Bool {
  every recipe, batch in finished { batch.tells_of_faults(known, recipe, all) }
}

// Nothing is blocked without a reason, and what blocks a recipe blocks whatever uses it.
pub spec fn all_inherit(known: Kitchen, finished: Map<Int, Batch>) -> Bool {
  opaque
  every user, batch in finished {
    0 <= user < known.recipes.size and has_a_reason(batch) and every used: Int {
      if uses_recipe(known, user, used) {
        finished.has(used) and batch.inherits_from(finished[used])
      }
    }
  }
}

// A batch costs just what goes into it, at any prices.
pub spec fn all_balance(known: Kitchen, finished: Map<Int, Batch>) -> Bool {
  opaque
  every valuation: Valuation {
    if are_priced(finished, valuation) {
      every recipe, batch in finished {
        batch is :blocked(_) or menus.balances(known, recipe, valuation)
      }
    }
  }
}

pub spec fn are_priced(finished: Map<Int, Batch>, valuation: Valuation) -> Bool {
  every recipe, batch in finished { valuation.batches.at(recipe) == batch.cost(valuation.packs) }
}

// No other cost would do, and what's impossible is blocked. What's sound buys something, so it
// isn't.
spec fn is_right(batch: Batch, known: Kitchen, recipe: Int) -> Bool {
  (batch is :blocked(_)
      or (batch.is_forced(known, recipe) and not menus.is_impossible(known, recipe)))
    and if is_sound(known, recipe) { batch.cost(ones(known)) != rational.zero() }
}

pub spec fn is_sound(known: Kitchen, recipe: Int) -> Bool {
  opaque
  any menu: Menu { menu.is_sound(known) and menu.recipes.has(recipe) }
}

// What a batch of each costs at these prices.
pub spec fn costs_of(known: Kitchen, finished: Map<Int, Batch>, prices: Values) -> Values {
  opaque

  claim every recipe, batch in finished {
    if 0 <= recipe < known.recipes.size { result.at(recipe) == batch.cost(prices) }
  }

  Values {
    list: range_list(0, known.recipes.size).map(recipe => {
      if finished.get(recipe) is some(batch) { batch.cost(prices) } else { rational.zero() }
    }),
  }
}

// ## Solving

// Returns a Batch for each member of these groups, and solves no others. Each group has to come
// after those that it uses.
pub fn for_groups(
  known: Kitchen,
  direct: [Inputs],
  in_order: [List<Int>],
  edit found: Problems,
) -> Map<Int, Batch> {
  proved require stand_for_all(known, direct), tell_of_all(known, direct, found.all)
  claim are_right(known, result), are_told(known, result, found.all)
  claim problems.are_kept(old found.all, found.all)

  var finished = Map<Int, Batch>()
  for group in in_order {
    // The lemmas below show that each group keeps this true.
    invariant are_right(known, finished), are_told(known, finished, found.all)

    if not groups.can_be_next(direct, group, finished) { panic("the groups are in order") }
    spec before = finished
    spec noted = found.all
    batches = solve_group(known, group, direct, finished, edit found)
    spec added = batches
    finish(edit finished, group, batches)
    proof one_more_group(known, direct, group, added, before, finished)
    proof one_more_told(known, direct, group, added, before, finished, noted, found.all)
  }

  finished
}

pub fn inputs_of_all(known: Kitchen, edit found: Problems) -> List<Inputs> {
  claim stand_for_all(known, result),
    tell_of_all(known, result, found.all),
    result.size == known.recipes.size
  claim problems.are_kept(old found.all, found.all)

  var direct = List<Inputs>()
  for index, recipe in known.recipes {
    invariant direct.size == index, problems.are_kept(old found.all, found.all)

    each = inputs.of(known, recipe, edit found)
    direct.push(each)
  }

  direct
}

fn finish(edit finished: Map<Int, Batch>, group: [Int], take batches: List<Batch>) {
  proved require batches.size == group.size
  proved require every at, member in group {
    not finished.has(member) and not group[..at].has(member)
  }

  claim is_joined(old finished, finished, group, old batches)

  for at, batch in take batches {
    invariant is_joined(old finished, finished, group[..at], (old batches)[..at])

    finished[group[at]] = batch
  }
}

// Whether a member has no problem of its own, and each recipe that it uses is in its group or
// already has a shopping list.
spec fn is_clear(recipe: Inputs, group: [Int], finished: Map<Int, Batch>) -> Bool {
  recipe.problems.is_empty() and every used in recipe.recipes_used {
    group.has(used) or finished.get(used) is some(:needs(_))
  }
}

// Whether a loop's batches can be valued so that each makes more than it consumes.
spec fn is_possible_loop(known: Kitchen, group: [Int]) -> Bool {
  any values: Values {
    every member in group { menus.gains(known, member, values) }
  }
}

// Whether they can be valued, not all at nothing, so that each consumes as much as it makes, or
// more.
spec fn is_impossible_loop(known: Kitchen, group: [Int]) -> Bool {
  any values: Values {
    (every member in group { not menus.gains(known, member, within(group, values)) })
      and any member in group { values.at(member) != rational.zero() }
  }
}

// Whether this problem calls the group impossible, by the names of all its members and no others.
spec fn rejects(problem: Problem, known: Kitchen, group: [Int]) -> Bool {
  problem.cause is :impossible_loop(names) and are_names_of(names, known, group)
}

spec fn are_names_of(names: [Text], known: Kitchen, group: [Int]) -> Bool {
  names.size == group.size and every member in group {
    known.recipes.get(member) is some(recipe) and names.has(recipe.name)
  }
}

// Returns a Batch for each member. They all depend on each other, so what blocks one blocks all.
fn solve_group(
  known: Kitchen,
  group: [Int],
  direct: [Inputs],
  finished: Map<Int, Batch>,
  edit found: Problems,
) -> List<Batch> {
  proved require stand_for_all(known, direct), groups.is_next(direct, group, finished)
  proved require every _, batch in finished { has_a_reason(batch) }
  claim result.size == group.size, problems.are_kept(old found.all, found.all)

  // No member gets a shopping list unless every member is clear.
  claim if any batch in result { batch is :needs(_) } {
    every member in group {
      direct.get(member) is some(recipe) and is_clear(recipe, group, finished)
    }
  }

  // A refusal always has a reason, and nothing is made from nothing.
  claim every batch in result {
    match batch {
      :blocked(reasons) => not reasons.is_empty()
      :needs(packs) => not packs.is_empty()
    }
  }

  // An impossible loop is rejected with its recipes named, and no other loop is called impossible.
  claim if is_impossible_loop(known, group) {
    every batch in result {
      batch is :blocked(reasons) and any reason in reasons {
        found.all.get(reason) is some(problem) and rejects(problem, known, group)
      }
    }
  }

  claim if is_possible_loop(known, group) {
    every index in (old found.all).size..found.all.size {
      found.all[index].cause is not :impossible_loop(_)
    }
  }

  claim is_outcome(known, direct, group, finished, result)

  var blockers = blockers_of(group, direct, finished)
  proof all_clear(direct, group, finished, blockers)

  // A blocked loop is solved too. What's missing could only add to what it consumes, so if it's
  // impossible already, the chef hears of both at once.
  solved = solve_members(known, group, direct, finished)
  match solved {
    none => blockers.add(note_group(known, group, is_impossible: true, edit found))
    some(solution) if blockers.is_empty() => {
      if not solution.any(packs => packs.is_empty()) {
        batches: List<Batch> = solution.map(packs => :needs(packs))
        proof is_solved(known, direct, group, finished, solution, batches)
        return batches
      }

      proof buys_nothing(known, direct, group, finished, solution)
      blockers.add(note_group(known, group, is_impossible: false, edit found))
    }
    some(_) => {}
  }

  spec reasons = blockers
  batches: List<Batch> = List.filled(group.size, :blocked(blockers))
  proof is_refused(known, direct, group, finished, reasons, batches)
  batches
}

// Returns the members' own problems, and those of the finished recipes that they use.
fn blockers_of(group: [Int], direct: [Inputs], finished: Map<Int, Batch>) -> Set<Int> {
  claim every member in group {
    0 <= member < direct.size and has_blockers(result, direct[member], finished)
  }

  claim result.is_empty() or any member in group { has_trouble(direct[member], finished) }

  var blockers = Set<Int>()
  for member in group { add_blockers(edit blockers, direct[member], finished) }

  blockers
}

fn add_blockers(edit blockers: Set<Int>, recipe: Inputs, finished: Map<Int, Batch>) {
  claim has_blockers(blockers, recipe, finished),
    every reason in old blockers { blockers.has(reason) }
  claim blockers.is_empty() or not (old blockers).is_empty() or has_trouble(recipe, finished)

  blockers.extend(recipe.problems)
  for step, used in recipe.recipes_used {
    invariant every done in recipe.recipes_used[..step] { has_those_of(blockers, done, finished) }

    if finished.get(used) is some(:blocked(inherited)) { blockers.add_all(inherited) }
  }
}

// Returns each member's shopping list, as far as it's known, or none if the loop is impossible.
fn solve_members(
  _known: Kitchen,
  group: [Int],
  direct: [Inputs],
  finished: Map<Int, Batch>,
) -> List<Quantities>? {
  proved require stand_for_all(_known, direct), groups.is_next(direct, group, finished)
  claim if result is some(solution) {
    solution.size == group.size and solves(_known, group, finished, solution)
  }

  claim if result is none { not is_possible_loop(_known, group) }
  claim if is_impossible_loop(_known, group) { result is none }

  equations = equations_of(group, direct, finished)
  solved = solver.solve(equations)
  proof in_terms_of_lines(_known, direct, group, finished, equations)
  proof if solved is some(solution) {
    solution_holds(_known, group, finished, equations, solution)
  } else {
    refusal_holds(_known, direct, group, finished, equations)
  }

  solved
}

// The group's members are the unknowns. Any other recipe is replaced by what's bought for it.
fn equations_of(group: [Int], direct: [Inputs], finished: Map<Int, Batch>) -> List<Equation> {
  claim result.size == group.size
  claim every at, equation in result {
    0 <= group[at] < direct.size and is_equation_for(equation, direct[group[at]], group, finished)
  }

  positions = Map.of_pairs(List.filled_by(group.size, at => (group[at], at)))
  var equations = List<Equation>()
  for member in group {
    equations.push(equation_of(direct[member], proof_only(group), positions, finished))
  }

  equations
}

fn equation_of(
  recipe: Inputs,
  _group: ProofOnly<[Int]>,
  positions: Map<Int, Int>,
  finished: Map<Int, Batch>,
) -> Equation {
  proved require every member, at in positions { 0 <= at < _group.size and _group[at] == member }
  claim is_equation_for(result, recipe, _group, finished)

  var equation = Equation { batches: Map(), purchases: recipe.packs }
  spec var rest = SpecMap.of(recipe.batches)
  proof no_batches(equation, recipe, _group, finished)
  for used, batches in recipe.batches {
    invariant worth.are_same(rest, _rest),
      is_equation_but_for(rest, equation, recipe, _group, finished)

    spec before = equation
    match finished.get(used) {
      some(:needs(packs)) => {
        quantities.add_scaled(edit equation.purchases, packs, batches)
        proof one_more_finished(rest, used, before, equation, recipe, _group, finished)
      }
      // This blocks the group too, so its purchases won't be used.
      some(:blocked(_)) => {
        proof one_more_finished(rest, used, before, equation, recipe, _group, finished)
      }
      none => {
        position = positions.get(used) else panic("only the group's own members are unfinished")
        quantities.add(edit equation.batches, position, batches)
        proof one_more_member(rest, used, position, before, equation, recipe, _group, finished)
      }
    }

    spec rest = rest.without(used)
  }

  proof all_batches(rest, equation, recipe, _group, finished)
  equation
}

// Notes a problem of the whole group, at each member's heading, and returns its index.
fn note_group(known: Kitchen, group: [Int], is_impossible: Bool, edit found: Problems) -> Int {
  claim problems.are_kept(old found.all, found.all), 0 <= result < found.all.size
  claim if is_impossible { rejects(found.all[result], known, group) }
  claim every index in (old found.all).size..found.all.size {
    (found.all[index].cause is :impossible_loop(_)) == is_impossible
  }

  members = group.sorted()
  names = members.map(member => known.recipes[member].name)
  cause: Cause = if is_impossible { :impossible_loop(names) } else { :buys_nothing(names) }
  found.note(cause, members.map(member => known.recipes[member].place))
}
