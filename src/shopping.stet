// Follows recipes through the recipes that they use, down to what has to be bought.
import ./groups
import ./inputs { Inputs }
import ./kitchen { Kitchen }
import ./problems { Cause, Problems }
import ./solver { Equation, Quantities }

// The packs of each ingredient that one batch needs, or the indexes of the problems in the way.
pub type Batch = needs(Quantities) | blocked(Set<Int>)

// Returns a Batch for each of the kitchen's recipes.
pub fn for_each_recipe(known: Kitchen, edit found: Problems) -> List<Batch> {
  direct = known.recipes.map(recipe => inputs.of(known, recipe, edit found))

  var finished = Map<Int, Batch>()
  for group in groups.in_order(direct) {
    if not groups.can_be_next(direct, group, finished) { panic("the groups are in order") }
    for at, batch in solve_group(known, group, direct, finished, edit found) {
      finished[group[at]] = batch
    }
  }

  List.filled_by(direct.size, recipe => {
    finished.swap_remove(recipe) else panic("every recipe is in a group")
  })
}

// Whether a recipe has no problem of its own, and none from a finished recipe that it uses.
spec fn is_clear(recipe: Inputs, finished: Map<Int, Batch>) -> Bool {
  recipe.problems.is_empty() and every used in recipe.recipes_used {
    if finished.get(used) is some(:blocked(inherited)) { inherited.is_empty() }
  }
}

// Returns a Batch for each member. They all depend on each other, so what blocks one blocks all.
fn solve_group(
  known: Kitchen,
  group: [Int],
  direct: [Inputs],
  finished: Map<Int, Batch>,
  edit found: Problems,
) -> List<Batch> {
  // No member gets a shopping list unless every member is clear.
  claim if any batch in result { batch is :needs(_) } {
    every member in group {
      direct.get(member) is some(recipe) and is_clear(recipe, finished)
    }
  }

  // A refusal always has a reason, and nothing is made from nothing.
  claim every batch in result {
    match batch {
      :blocked(reasons) => not reasons.is_empty()
      :needs(packs) => not packs.is_empty()
    }
  }

  var blockers = blockers_of(group, direct, finished)

  // A blocked loop is solved too. What's missing could only add to what it consumes, so if it's
  // impossible already, the chef hears of both at once.
  match solver.solve(equations_of(group, direct, finished)) {
    none => blockers.add(note_group(known, group, names => :impossible_loop(names), edit found))
    some(solution) if blockers.is_empty() => {
      if not solution.any(packs => packs.is_empty()) { return solution.map(packs => :needs(packs)) }
      blockers.add(note_group(known, group, names => :buys_nothing(names), edit found))
    }
    some(_) => {}
  }

  List.filled(group.size, :blocked(blockers))
}

// Returns the members' own problems, and those of the finished recipes that they use.
fn blockers_of(group: [Int], direct: [Inputs], finished: Map<Int, Batch>) -> Set<Int> {
  claim if result.is_empty() {
    every member in group {
      direct.get(member) is some(recipe) and is_clear(recipe, finished)
    }
  }

  var blockers = Set<Int>()
  for at, member in group {
    invariant if blockers.is_empty() {
      every done in group[..at] {
        direct.get(done) is some(recipe) and is_clear(recipe, finished)
      }
    }

    blockers.extend(direct[member].problems)
    spec was_empty = blockers.is_empty()
    for step, used in direct[member].recipes_used {
      invariant if blockers.is_empty() {
        was_empty and every done in direct[member].recipes_used[..step] {
          if finished.get(done) is some(:blocked(reasons)) { reasons.is_empty() }
        }
      }

      if finished.get(used) is some(:blocked(inherited)) { blockers.add_all(inherited) }
    }
  }

  blockers
}

// The group's members are the unknowns. Any other recipe is replaced by what's bought for it.
fn equations_of(group: [Int], direct: [Inputs], finished: Map<Int, Batch>) -> List<Equation> {
  positions = Map.of_pairs(List.filled_by(group.size, at => (group[at], at)))
  group.map(member => {
    var equation = Equation { batches: Map(), purchases: direct[member].packs }
    for used, batches in direct[member].batches {
      match finished.get(used) {
        some(:needs(packs)) => solver.add_scaled(edit equation.purchases, packs, batches)
        some(:blocked(_)) => {}  // This blocks the group too, so its purchases won't be used.
        none => {
          position = positions.get(used) else panic("only the group's own members are unfinished")
          equation.batches[position] = batches
        }
      }
    }

    equation
  })
}

// Notes a problem of the whole group, at each member's heading, and returns its index.
fn note_group(
  known: Kitchen,
  group: [Int],
  cause_for: fn(List<Text>) -> Cause,
  edit found: Problems,
) -> Int {
  members = group.sorted()
  cause = cause_for(members.map(member => known.recipes[member].name))
  found.note(cause, members.map(member => known.recipes[member].place))
}
