// Works out the least of each recipe that has to be made, given what's on the shelves.
//
// The costs' shopping lists can't just be scaled, since the shelves may cover a recipe anywhere
// along the way, and may cover some members of a loop but not others.
import ./fraction { Positive }
import ./groups
import ./inputs { Inputs }
import ./solver { Equation, Quantities }

// The batches to make of each recipe, and all that the wanted lines and those batches consume.
pub data Prep { made: Quantities, batches_needed: Quantities, packs_needed: Quantities }

// No recipe behind the wanted lines may be blocked.
pub fn least(direct: [Inputs], wanted: Inputs, on_shelves: Quantities) -> Prep {
  made = batches_to_make(direct, wanted.batches, on_shelves)
  var prep = Prep { made, batches_needed: wanted.batches, packs_needed: wanted.packs }
  for recipe, batches in made {
    solver.add_scaled(edit prep.batches_needed, direct[recipe].batches, batches)
    solver.add_scaled(edit prep.packs_needed, direct[recipe].packs, batches)
  }

  if not is_just_enough(prep, on_shelves) { panic("what's made is just what the shelves lack") }
  prep
}

fn is_just_enough(prep: Prep, on_shelves: Quantities) -> Bool {
  prep.made.all((recipe, _) => prep.batches_needed.has(recipe))
    and prep.batches_needed.all((recipe, needed) => {
      needed.excess_over(solver.amount(on_shelves, recipe)) == prep.made.get(recipe)
    })
}

// ## The search

// The batches of each recipe so far. Nothing is made until it's certain to be needed, so these
// only grow.
type Tally { on_shelves: Quantities, needed: Quantities, made: Quantities = Map() }

// Each group is settled before those that it uses, so all that's asked of it is known by then.
fn batches_to_make(direct: [Inputs], wanted: Quantities, on_shelves: Quantities) -> Quantities {
  var tally = Tally { on_shelves, needed: wanted }
  for group in reverse groups.in_order(direct) {
    // Topping up some of a loop's members may use up what the shelves have of another.
    while tally.start_short_members(direct, group) { tally.top_up(direct, group) }
  }

  tally.made
}

fn Tally.shortfall(self, recipe: Int) -> Positive? {
  needed = try @needed.get(recipe)
  needed.excess_over(solver.amount(@on_shelves, recipe).plus(solver.amount(@made, recipe)))
}

fn Tally.make(edit self, direct: [Inputs], recipe: Int, batches: Positive) {
  solver.add(edit @made, recipe, batches)
  solver.add_scaled(edit @needed, direct[recipe].batches, batches)
}

// Makes the shortfall of each member that isn't being made yet, and returns whether there was any.
// It follows what that uses up, so that a long loop isn't solved again for each of its members.
fn Tally.start_short_members(edit self, direct: [Inputs], group: [Int]) -> Bool {
  members = Set.of(group)
  already_started = @made.size
  var waiting = copy group
  while waiting.pop() is some(recipe) {
    if not members.has(recipe) or @made.has(recipe) { continue }
    @make(direct, recipe, @shortfall(recipe) else continue)
    waiting.extend(direct[recipe].recipes_used)
  }

  @made.size > already_started
}

// Makes just enough more of the members that are being made, so that none of them is short.
//
// Each needs its shortfall, plus what the extra batches of them all take of it. These are the
// costs' equations turned around, with one "purchase" that stands for a batch.
fn Tally.top_up(edit self, direct: [Inputs], group: [Int]) {
  started = group.filter(member => @made.has(member))
  positions = Map.of_pairs(List.filled_by(started.size, at => (started[at], at)))
  var equations = List.filled(started.size, Equation { batches: Map(), purchases: Map() })
  for at, user in started {
    if @shortfall(user) is some(batches) { equations[at].purchases[0] = batches }
    for used, batches in direct[user].batches {
      if positions.get(used) is some(position) { equations[position].batches[at] = batches }
    }
  }

  solution = solver.solve(equations) else panic("any part of a possible loop is possible")
  for at, extra in solution {
    if extra.get(0) is some(batches) { @make(direct, started[at], batches) }
  }
}
