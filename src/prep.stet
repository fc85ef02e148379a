// Works out the least of each recipe that has to be made, given what's on the shelves.
//
// The costs' shopping lists can't just be scaled, since the shelves may cover a recipe anywhere
// along the way, and may cover some members of a loop but not others.
part proofs/prep

import ./fraction { Fraction, Positive }
import ./groups
import ./inputs { Inputs }
import ./kitchen { Kitchen }
import ./menus
import ./quantities { Quantities }
import ./rational { Rational }
import ./shopping
import ./solver { Equation }
import ./worth { Valuation, Values, count_of }

// The batches to make of each recipe, and all that the wanted lines and those batches consume.
pub data Prep { made: Quantities, batches_needed: Quantities, packs_needed: Quantities }

// What goes into one batch of each recipe.
spec fn consumed(known: Kitchen, valuation: Valuation) -> Values {
  opaque

  claim result.list.size == known.recipes.size
  claim every recipe in 0..known.recipes.size {
    result.at(recipe) == menus.inputs_worth(known, recipe, valuation)
  }

  Values {
    list: range_list(0, known.recipes.size)
      .map(recipe => menus.inputs_worth(known, recipe, valuation)),
  }
}

// Whether its needs are what's wanted, and every line of each batch that's made, and nothing else.
pub spec fn Prep.is_for(self, known: Kitchen, wanted: Inputs) -> Bool {
  opaque
  every valuation: Valuation {
    valuation.of(@packs_needed, @batches_needed)
      == valuation.of(wanted.packs, wanted.batches).plus(consumed(known, valuation).of(@made))
  }
}

spec fn Prep.supply(self, on_shelves: Quantities, recipe: Int) -> Rational {
  count_of(on_shelves, recipe).plus(count_of(@made, recipe))
}

// Whether no recipe runs short.
pub spec fn Prep.is_enough(self, on_shelves: Quantities) -> Bool {
  every recipe: Int {
    not @supply(on_shelves, recipe).is_less_than(count_of(@batches_needed, recipe))
  }
}

// Whether nothing is left over of any recipe that's made, on the shelves or in the pot.
pub spec fn Prep.is_used_up(self, on_shelves: Quantities) -> Bool {
  every recipe, _ in @made {
    @supply(on_shelves, recipe) == count_of(@batches_needed, recipe)
  }
}

// No recipe behind the wanted lines may be blocked.
pub fn least(_known: Kitchen, direct: [Inputs], wanted: Inputs, on_shelves: Quantities) -> Prep {
  proved require shopping.stand_for_all(_known, direct)
  claim result.is_for(_known, wanted), result.is_enough(on_shelves), result.is_used_up(on_shelves)

  made = batches_to_make(direct, wanted.batches, on_shelves)
  var prep = Prep { made, batches_needed: wanted.batches, packs_needed: wanted.packs }
  spec var rest = SpecMap.of(made)
  for recipe, batches in made {
    invariant worth.are_same(rest, _rest), identical(prep.made, made)
    invariant prep.is_done_but_for(rest, _known, wanted)

    spec before = prep
    each = direct[recipe]
    quantities.add_scaled(edit prep.batches_needed, each.batches, batches)
    quantities.add_scaled(edit prep.packs_needed, each.packs, batches)
    proof one_more_recipe(_known, direct, wanted, rest, recipe, before, prep)
    spec rest = rest.without(recipe)
  }

  proof all_recipes(_known, wanted, rest, prep)
  if not is_just_enough(prep, on_shelves) { panic("what's made is just what the shelves lack") }
  prep
}

// The search isn't proved, so this checks what it finds.
fn is_just_enough(prep: Prep, on_shelves: Quantities) -> Bool {
  claim if result { prep.is_enough(on_shelves) and prep.is_used_up(on_shelves) }

  proof nothing_needed_is_enough(prep, on_shelves)
  prep.batches_needed.all(
    (recipe, needed) => not prep.supplied(on_shelves, recipe).is_less_than(needed)
  )
    and prep.made.all(
      (recipe, _) => prep.supplied(on_shelves, recipe)
        == quantities.amount(prep.batches_needed, recipe)
    )
}

fn Prep.supplied(self, on_shelves: Quantities, recipe: Int) -> Fraction {
  claim result.value() == @supply(on_shelves, recipe)

  quantities.amount(on_shelves, recipe).plus(quantities.amount(@made, recipe))
}

// If prep is all used up, then any other that's enough makes at least as much of every recipe. So
// with less of any of it, something would run short.
pub proof fn is_the_least(
  known: Kitchen,
  direct: [Inputs],
  wanted: Inputs,
  on_shelves: Quantities,
  prep: Prep,
  other: Prep,
  values: Values,
) {
  require shopping.stand_for_all(known, direct)
  require prep.is_for(known, wanted), prep.is_used_up(on_shelves)
  require other.is_for(known, wanted), other.is_enough(on_shelves)

  // The recipes that it makes are possible.
  require every recipe, _ in prep.made {
    0 <= recipe < known.recipes.size and menus.gains(known, recipe, values)
  }

  claim every recipe: Int { not other.makes_less(prep, recipe) }

  // Only the recipes that the other makes less of are given a value. Each batch that it saves is
  // worth more than the needs that it saves, so it can't cover its own.
  size = known.recipes.size
  saved = prep.made.keys().filter(recipe => other.makes_less(prep, recipe))
  low = shopping.within(saved, values)
  costs = consumed(known, menus.unpriced(low))
  prove every recipe: Int { saved.has(recipe) == other.makes_less(prep, recipe) } by {
    rational.order_is_total(count_of(other.made, recipe), rational.zero())
  }

  prove every recipe: Int { weighs_less(prep, other, low, costs, recipe) } by {
    if saved.has(recipe) { shopping.still_gains(known, direct, saved, recipe, values) }
    one_recipe(prep, other, on_shelves, low, costs, recipe)
  }

  weigh_the_same(known, wanted, prep, other, low)
  end = max(size, low.list.size)
  all_below(prep, other, low, costs, end)
  worth.is_sum_below(SpecMap.of(prep.batches_needed), low, end)
  worth.is_sum_below(SpecMap.of(other.batches_needed), low, end)
  worth.is_sum_below(SpecMap.of(prep.made), costs, end)
  worth.is_sum_below(SpecMap.of(other.made), costs, end)
}

spec fn Prep.makes_less(self, other: Prep, recipe: Int) -> Bool {
  count_of(@made, recipe).is_less_than(count_of(other.made, recipe))
}

// ## The search

// The batches of each recipe so far. Nothing is made until it's certain to be needed, so these
// only grow.
type Tally { on_shelves: Quantities, needed: Quantities, made: Quantities = Map() }

// Each group is settled before those that it uses, so all that's asked of it is known by then.
fn batches_to_make(direct: [Inputs], wanted: Quantities, on_shelves: Quantities) -> Quantities {
  var tally = Tally { on_shelves, needed: wanted }
  for group in reverse groups.in_order(direct) {
    // Topping up some of a loop's members may use up what the shelves have of another.
    while tally.start_short_members(direct, group) { tally.top_up(direct, group) }
  }

  tally.made
}

fn Tally.shortfall(self, recipe: Int) -> Positive? {
  needed = try @needed.get(recipe)
  needed.excess_over(quantities.amount(@on_shelves, recipe).plus(quantities.amount(@made, recipe)))
}

fn Tally.make(edit self, direct: [Inputs], recipe: Int, batches: Positive) {
  quantities.add(edit @made, recipe, batches)
  quantities.add_scaled(edit @needed, direct[recipe].batches, batches)
}

// Makes the shortfall of each member that isn't being made yet, and returns whether there was any.
// It follows what that uses up, so that a long loop isn't solved again for each of its members.
fn Tally.start_short_members(edit self, direct: [Inputs], group: [Int]) -> Bool {
  members = Set.of(group)
  already_started = @made.size
  var waiting = copy group
  while waiting.pop() is some(recipe) {
    if not members.has(recipe) or @made.has(recipe) { continue }
    @make(direct, recipe, @shortfall(recipe) else continue)
    waiting.extend(direct[recipe].recipes_used)
  }

  @made.size > already_started
}

// Makes just enough more of the members that are being made, so that none of them is short.
//
// Each needs its shortfall, plus what the extra batches of them all take of it. These are the
// costs' equations turned around, with one "purchase" that stands for a batch.
fn Tally.top_up(edit self, direct: [Inputs], group: [Int]) {
  started = group.filter(member => @made.has(member))
  positions = Map.of_pairs(List.filled_by(started.size, at => (started[at], at)))
  var equations = List.filled(started.size, Equation { batches: Map(), purchases: Map() })
  for at, user in started {
    if @shortfall(user) is some(batches) { equations[at].purchases[0] = batches }
    for used, batches in direct[user].batches {
      if positions.get(used) is some(position) { equations[position].batches[at] = batches }
    }
  }

  solution = solver.solve(equations) else panic("any part of a possible loop is possible")
  for at, extra in solution {
    if extra.get(0) is some(batches) { @make(direct, started[at], batches) }
  }
}
