// Prices one portion of each recipe.
part proofs/costing

import ./fraction { Fraction, Positive }
import ./groups
import ./inputs { Fault }
import ./kitchen { Kitchen, Method, Recipe, Use }
import ./menus { Menu, Route }
import ./notation { portion }
import ./problems { Problem, Problems }
import ./quantities { Quantities }
import ./rational { Rational }
import ./shopping { Batch }
import ./units { Amount, Sizes }
import ./worth { Valuation, Values }

// What's bought of one ingredient, before trimming, in the unit that it's priced in.
pub data Purchase { ingredient: Text, bought: Amount, cost: Fraction }

// What a cost is for. A recipe without portions, such as a stock, is costed by the batch.
pub type Basis = one_portion | batch(Amount)

// The dearest purchase comes first.
pub data Breakdown { basis: Basis, purchases: List<Purchase>, total: Fraction }

// A refusal has indexes in the Costing's problems, in order.
pub type Outcome = costed(Breakdown) | refused(problems: List<Int>)

pub data RecipeCost { name: Text, outcome: Outcome }

pub data Costing { recipes: List<RecipeCost>, problems: List<Problem> }

// ## Words for the claims

pub spec fn sum_of_costs(purchases: [Purchase]) -> Rational {
  last = purchases.last() else return rational.zero()
  sum_of_costs(purchases[..purchases.size - 1]).plus(last.cost.value())
}

// What the files say that a pack of each ingredient costs.
pub spec fn pack_prices(known: Kitchen) -> Values {
  Values {
    list: known.ingredients.map(ingredient => {
      if ingredient.price is some(price) { price.cost.value() } else { rational.zero() }
    }),
  }
}

// How much of its batch a recipe's cost is for.
spec fn share_of(recipe: Recipe) -> Rational {
  :method(method) = recipe.body else return rational.one()
  if portion_share(method) is some(share) { share.value() } else { rational.one() }
}

spec fn has_unknown_portion(recipe: Recipe) -> Bool {
  recipe.body is :method(method) and method.mentions_portions and portion_share(method) is none
}

spec fn Basis.suits(self, recipe: Recipe) -> Bool {
  recipe.body is :method(method) and match self {
    :one_portion => portion_share(method) is not none
    :batch(makes) => portion_share(method) is none
      and not method.mentions_portions
      and identical(makes, method.makes)
  }
}

pub spec fn Purchase.is_of(self, known: Kitchen, index: Int, packs: Rational) -> Bool {
  known.ingredients.get(index) is some(ingredient)
    and ingredient.price is some(price)
    and @ingredient == ingredient.name
    and @bought.unit == price.per.unit
    and @bought.count.value() == packs.times(price.per.count.value())
    and @cost.value() == packs.times(price.cost.value())
}

// Whether it lists and prices that share of each of these packs, and nothing else.
spec fn Breakdown.is_of(self, known: Kitchen, packs: Quantities, share: Rational) -> Bool {
  @total.value() == sum_of_costs(@purchases)
    and @total.value() == share.times(pack_prices(known).of(packs))
    and @purchases.size == packs.size
    and every index, count in packs {
      any purchase in @purchases { purchase.is_of(known, index, count.value().times(share)) }
    }
}

// Whether it's a refusal, with a problem that tells of this gap or mistake.
spec fn Outcome.tells_of(self, known: Kitchen, fault: Fault, all: [Problem]) -> Bool {
  self is :refused(reasons) and any reason in reasons { fault.is_told_at(known, reason, all) }
}

// Whether it's a refusal, with a problem that says that this recipe's portion doesn't convert.
spec fn Outcome.tells_of_portion(self, recipe: Recipe, all: [Problem]) -> Bool {
  self is :refused(reasons) and any reason in reasons {
    0 <= reason < all.size
      and all[reason].cause is :no_conversion(name, from, to)
      and name == recipe.name
      and from == portion
      and recipe.body is :method(method)
      and to == method.makes.unit
  }
}

// ## Costing

pub fn of(known: Kitchen) -> Costing {
  claim result.recipes.size == known.recipes.size
  claim every dish, cost in result.recipes { cost.name == known.recipes[dish].name }

  // A dish that depends on a missing price or conversion, however deep, gets no cost, and says why.
  claim every dish, cost in result.recipes {
    every route: Route, below: Int {
      if route.leads(known, dish, below) {
        every line in menus.lines_of(known, below) {
          inputs.is_complete(known, line)
            or cost.outcome.tells_of(known, :gap(line), result.problems)
        }
      }
    }
  }

  // So does one whose own portion can't be converted to what it makes.
  claim every dish, cost in result.recipes {
    if has_unknown_portion(known.recipes[dish]) {
      cost.outcome.tells_of_portion(known.recipes[dish], result.problems)
    }
  }

  // One with a mistake in any recipe behind it gets no cost, and lists every such mistake.
  claim every dish, cost in result.recipes {
    every route: Route, below: Int {
      if route.leads(known, dish, below) {
        every mistake in menus.mistakes_of(known, below) {
          cost.outcome.tells_of(known, :mistake(mistake), result.problems)
        }
      }
    }
  }

  // One that's in an impossible loop, or uses one, gets no cost.
  claim every dish, cost in result.recipes {
    if menus.is_impossible(known, dish) { cost.outcome is :refused(_) }
  }

  // A sound dish gets a cost, whatever is wrong with the recipes that it doesn't use.
  claim every menu: Menu {
    if menu.is_sound(known) {
      every dish in menu.recipes {
        result.recipes[dish].outcome is :costed(_) or has_unknown_portion(known.recipes[dish])
      }
    }
  }

  // A batch's cost is never passed off as a portion's, or a portion's as a batch's.
  claim every dish, cost in result.recipes {
    if cost.outcome is :costed(found) { found.basis.suits(known.recipes[dish]) }
  }

  // A total is the sum of its breakdown.
  claim every cost in result.recipes {
    if cost.outcome is :costed(found) { found.total.value() == sum_of_costs(found.purchases) }
  }

  // The batches behind the costed dishes can each be valued at just what goes into them.
  claim every prices: Values {
    any menu: Menu, valuation: Valuation {
      menu.is_closed(known)
        and identical(valuation.packs, prices)
        and menu.balances(known, valuation)
        and every dish, cost in result.recipes {
          cost.outcome is :refused(_) or menu.recipes.has(dish)
        }
    }
  }

  // However that's done for the recipes that a dish uses, the dish costs its share of its batch.
  claim every dish, cost in result.recipes {
    every menu: Menu, valuation: Valuation {
      if cost.outcome is :costed(found)
          and menu.is_closed(known)
          and menu.recipes.has(dish)
          and menu.balances(known, valuation)
          and identical(valuation.packs, pack_prices(known)) {
        found.total.value() == share_of(known.recipes[dish]).times(valuation.batches.at(dish))
      }
    }
  }

  // Its breakdown is the same share of the one shopping list that's right at any prices.
  claim every dish, cost in result.recipes {
    if cost.outcome is :costed(found) {
      any batch: Batch {
        batch is :needs(packs)
          and batch.is_forced(known, dish)
          and found.is_of(known, packs, share_of(known.recipes[dish]))
      }
    }
  }

  var found = Problems(), recipes = List<RecipeCost>()
  direct = shopping.inputs_of_all(known, edit found)
  var unpriced = shopping.for_groups(known, direct, groups.in_order(direct), edit found)
  spec batches = unpriced
  spec noted = found.all
  for index, recipe in known.recipes {
    invariant recipes.size == index, problems.are_kept(noted, found.all)
    invariant are_outcomes(known, batches, recipes)  // The lemmas below start from this.
    invariant every later: Int {
      later < index or identical(unpriced.get(later), batches.get(later))
    }

    // Each shopping list is freed once it's priced, which saves a large kitchen some memory.
    batch = unpriced.swap_remove(index) else panic("every recipe is in a group")
    recipes.push(RecipeCost {
      name: recipe.name,
      outcome: outcome_of(known, recipe, batch, edit found),
    })
  }

  proof refuses_every_fault(known, batches, recipes, noted, found.all)
  proof costs_what_is_sound(known, batches, recipes)
  proof can_balance(known, batches, recipes)
  proof has_the_only_cost(known, batches, recipes)
  Costing { recipes, problems: found.all }
}

// Marking something as sold loose never changes what a dish costs.
pub proof fn loose_changes_no_cost(
  known: Kitchen,
  marked: Kitchen,
  dish: Size,
  before: Breakdown,
  after: Breakdown,
) {
  require known.is_same_but_for_loose(marked), dish < known.recipes.size
  require identical(of(known).recipes[dish].outcome, :costed(before))
  require identical(of(marked).recipes[dish].outcome, :costed(after))

  claim before.total.value() == after.total.value()

  can_value(known, of(known).recipes, pack_prices(known), dish)
  same_total(known, marked, dish, before.total.value(), after.total.value())
}

// Returns how much of a batch is one portion, or none if nothing says.
fn portion_share(method: Method) -> Positive? {
  claim (result is not none) == units.are_linked(method.units.given, portion, method.makes.unit)
  claim if result is some(share) {
    every sizes: Sizes {
      if sizes.fit(method.units.given) {
        share.value().times(sizes.of(method.makes)) == sizes.of_unit(portion)
      }
    }
  }

  prove every sizes: Sizes {
    rational.one().times(sizes.of_unit(portion)) == sizes.of_unit(portion)
  } by {
    rational.identities(sizes.of_unit(portion))
  }

  method.units.ratio(Amount { count: fraction.whole(1), unit: portion }, method.makes)
}

fn outcome_of(known: Kitchen, recipe: Recipe, batch: Batch, edit found: Problems) -> Outcome {
  claim result.is_of(known, recipe, batch), problems.are_kept(old found.all, found.all)
  claim if has_unknown_portion(recipe) { result.tells_of_portion(recipe, found.all) }

  :method(method) = recipe.body else {
    :blocked(mistakes) = batch else panic("a mistake blocks its recipe")
    return :refused(mistakes.keys().sorted())
  }

  share = portion_share(method)

  // This doesn't stop other recipes, which may well use this one by some other unit.
  var own_problems = List<Int>()
  if method.mentions_portions and share is none {
    own_problems.push(found.note(:no_conversion(recipe.name, portion, method.makes.unit), [
      recipe.place,
    ]))
  }

  match batch {
    :blocked(blockers) => :refused(blockers.union(Set.of(own_problems)).keys().sorted())
    :needs(_) if not own_problems.is_empty() => :refused(own_problems)
    :needs(packs) => :costed(match share {
      some(part) => breakdown(known, packs, part, :one_portion)
      none => breakdown(known, packs, fraction.whole(1), :batch(method.makes))
    })
  }
}

// Prices a share of the batch that needs these packs.
fn breakdown(known: Kitchen, packs: Quantities, share: Positive, basis: Basis) -> Breakdown {
  claim result.is_of(known, packs, share.value()), identical(result.basis, basis)

  var purchases = List<Purchase>(), total = fraction.whole(0)
  spec prices = pack_prices(known)
  spec var rest = SpecMap.of(packs)
  proof rational.identities(share.value().times(prices.of(packs)))
  for index, packs_in_batch in packs {
    invariant worth.are_same(rest, _rest), purchases.size + _rest.size() == packs.size
    invariant total.value() == sum_of_costs(purchases)
    invariant total.value().plus(share.value().times(prices.of_entries(rest)))
      == share.value().times(prices.of(packs))
    invariant every done, count in packs {
      rest.has(done) or any purchase in purchases {
        purchase.is_of(known, done, count.value().times(share.value()))
      }
    }

    purchase = purchase_of(known, index, packs_in_batch.times(share))
    proof worth.move_scaled(total.value(), rest, index, share.value(), prices)
    total = total.plus(purchase.cost)
    purchases.push(purchase)
    spec rest = rest.without(index)
  }

  proof worth.nothing(rest, prices)
  proof rational.identities(share.value())
  proof rational.identities(total.value())
  spec unsorted = purchases
  purchases.sort_with((a, b) => a.comes_before(b))
  proof same_sum(purchases, unsorted)
  Breakdown { basis, purchases, total }
}

// Returns what these packs cost, with part packs at their share of the price.
pub fn price_of(known: Kitchen, packs: Quantities) -> Fraction {
  claim result.value() == pack_prices(known).of(packs)

  var total = fraction.whole(0)
  spec prices = pack_prices(known)
  spec var rest = SpecMap.of(packs)
  proof rational.identities(prices.of(packs))
  for index, count in packs {
    invariant worth.are_same(rest, _rest)
    invariant total.value().plus(prices.of_entries(rest)) == prices.of(packs)

    proof worth.move(total.value(), rest, index, prices)
    total = total.plus(purchase_of(known, index, count).cost)
    spec rest = rest.without(index)
  }

  proof worth.none_left(rest)
  total
}

pub fn Purchase.comes_before(self, other: Purchase) -> Bool {
  if @cost == other.cost { @ingredient < other.ingredient } else { other.cost.is_less_than(@cost) }
}

pub fn purchase_of(known: Kitchen, index: Int, packs: Positive) -> Purchase {
  claim result.is_of(known, index, packs.value())
  claim result.cost.value() == packs.value().times(pack_prices(known).at(index))

  ingredient = known.ingredients[index]
  price = ingredient.price else panic("an ingredient with no price blocks its recipes")
  bought = Amount { count: packs.times(price.per.count), unit: price.per.unit }
  Purchase { ingredient: ingredient.name, bought, cost: packs.times(price.cost) }
}
