// Prices one portion of each recipe.
import ./fraction { Fraction, Positive }
import ./kitchen { Kitchen, Recipe }
import ./notation { portion }
import ./problems { Problem, Problems }
import ./shopping { Batch }
import ./solver { Quantities }
import ./units { Amount }

// What's bought of one ingredient, before trimming, in the unit that it's priced in.
pub data Purchase { ingredient: Text, bought: Amount, cost: Fraction }

// What a cost is for. A recipe without portions, such as a stock, is costed by the batch.
pub type Basis = one_portion | batch(Amount)

// The dearest purchase comes first.
pub data Breakdown { basis: Basis, purchases: List<Purchase>, total: Fraction }

// A refusal has indexes in the Costing's problems, in order.
pub type Outcome = costed(Breakdown) | refused(problems: List<Int>)

pub data RecipeCost { name: Text, outcome: Outcome }

pub data Costing { recipes: List<RecipeCost>, problems: List<Problem> }

pub fn of(known: Kitchen) -> Costing {
  var found = Problems(), recipes = List<RecipeCost>()
  for index, batch in take shopping.for_each_recipe(known, edit found) {
    recipe = known.recipes[index]
    recipes.push(RecipeCost {
      name: recipe.name,
      outcome: outcome_of(known, recipe, batch, edit found),
    })
  }

  Costing { recipes, problems: found.all }
}

fn outcome_of(known: Kitchen, recipe: Recipe, batch: Batch, edit found: Problems) -> Outcome {
  portion_share =
    recipe.units.ratio(Amount { count: fraction.whole(1), unit: portion }, recipe.makes)

  // This doesn't stop other recipes, which may well use this one by some other unit.
  var own_problems = List<Int>()
  if recipe.mentions_portions and portion_share is none {
    own_problems.push(found.note(:no_conversion(recipe.name, portion, recipe.makes.unit), [
      recipe.place,
    ]))
  }

  match batch {
    :blocked(blockers) => :refused(blockers.union(Set.of(own_problems)).keys().sorted())
    :needs(_) if not own_problems.is_empty() => :refused(own_problems)
    :needs(packs) => :costed(match portion_share {
      some(share) => breakdown(known, packs, share, :one_portion)
      none => breakdown(known, packs, fraction.whole(1), :batch(recipe.makes))
    })
  }
}

// Prices a share of the batch that needs these packs.
fn breakdown(known: Kitchen, packs: Quantities, share: Positive, basis: Basis) -> Breakdown {
  var purchases = List<Purchase>(), total = fraction.whole(0)
  for index, packs_in_batch in packs {
    ingredient = known.ingredients[index]
    price = ingredient.price else panic("an ingredient with no price blocks its recipes")
    count = packs_in_batch.times(share)
    cost = count.times(price.cost)
    total = total.plus(cost)
    bought = Amount { count: count.times(price.per.count), unit: price.per.unit }
    purchases.push(Purchase { ingredient: ingredient.name, bought, cost })
  }

  purchases.sort_with((a, b) => {
    if a.cost == b.cost { a.ingredient < b.ingredient } else { b.cost.is_less_than(a.cost) }
  })

  Breakdown { basis, purchases, total }
}
