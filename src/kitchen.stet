// All that the files say, checked for contradictions. Something may still be missing from it, and a
// recipe may have mistakes in place of its method.
import unicode
import ./fraction
import ./names { Names }
import ./notation { Detail, Price, Yield, portion }
import ./rational
import ./sections { Mistake, Mistakes, Place, Section, Source }
import ./units { Amount, Conversion, Units }

pub data Ingredient {
  name: Text,
  place: Place,
  price: Price?,
  trim_yield: Yield,
  is_sold_loose: Bool,
  units: Units,
}

// A line of a recipe. Its name is as it was written, and may not be defined anywhere.
pub data Use { place: Place, amount: Amount, name: Text }

pub data Method { makes: Amount, lines: List<Use>, units: Units, mentions_portions: Bool }

// Nothing else is kept of a recipe with a mistake, so that no part of it can be costed.
pub type Body = method(Method) | mistaken(Mistakes)

pub data Recipe { name: Text, place: Place, body: Body }

pub fn Recipe.lines(self) -> [Use] {
  if @body is :method(method) { method.lines } else { [] }
}

pub fn Recipe.mistakes(self) -> [Mistake] {
  if @body is :mistaken(mistakes) { mistakes.all } else { [] }
}

// An index in a Kitchen's ingredients or its recipes.
pub type Item = ingredient(Size) | recipe(Size)

pub type Kitchen {
  pub readonly ingredients: List<Ingredient> = [],
  pub readonly recipes: List<Recipe> = [],
  items_by_name: Map<Text, Item> = Map(),
}

pub fn Kitchen.find(self, name: Str) -> Item? { @items_by_name.get(unicode.name_key(name)) }

spec fn Kitchen.is_named(self, item: Item, key: Text) -> Bool {
  match item {
    :ingredient(at) => @ingredients.get(at) is some(found) and unicode.name_key(found.name) == key
    :recipe(at) => @recipes.get(at) is some(found) and unicode.name_key(found.name) == key
  }
}

// Whether each thing is found by its own name, and no name leads to anything else.
spec fn Kitchen.finds_by_name(self) -> Bool {
  (every index, ingredient in @ingredients {
    @find(ingredient.name) is some(:ingredient(at)) and at == index
  })
    and (every index, recipe in @recipes {
      @find(recipe.name) is some(:recipe(at)) and at == index
    })
    and every name: Text {
      if @find(name) is some(item) { @is_named(item, unicode.name_key(name)) }
    }
}

// Whether the two differ in nothing but which ingredients are sold loose.
pub spec fn Kitchen.is_same_but_for_loose(self, other: Kitchen) -> Bool {
  identical(@recipes, other.recipes)
    and identical(@items_by_name, other.items_by_name)
    and @ingredients.size == other.ingredients.size
    and every at, ingredient in other.ingredients {
      identical(ingredient, Ingredient {
        ..@ingredients[at],
        is_sold_loose: ingredient.is_sold_loose,
      })
    }
}

// The order of the files, and of the sections in them, makes no difference to any cost.
pub fn read(sources: [Source]) -> Kitchen {
  claim if succeeds { result.finds_by_name() }

  all_sections = sections.split(sources)
  general = general_units(all_sections) catch mistake {
    fail Mistakes { all: [mistake] + sections.unreadable_lines(all_sections) }
  }

  all_names = names.of(all_sections)
  var kitchen = Kitchen {}, mistakes = List<Mistake>(), is_stopped = false
  for section in all_sections {
    kitchen.add(section, general, all_names) catch mistake {
      mistakes.push(mistake)
      mistakes.append(section.unreadable_lines())
      is_stopped = true
      continue
    }

    // These don't stop the run, but are listed if something else does.
    if section.heading is :recipe(_) {
      mistakes.extend(kitchen.recipes[kitchen.recipes.size - 1].mistakes())
    }
  }

  if is_stopped { fail Mistakes { all: mistakes } }
  kitchen
}

fn Kitchen.add(edit self, section: Section, general: Units, all_names: Names) {
  claim if (old self).finds_by_name() { @finds_by_name() }

  // Nothing under a recipe's heading stops the run.
  claim if section.heading is :recipe(name) and (old self).find(name) is none { succeeds }

  // A recipe has a method only if its section is well formed, and lists each line that can't be
  // read.
  claim if succeeds and section.heading is :recipe(name) {
    @recipes.last() is some(recipe)
      and (recipe.body is :mistaken(_) or is_well_formed(section, name, all_names))
      and every line in section.unreadable { recipe.mistakes().has(line.mistake) }
  }

  // No recipe that can be costed has a conversion that's just ignored.
  claim if succeeds and section.heading is :recipe(_) {
    @recipes.last() is some(recipe)
      and if recipe.body is :method(method) { method.is_measured_by_all(section.details) }
  }

  match section.heading {
    :units => {}
    :ingredient(name) => {
      @check_name_is_free(name, section.place)
      @ingredients.push(read_ingredient(name, section, general))
      @items_by_name[unicode.name_key(name)] = :ingredient(@ingredients.size - 1)
    }
    :recipe(name) => {
      @check_name_is_free(name, section.place)
      body: Body = (:method(read_method(name, section, general, all_names))) catch mistakes {
        :mistaken(mistakes)
      }

      @recipes.push(Recipe { name, place: section.place, body })
      @items_by_name[unicode.name_key(name)] = :recipe(@recipes.size - 1)
    }
  }
}

fn Kitchen.check_name_is_free(self, name: Str, place: Place) {
  item = @find(name) else return
  earlier = match item {
    :ingredient(index) => @ingredients[index].place
    :recipe(index) => @recipes[index].place
  }

  fail Mistake { place, message: "{name} is already defined at {earlier.label()}" }
}

// The conversions under every units heading.
spec fn general_in(all_sections: [Section]) -> [Conversion] {
  last = all_sections.last() else return []
  before = general_in(all_sections[..all_sections.size - 1])
  if last.heading is :units { before + conversions_in(last.details) } else { before }
}

fn general_units(all_sections: [Section]) -> Units {
  // One ingredient's density is never taken to hold for the others.
  claim if succeeds { identical(result.given, general_in(all_sections)) }

  var conversions = List<(Place, Conversion)>()
  for index, section in all_sections {
    invariant identical(conversions.map(line => line.1), general_in(all_sections[..index]))

    if section.heading is not :units { continue }
    for at, (place, detail) in section.details {
      invariant identical(
        conversions.map(line => line.1),
        general_in(all_sections[..index]) + conversions_in(section.details[..at]),
      )

      :conversion(conversion) = detail else fail misplaced(place, "units")
      conversions.push((place, conversion))
    }
  }

  extend_units(Units(), conversions)
}

// The conversions among these lines, and the amounts and names that they take.
spec fn conversions_in(details: [(Place, Detail)]) -> [Conversion] {
  (_, last) = details.last() else return []
  before = conversions_in(details[..details.size - 1])
  if last is :conversion(conversion) { before + [conversion] } else { before }
}

spec fn uses_in(details: [(Place, Detail)]) -> [Use] {
  (place, last) = details.last() else return []
  before = uses_in(details[..details.size - 1])
  if last is :takes(amount, name) { before + [Use { place, amount, name }] } else { before }
}

// Whether this is the price on the section's price line, or none if it has no such line.
spec fn is_price_in(details: [(Place, Detail)], price: Price?) -> Bool {
  (every line in details {
    if line.1 is :price(given) { price is some(kept) and identical(kept, given) }
  }) and (price is none or any line in details { line.1 is :price(_) })
}

fn read_ingredient(name: Str, section: Section, general: Units) -> Ingredient {
  claim if succeeds { result.name == name }

  // No price or conversion is made up, and none is dropped. Nor is a yield.
  claim if succeeds { is_price_in(section.details, result.price) }
  claim if succeeds {
    identical(result.units.given, general.given + conversions_in(section.details))
  }

  claim if succeeds {
    every line in section.details {
      if line.1 is :trim_yield(given) { identical(result.trim_yield, given) }
    }
  }

  claim if succeeds {
    result.trim_yield.value() == rational.one()
      or any line in section.details { line.1 is :trim_yield(_) }
  }

  claim if succeeds {
    result.is_sold_loose == any line in section.details { line.1 is :sold_loose }
  }

  var price: Price? = none, trim_yield: Yield? = none, conversions = List<(Place, Conversion)>()
  var sold_loose_at: Place? = none
  for at, (place, detail) in section.details {
    invariant every line in section.details[..at] {
      if line.1 is :trim_yield(given) { trim_yield is some(kept) and identical(kept, given) }
    }

    match detail {
      :price(given) => set_once(edit price, given, place, "price")
      :trim_yield(given) => set_once(edit trim_yield, given, place, "yield")
      :sold_loose => set_once(edit sold_loose_at, place, place, "sold loose")
      :conversion(conversion) => conversions.push((place, conversion))
      :makes(_) | :serves(_) | :takes(_, _) => fail misplaced(place, "an ingredient")
    }
  }

  Ingredient {
    name,
    place: section.place,
    price,
    trim_yield: trim_yield else fraction.whole(1),
    is_sold_loose: sold_loose_at is not none,
    units: extend_units(general, conversions),
  }
}

// Whether a line may stand under this recipe, below these others.
spec fn is_allowed(
  detail: Detail,
  above: [(Place, Detail)],
  recipe: Str,
  all_names: Names,
) -> Bool {
  match detail {
    :makes(_) => every line in above { line.1 is not :makes(_) }
    :serves(_) => every line in above { line.1 is not :serves(_) }
    :takes(_, _) => true
    :conversion(conversion) => not all_names.match_unit(conversion.left.unit, recipe)
      and not all_names.match_unit(conversion.right.unit, recipe)
    :price(_) | :trim_yield(_) | :sold_loose => false
  }
}

spec fn is_well_formed(section: Section, recipe: Str, all_names: Names) -> Bool {
  section.unreadable.is_empty()
    and (any line in section.details { line.1 is :makes(_) | :serves(_) })
    and every at, line in section.details {
      is_allowed(line.1, section.details[..at], recipe, all_names)
    }
}

// Whether a chain leads from each of these conversions to what the recipe makes, or to a portion.
spec fn Method.is_measured_by_all(self, details: [(Place, Detail)]) -> Bool {
  every own in conversions_in(details) {
    units.are_linked(@units.given, own.left.unit, @makes.unit)
      or units.are_linked(@units.given, own.left.unit, portion)
  }
}

// Fails with all of the recipe's mistakes, in the order of their lines.
fn read_method(name: Str, section: Section, general: Units, all_names: Names) -> Method {
  claim if succeeds { is_well_formed(section, name, all_names) }
  claim if succeeds { result.is_measured_by_all(section.details) }
  claim if fails Mistakes(found) {
    every line in section.unreadable { found.all.has(line.mistake) }
  }

  // No line is dropped.
  claim if succeeds { identical(result.lines, uses_in(section.details)) }
  claim if succeeds {
    every line in section.details {
      if line.1 is :makes(amount) { identical(result.makes, amount) }
    }
  }

  // No size is made up. Without a makes line, a batch is the portions that it serves.
  claim if succeeds {
    any line in section.details {
      line.1 is :makes(_) or (line.1 is :serves(_) and result.makes.unit == portion)
    }
  }

  // Its conversions are the general ones, its own, and that a batch is the portions that it serves.
  claim if succeeds {
    every line in section.details {
      if line.1 is :serves(count) {
        result.units.given.last() is some(last)
          and identical(
            result.units.given,
            general.given + conversions_in(section.details) + [last],
          )
          and identical(last.left, result.makes)
          and identical(last.right.count, count)
          and last.right.unit == portion
      }
    }
  }

  claim if succeeds {
    identical(result.units.given, general.given + conversions_in(section.details))
      or any line in section.details { line.1 is :serves(_) }
  }

  // It mentions portions if it makes them, or a conversion of its own bears on their size, by
  // however long a chain.
  claim if succeeds {
    result.mentions_portions
      == (result.makes.unit == portion or any own in result.units.given[general.given.size..] {
        units.are_linked(result.units.given, own.left.unit, portion)
      })
  }

  sorted = sort_lines(name, section, all_names)
  conversions = sorted.conversions_with_serves()

  // A recipe with no size is refused anyway, so it's not worth trying its conversions all at once.
  (known, contradictions) = if sorted.has_size() {
    accept_conversions(general, conversions)
  } else {
    accept_one_by_one(general, conversions)
  }

  // These are all listed together.
  mistakes = sorted.mistakes + missing_size(name, section, sorted) + contradictions
  if not mistakes.is_empty() { fail in_order(mistakes) }

  // Any of those hides this one, since a line that was refused may have been the missing link.
  batch = sorted.batch() else panic("a recipe with no size has a mistake")
  check_all_measure(known, batch, conversions)

  mentions_portions = batch.unit == portion or leads_to_portions(known, conversions)
  Method { makes: batch, lines: sorted.uses, units: known, mentions_portions }
}

// A recipe's lines, by kind. One that's refused is only among the mistakes.
type SortedLines {
  makes: Amount? = none,
  serves: (Place, Amount)? = none,
  uses: List<Use> = [],
  conversions: List<(Place, Conversion)> = [],
  mistakes: List<Mistake>,
}

// Whether each of these lines is allowed, and is kept as it was written.
spec fn SortedLines.stand_for(
  self,
  details: [(Place, Detail)],
  recipe: Str,
  all_names: Names,
) -> Bool {
  identical(@uses, uses_in(details))
    and identical(@conversions.map(line => line.1), conversions_in(details))
    and (every at, line in details { is_allowed(line.1, details[..at], recipe, all_names) })
    and (every line in details {
      if line.1 is :makes(amount) { @makes is some(kept) and identical(kept, amount) }
    })
    and every line in details {
      if line.1 is :serves(count) {
        @serves is some((_, portions))
          and identical(portions.count, count)
          and portions.unit == portion
      }
    }
}

// Whether it has just the kinds of size that these lines give.
spec fn SortedLines.have_sizes_of(self, details: [(Place, Detail)]) -> Bool {
  (@makes is not none) == (any line in details { line.1 is :makes(_) })
    and (@serves is not none) == any line in details { line.1 is :serves(_) }
}

fn sort_lines(name: Str, section: Section, all_names: Names) -> SortedLines {
  claim every line in section.unreadable { result.mistakes.has(line.mistake) }
  claim result.have_sizes_of(section.details)
  claim if result.mistakes.is_empty() { result.stand_for(section.details, name, all_names) }

  var sorted = SortedLines { mistakes: section.unreadable_lines() }
  for at, (place, detail) in section.details {
    invariant sorted.have_sizes_of(section.details[..at])
    invariant if sorted.mistakes.is_empty() {
      sorted.stand_for(section.details[..at], name, all_names)
    }

    sorted.add(place, detail, name, all_names) catch mistake { sorted.mistakes.push(mistake) }
  }

  sorted
}

fn SortedLines.add(edit self, place: Place, detail: Detail, recipe: Str, all_names: Names) {
  match detail {
    :makes(amount) => set_once(edit @makes, amount, place, "makes")
    :serves(count) =>
      set_once(edit @serves, (place, Amount { count, unit: portion }), place, "serves")
    :takes(amount, name) => @uses.push(Use { place, amount, name })
    :conversion(conversion) => {
      check_is_unit(conversion.left.unit, place, recipe, all_names)
      check_is_unit(conversion.right.unit, place, recipe, all_names)
      @conversions.push((place, conversion))
    }
    :price(_) | :trim_yield(_) | :sold_loose => fail misplaced(place, "a recipe")
  }
}

fn SortedLines.has_size(self) -> Bool { @makes is not none or @serves is not none }

fn SortedLines.batch(self) -> Amount? { @makes else @serves.map(((_, portions)) => portions) }

// A serves line converts the batch to portions. It comes last, so that it's judged by all the
// others.
fn SortedLines.conversions_with_serves(self) -> List<(Place, Conversion)> {
  (place, portions) = @serves else return @conversions
  @conversions + [(place, Conversion { left: @makes else portions, right: portions })]
}

// A line that can't be read hides this mistake, since it may have been the size.
fn missing_size(name: Str, section: Section, sorted: SortedLines) -> List<Mistake> {
  if sorted.has_size() or not section.unreadable.is_empty() { return [] }
  [Mistake { place: section.place, message: "{name} needs a makes line or a serves line" }]
}

fn check_is_unit(unit: Str, place: Place, recipe: Str, all_names: Names) {
  if all_names.match_unit(unit, recipe) {
    fail Mistake {
      place,
      message: "\"{unit}\" is a name, not a unit, so write it as in: 2 each egg",
    }
  }
}

fn in_order(mistakes: [Mistake]) -> Mistakes {
  Mistakes { all: mistakes.sorted_by(mistake => mistake.place.line) }
}

// Returns the units with each conversion that agrees with the accepted ones before it, and a
// mistake for each that doesn't.
fn accept_conversions(
  general: Units,
  conversions: [(Place, Conversion)],
) -> (Units, List<Mistake>) {
  claim if result.1.is_empty() {
    identical(result.0.given, general.given + conversions.map(line => line.1))
  }

  // Each extension adds a layer to search, so they're only taken one by one if some disagree.
  (extend_units(general, conversions), []) catch _ { accept_one_by_one(general, conversions) }
}

fn accept_one_by_one(general: Units, conversions: [(Place, Conversion)]) -> (Units, List<Mistake>) {
  var known = general, refused = List<Mistake>()
  for line in conversions {
    known = extend_units(known, [line]) catch mistake {
      refused.push(mistake)
      continue
    }
  }

  (known, refused)
}

// A recipe's conversions never apply to its lines, so one that can't measure it would be ignored.
fn check_all_measure(known: Units, batch: Amount, conversions: [(Place, Conversion)]) {
  claim succeeds == every line in conversions {
    units.are_linked(known.given, line.1.left.unit, batch.unit)
      or units.are_linked(known.given, line.1.left.unit, portion)
  }

  message = "this conversion doesn't apply to the recipe's lines, and can't measure what it makes"
  var mistakes = List<Mistake>()
  for (place, own) in conversions {
    if not known.links(own.left.unit, batch.unit) and not known.links(own.left.unit, portion) {
      mistakes.push(Mistake { place, message })
    }
  }

  if not mistakes.is_empty() { fail in_order(mistakes) }
}

// A conversion links its two sides, so it's enough to try one of them.
fn leads_to_portions(known: Units, conversions: [(Place, Conversion)]) -> Bool {
  claim result == any own in conversions.map(line => line.1) {
    units.are_linked(known.given, own.left.unit, portion)
  }

  conversions.any(((_, own)) => known.links(own.left.unit, portion))
}

fn set_once<T>(edit slot: T?, take value: T, place: Place, keyword: Str) {
  if slot is not none {
    fail Mistake { place, message: "this is a second {keyword} line" }
  }

  slot = value
}

fn misplaced(place: Place, heading: Str) -> Mistake {
  Mistake { place, message: "this line doesn't belong under {heading}" }
}

fn extend_units(known: Units, conversions: [(Place, Conversion)]) -> Units {
  claim if succeeds {
    identical(result.given, known.given + conversions.map(line => line.1))
  }

  known.extended(conversions.map(((_, conversion)) => conversion)) catch contradiction {
    (place, conversion) = conversions[contradiction.index]
    implied = "{conversion.left.exact_text()} = {contradiction.implied.exact_text()}"
    fail Mistake { place, message: "this contradicts other lines, by which {implied}" }
  }
}
