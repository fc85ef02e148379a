import ./helpers { source }

const file = """
  units
    1 cup = 250 ml
  ingredient Egg
  ingredient tomatoes
  ingredient peach
  ingredient egg yolk
  ingredient cups
  ingredient mls
  ingredient portion
  ingredient bun
  recipe buns
  recipe loaf
  """

fn matches(unit: Str, recipe: Str) -> Bool {
  of(sections.split([source("f", file)])).match_unit(unit, recipe)
}

test matches {
  // They're equal but for case, or one is the other plus s or es.
  "egg", "cake"     => true
  "EGGS", "cake"    => true
  "tomato", "cake"  => true
  "tomatoe", "cake" => true
  "peaches", "cake" => true
  "loaf", "cake"    => true
  "eggses", "cake"  => false
  "loaves", "cake"  => false
  "yolks", "cake"   => false
  // A recipe's own name is a fair unit, unless it's like another too.
  "loaf", "Loaf"    => false
  "buns", "buns"    => true
  // These are units, and a unit's case matters.
  "portion", "cake" => false
  "cup", "cake"     => false
  "ml", "cake"      => false
  "Cup", "cake"     => true
  "cups", "cake"    => true
}
