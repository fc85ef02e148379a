// Tells a name from a unit. In a recipe, "2 eggs = 100 g" reads as a conversion, which adds nothing
// to the cost, but it may have been meant as two eggs.
import unicode
import ./notation { portion }
import ./sections { Section }

pub type Names {
  // Every ingredient and recipe, by its name's key.
  pub readonly keys: Set<Text> = Set(),
  // The words that are units, whatever has the same name.
  pub readonly units: Set<Text> = Set.of([portion]),
}

pub fn of(all_sections: [Section]) -> Names {
  var names = Names {}
  for section in all_sections {
    match section.heading {
      :ingredient(name) | :recipe(name) => names.keys.add(unicode.name_key(name))
      :units => for (_, detail) in section.details {
        if detail is :conversion(conversion) {
          names.units.extend([conversion.left.unit, conversion.right.unit])
        }
      }
    }
  }

  names
}

// Whether a unit under this recipe matches the name of an ingredient or of another recipe.
pub fn Names.match_unit(self, unit: Str, recipe: Str) -> Bool {
  if @units.has(unit) { return false }
  (word, own) = (unicode.name_key(unit), unicode.name_key(recipe))
  forms: List<Text> = [word, word + "s", word + "es", word.trim_suffix("s"), word.trim_suffix("es")]
  forms.any(form => form != own and @keys.has(form))
}
