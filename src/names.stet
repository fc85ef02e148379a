// Tells a name from a unit. In a recipe, "2 eggs = 100 g" reads as a conversion, which adds nothing
// to the cost, but it may have been meant as two eggs.
import unicode
import ./notation { Detail, portion }
import ./sections { Place, Section }

pub type Names {
  // Every ingredient and recipe, by its name's key.
  pub readonly keys: Set<Text> = Set(),
  // The words that are units, whatever has the same name.
  pub readonly units: Set<Text> = Set.of([portion]),
}

spec fn defines(section: Section, key: Text) -> Bool {
  match section.heading {
    :ingredient(name) | :recipe(name) => unicode.name_key(name) == key
    :units => false
  }
}

spec fn converts(details: [(Place, Detail)], unit: Text) -> Bool {
  any line in details {
    line.1 is :conversion(conversion)
      and (conversion.left.unit == unit or conversion.right.unit == unit)
  }
}

pub fn of(all_sections: [Section]) -> Names {
  claim every key: Text {
    result.keys.has(key) == any section in all_sections { defines(section, key) }
  }

  claim every unit: Text {
    result.units.has(unit)
      == (unit == portion or any section in all_sections {
        section.heading is :units and converts(section.details, unit)
      })
  }

  var names = Names {}
  for section in all_sections {
    match section.heading {
      :ingredient(name) | :recipe(name) => names.keys.add(unicode.name_key(name))
      :units => for (_, detail) in section.details {
        if detail is :conversion(conversion) {
          names.units.extend([conversion.left.unit, conversion.right.unit])
        }
      }
    }
  }

  names
}

spec fn is_or_is_plural_of(word: Text, other: Text) -> Bool {
  word == other or word == other + "s" or word == other + "es"
}

// Whether a unit under this recipe matches the name of an ingredient or of another recipe.
pub fn Names.match_unit(self, unit: Str, recipe: Str) -> Bool {
  claim result
    == (not @units.has(unit) and any key in @keys {
      key != unicode.name_key(recipe)
        and (is_or_is_plural_of(key, unicode.name_key(unit))
          or is_or_is_plural_of(unicode.name_key(unit), key))
    })

  if @units.has(unit) { return false }
  (word, own) = (unicode.name_key(unit), unicode.name_key(recipe))
  forms: List<Text> = [word, word + "s", word + "es", word.trim_suffix("s"), word.trim_suffix("es")]
  forms.any(form => form != own and @keys.has(form))
}
