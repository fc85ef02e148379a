// Splits files into sections, each of which is a heading and the lines below it.
import ./notation { Detail, Heading }

pub data Source { name: Text, text: Text }

const byte_order_mark = "\u{feff}"

pub fn Source.lines(self) -> List<Str> { @text.trim_prefix(byte_order_mark).lines() }

pub data Place { file: Text, line: Int }

pub fn Place.label(self) -> Text { "{@file}:{@line}" }

pub data Section {
  place: Place,
  heading: Heading,
  indent: Int,
  details: List<(Place, Detail)> = [],
  unreadable: List<UnreadableLine> = [],
}

pub data UnreadableLine { keyword: Text, mistake: Mistake }

pub fn Section.unreadable_lines(self) -> List<Mistake> { @unreadable.map(line => line.mistake) }

pub fn unreadable_lines(sections: [Section]) -> List<Mistake> {
  sections.flat_map(section => section.unreadable_lines())
}

// Something in a file that can't be read, or that contradicts something else.
pub data Mistake { place: Place, message: Text }

pub data Mistakes { all: List<Mistake> } where not all.is_empty()

// No line is skipped, since any of them could add to a cost. One that can't be read stays with its
// recipe. This fails if there's one anywhere else, or a heading that may be meant as part of the
// section above it, and then lists the recipes' too.
pub fn split(sources: [Source]) -> List<Section> {
  var sections = List<Section>(), mistakes = List<Mistake>(), are_all_in_recipes = true
  for source in sources {
    first_section = sections.size
    for index, text in source.lines() {
      place = Place { file: source.name, line: index + 1 }
      line = notation.parse_line(text) catch error {
        mistake = Mistake { place, message: error.message }
        mistakes.push(mistake)
        if sections.size > first_section {
          edit section = sections[sections.size - 1]
          section.unreadable.push(UnreadableLine { keyword: notation.keyword_of(text), mistake })
          if section.heading is :recipe(_) { continue }
        }

        are_all_in_recipes = false
        continue
      }

      match line {
        :blank => {}
        :heading(heading) => {
          section = Section { place, heading, indent: notation.indent_of(text) }
          if sections[first_section..].last() is some(above)
              and section.nesting_under(above) is some(mistake) {
            mistakes.push(mistake)
            are_all_in_recipes = false
          }

          sections.push(section)
        }
        :detail(detail) if sections.size > first_section =>
          sections[sections.size - 1].details.push((place, detail))
        :detail(_) => {
          message = "expected a heading above this line: units, ingredient or recipe"
          mistakes.push(Mistake { place, message })
          are_all_in_recipes = false
        }
      }
    }
  }

  doubts = sections.filter_map(section => section.doubt_of_heading())
  if not doubts.is_empty() or not are_all_in_recipes { fail Mistakes { all: doubts + mistakes } }
  sections
}

// Conversions under units hold for everything, even if they're laid out as one thing's own.
fn Section.nesting_under(self, above: Section) -> Mistake? {
  if @heading is not :units or @indent <= above.indent { return none }
  :ingredient(name) | :recipe(name) = above.heading else return none
  harm = "this units heading is indented under {name}, but would hold for everything"
  Mistake { place: @place, message: "{harm}. Leave it out, or don't indent it" }
}

// "ingredient 2 kg beef" reads as a heading, but may be a line of the recipe above. A price or a
// size below it shows that a heading was meant, even if that line has a mistake of its own.
fn Section.doubt_of_heading(self) -> Mistake? {
  match @heading {
    :ingredient(name) if notation.starts_with_digit(name) and not @has_price_line() =>
      may_be_a_line(@place, "{name} has no price", "ingredient")
    :recipe(name) if notation.starts_with_digit(name) and not @has_size_line() =>
      may_be_a_line(@place, "{name} has no makes or serves line", "recipe")
    else => none
  }
}

fn Section.has_price_line(self) -> Bool {
  @details.any(line => line.1 is :price(_)) or @unreadable.any(line => line.keyword == "price")
}

fn Section.has_size_line(self) -> Bool {
  @details.any(line => line.1 is :makes(_) | :serves(_))
    or @unreadable.any(line => line.keyword is "makes" | "serves")
}

fn may_be_a_line(place: Place, lack: Str, keyword: Str) -> Mistake {
  advice = "If this is a recipe's line, leave out \"{keyword}\", as in: 2 each egg"
  Mistake { place, message: "{lack}. {advice}" }
}
