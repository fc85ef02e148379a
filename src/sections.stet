// Splits files into sections, each of which is a heading and the lines below it.
import ./notation { Detail, Heading }

pub data Source { name: Text, text: Text }

pub data Place { file: Text, line: Int }

pub fn Place.label(self) -> Text { "{@file}:{@line}" }

pub data Section {
  place: Place,
  heading: Heading,
  details: List<(Place, Detail)> = [],
  // The first words of its lines that can't be read.
  unreadable_keywords: List<Text> = [],
}

// Something in a file that can't be read, or that contradicts something else.
pub data Mistake { place: Place, message: Text }

pub data Mistakes { all: List<Mistake> }

const byte_order_mark = "\u{feff}"

// Fails with every line that can't be read, and every heading that may be a recipe's line. None is
// skipped, since any of them could add to a cost.
pub fn split(sources: [Source]) -> List<Section> {
  var sections = List<Section>(), mistakes = List<Mistake>()
  for source in sources {
    first_section = sections.size
    for index, text in source.text.trim_prefix(byte_order_mark).lines() {
      place = Place { file: source.name, line: index + 1 }
      line = notation.parse_line(text) catch error {
        mistakes.push(Mistake { place, message: error.message })
        if sections.size > first_section {
          sections[sections.size - 1].unreadable_keywords.push(notation.keyword_of(text))
        }

        continue
      }

      match line {
        :blank => {}
        :heading(heading) => sections.push(Section { place, heading })
        :detail(detail) if sections.size > first_section =>
          sections[sections.size - 1].details.push((place, detail))
        :detail(_) => mistakes.push(Mistake {
          place,
          message: "expected a heading above this line: units, ingredient or recipe",
        })
      }
    }
  }

  all = sections.filter_map(section => section.doubt_of_heading()) + mistakes
  if not all.is_empty() { fail Mistakes { all } }
  sections
}

// "ingredient 2 kg beef" reads as a heading, but may be a line of the recipe above. A price or a
// size below it shows that a heading was meant, even if that line has a mistake of its own.
fn Section.doubt_of_heading(self) -> Mistake? {
  match @heading {
    :ingredient(name) if notation.starts_with_digit(name) and not @has_price_line() =>
      may_be_a_line(@place, "{name} has no price", "ingredient")
    :recipe(name) if notation.starts_with_digit(name) and not @has_size_line() =>
      may_be_a_line(@place, "{name} has no makes or serves line", "recipe")
    else => none
  }
}

fn Section.has_price_line(self) -> Bool {
  @details.any(line => line.1 is :price(_)) or @unreadable_keywords.has("price")
}

fn Section.has_size_line(self) -> Bool {
  @details.any(line => line.1 is :makes(_) | :serves(_))
    or @unreadable_keywords.any(keyword => keyword is "makes" | "serves")
}

fn may_be_a_line(place: Place, lack: Str, keyword: Str) -> Mistake {
  advice = "If this is a recipe's line, leave out \"{keyword}\", as in: 2 each egg"
  Mistake { place, message: "{lack}. {advice}" }
}
