// Splits files into sections, each of which is a heading and the lines below it.
import ./notation { Detail, Heading }

pub data Source { name: Text, text: Text }

pub data Place { file: Text, line: Int }

pub fn Place.label(self) -> Text { "{@file}:{@line}" }

pub data Section { place: Place, heading: Heading, details: List<(Place, Detail)> = [] }

// Something in a file that can't be read, or that contradicts something else.
pub data Mistake { place: Place, message: Text }

pub data Mistakes { all: List<Mistake> }

const byte_order_mark = "\u{feff}"

// Fails with every line that can't be read. None is skipped, since any of them could add to a cost.
pub fn split(sources: [Source]) -> List<Section> {
  var sections = List<Section>(), mistakes = List<Mistake>()
  for source in sources {
    first_section = sections.size
    for index, text in source.text.trim_prefix(byte_order_mark).lines() {
      place = Place { file: source.name, line: index + 1 }
      line = notation.parse_line(text) catch error {
        mistakes.push(Mistake { place, message: error.message })
        continue
      }

      match line {
        :blank => {}
        :heading(heading) => sections.push(Section { place, heading })
        :detail(detail) if sections.size > first_section =>
          sections[sections.size - 1].details.push((place, detail))
        :detail(_) => mistakes.push(Mistake {
          place,
          message: "expected a heading above this line: units, ingredient or recipe",
        })
      }
    }
  }

  if not mistakes.is_empty() { fail Mistakes { all: mistakes } }
  sections
}
