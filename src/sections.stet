// Splits files into sections, each of which is a heading and the lines below it.
import ./notation { Detail, Heading }

pub data Source { name: Text, text: Text }

const byte_order_mark = "\u{feff}"

pub fn Source.lines(self) -> List<Str> { @text.trim_prefix(byte_order_mark).lines() }

pub data Place { file: Text, line: Int }

pub fn Place.label(self) -> Text { "{@file}:{@line}" }

pub data Section {
  place: Place,
  heading: Heading,
  indent: Int,
  details: List<(Place, Detail)> = [],
  unreadable: List<UnreadableLine> = [],
}

pub data UnreadableLine { keyword: Text, mistake: Mistake }

pub fn Section.unreadable_lines(self) -> List<Mistake> { @unreadable.map(line => line.mistake) }

pub fn unreadable_lines(sections: [Section]) -> List<Mistake> {
  sections.flat_map(section => section.unreadable_lines())
}

// Something in a file that can't be read, or that contradicts something else.
pub data Mistake { place: Place, message: Text }

pub data Mistakes { all: List<Mistake> } where not all.is_empty()

// No line is skipped, since any of them could add to a cost. One that can't be read stays with its
// recipe. This fails if there's one anywhere else, or a heading that may be meant as part of the
// section above it, and then lists the recipes' too.
pub fn split(sources: [Source]) -> List<Section> {
  var sections = List<Section>(), mistakes = List<Mistake>(), is_stopped = false
  for source in sources {
    first_in_file = sections.size
    for index, text in source.lines() {
      place = Place { file: source.name, line: index + 1 }
      add_line(edit sections, first_in_file, place, text) catch mistake {
        mistakes.push(mistake)
        if not ends_in_recipe(sections[first_in_file..]) { is_stopped = true }
      }
    }
  }

  doubts = sections.filter_map(section => section.doubt_of_heading())
  if is_stopped or not doubts.is_empty() { fail Mistakes { all: doubts + mistakes } }
  sections
}

// Fails if the line has a mistake, which is then in the file's last section, or above its first.
fn add_line(edit sections: List<Section>, first_in_file: Int, take place: Place, text: Str) {
  line = notation.parse_line(text) catch error {
    mistake = Mistake { place, message: error.message }
    if edit sections[first_in_file..].last() is some(section) {
      section.unreadable.push(UnreadableLine { keyword: notation.keyword_of(text), mistake })
    }

    fail mistake
  }

  match line {
    :blank => {}
    :heading(heading) => {
      section = Section { place, heading, indent: notation.indent_of(text) }
      above: read Section? = sections[first_in_file..].last()
      nesting = if above is some(last) { section.nesting_under(last) } else { none }
      sections.push(section)
      if nesting is some(mistake) { fail mistake }
    }
    :detail(detail) => {
      edit section = sections[first_in_file..].last() else fail Mistake {
        place,
        message: "expected a heading above this line: units, ingredient or recipe",
      }

      section.details.push((place, detail))
    }
  }
}

fn ends_in_recipe(in_file: [Section]) -> Bool {
  in_file.last() is some(section) and section.heading is :recipe(_)
}

// Conversions under units hold for everything, even if they're laid out as one thing's own.
fn Section.nesting_under(self, above: Section) -> Mistake? {
  if @heading is not :units or @indent <= above.indent { return none }
  :ingredient(name) | :recipe(name) = above.heading else return none
  harm = "this units heading is indented under {name}, but would hold for everything"
  Mistake { place: @place, message: "{harm}. Leave it out, or don't indent it" }
}

// "ingredient 2 kg beef" reads as a heading, but may be a line of the recipe above. A price or a
// size below it shows that a heading was meant, even if that line has a mistake of its own.
fn Section.doubt_of_heading(self) -> Mistake? {
  match @heading {
    :ingredient(name) if notation.starts_with_digit(name) and not @has_price_line() =>
      may_be_a_line(@place, "{name} has no price", "ingredient")
    :recipe(name) if notation.starts_with_digit(name) and not @has_size_line() =>
      may_be_a_line(@place, "{name} has no makes or serves line", "recipe")
    else => none
  }
}

fn Section.has_price_line(self) -> Bool {
  @details.any(line => line.1 is :price(_)) or @unreadable.any(line => line.keyword == "price")
}

fn Section.has_size_line(self) -> Bool {
  @details.any(line => line.1 is :makes(_) | :serves(_))
    or @unreadable.any(line => line.keyword is "makes" | "serves")
}

fn may_be_a_line(place: Place, lack: Str, keyword: Str) -> Mistake {
  advice = "If this is a recipe's line, leave out \"{keyword}\", as in: 2 each egg"
  Mistake { place, message: "{lack}. {advice}" }
}
