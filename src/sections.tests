import ./helpers { source }

fn places_of_mistakes(sources: [Source]) -> Text {
  _ = split(sources) catch mistakes {
    return mistakes.all.map(mistake => mistake.place.label()).join(" ")
  }

  ""
}

test "a line belongs to the heading above it, however it's indented" {
  found = split([source("a", "  recipe tea\n    serves 1\n\n1 g leaves\n  units\n")])
  expect found.map(section => (section.place.line, section.details.size)) == [(1, 2), (5, 0)]
}

test "a file may have a byte-order mark and CR LF" {
  expect split([source("a", "\u{feff}units\r\n1 kg = 1000 g\r\n")])
    == split([source("a", "units\n1 kg = 1000 g")])
}

test "every bad line is reported" {
  expect places_of_mistakes([source("a", "recipe tea\nsugar\n1 g tea\n2 lemons"), source("b", "?")])
    == "a:2 a:4 b:1"
}

test "a section doesn't go on into the next file" {
  expect places_of_mistakes([source("a", "recipe tea"), source("b", "1 g leaves")]) == "b:1"
}

test "a heading whose name begins with a digit needs its price or its size" {
  heading = each("ingredient 2 kg beef", "recipe 2 l stock")
  below = each("", "1 g salt", "yield 80%", "1 each = 2 g", "recipe tea\nserves 1")
  expect places_of_mistakes([source("a", "{heading}\n{below}")]) == "a:1"
  expect places_of_mistakes([source("a", "{heading}\na pinch of salt")]) == "a:1 a:2"
  expect places_of_mistakes([source("a", heading), source("b", "serves one")]) == "a:1 b:1"
}

test "a price or a size shows that a heading was meant, even if it can't be read" {
  expect places_of_mistakes([source("a", "ingredient 00 flour\nprice 2 per kg")]) == ""
  expect places_of_mistakes([source("a", "recipe 12 oz ribeye\n{each("serves 1", "makes 1 kg")}")])
    == ""
  expect places_of_mistakes([source("a", "ingredient 00 flour\nprice 2")]) == "a:2"
  found = split([source("a", "recipe 12 oz ribeye\n{each("Serves one", "makes 1")}")])
  expect unreadable_lines(found).map(mistake => mistake.place.line) == [2]
}

test "a line that can't be read stops the run, unless it's under a recipe" {
  expect places_of_mistakes([source("a", "recipe tea\nsugar")]) == ""
  expect places_of_mistakes([source("a", "{each("", "units", "ingredient tea")}\nsugar")]) == "a:2"
}

table Blank      | text: Str {
  space          | " "
  tab            | "\t"
  no_break_space | "\u{a0}"
}

type Indent = List<Blank> where it.size <= 3

table Drawn  | text: Str {
  units      | "Units # for all"
  ingredient | "ingredient units"
  recipe     | "recipe tea"
  comment    | "# recipe tea"
  nothing    | ""
}

// Each heading has a conversion below it, which is indented in its own way.
data Row { indent: Indent, line: Drawn, below: Indent }

fn Row.is_heading(self) -> Bool { @line is :units | :ingredient | :recipe }

fn Row.text(self) -> Text {
  (indent, below) = (@indent.map(blank => blank.text), @below.map(blank => blank.text))
  "{indent.join("")}{@line.text}\n{below.join("")}{if @is_heading() { "1 cup = 9 g" } else { "" }}\n"
}

test "what's laid out as one thing's conversion never holds for everything" (
  files: List<List<Row>>,
  has_mark: Bool,
) {
  var sources = List<Source>(), nested = List<Text>()
  for name, rows in files {
    mark = if has_mark { byte_order_mark } else { "" }
    sources.push(source("{name}", mark + rows.map(row => row.text()).join("")))
    for at, row in rows {
      above = rows[..at].last_where(other => other.is_heading()) else continue
      if row.line is :units and above.line is not :units and above.indent.size < row.indent.size {
        nested.push("{name}:{2 * at + 1}")
      }
    }
  }

  expect places_of_mistakes(sources) == nested.join(" ")
}
