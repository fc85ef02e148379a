fn source(name: Str, text: Str) -> Source { Source { name, text } }

fn places_of_mistakes(sources: [Source]) -> Text {
  _ = split(sources) catch mistakes {
    return mistakes.all.map(mistake => mistake.place.label()).join(" ")
  }

  ""
}

test "a line belongs to the heading above it, however it's indented" {
  found = split([source("a", "recipe tea\n  serves 1\n\n1 g leaves\n  units\n")])
  expect found.map(section => (section.place.line, section.details.size)) == [(1, 2), (5, 0)]
}

test "a file may have a byte-order mark and CR LF" {
  expect split([source("a", "\u{feff}units\r\n1 kg = 1000 g\r\n")])
    == split([source("a", "units\n1 kg = 1000 g")])
}

test "every bad line is reported" {
  expect places_of_mistakes([source("a", "recipe tea\nsugar\n1 g tea\n2 lemons"), source("b", "?")])
    == "a:2 a:4 b:1"
}

test "a section doesn't go on into the next file" {
  expect places_of_mistakes([source("a", "recipe tea"), source("b", "1 g leaves")]) == "b:1"
}

test "a heading whose name begins with a digit needs its price or its size" {
  heading = each("ingredient 2 kg beef", "recipe 2 l stock")
  below = each("", "1 g salt", "yield 80%", "1 each = 2 g", "recipe tea\nserves 1")
  expect places_of_mistakes([source("a", "{heading}\n{below}")]) == "a:1"
  expect places_of_mistakes([source("a", "{heading}\na pinch of salt")]) == "a:1 a:2"
  expect places_of_mistakes([source("a", heading), source("b", "serves one")]) == "a:1 b:1"
}

test "a price or a size shows that a heading was meant, even if it can't be read" {
  expect places_of_mistakes([source("a", "ingredient 00 flour\nprice 2 per kg")]) == ""
  expect places_of_mistakes([source("a", "recipe 12 oz ribeye\n{each("serves 1", "makes 1 kg")}")])
    == ""
  expect places_of_mistakes([source("a", "ingredient 00 flour\nprice 2")]) == "a:2"
  found = split([source("a", "recipe 12 oz ribeye\n{each("Serves one", "makes 1")}")])
  expect unreadable_lines(found).map(mistake => mistake.place.line) == [2]
}

test "a line that can't be read stops the run, unless it's under a recipe" {
  expect places_of_mistakes([source("a", "recipe tea\nsugar")]) == ""
  expect places_of_mistakes([source("a", "{each("", "units", "ingredient tea")}\nsugar")]) == "a:2"
}
