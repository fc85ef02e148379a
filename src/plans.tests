import ./helpers { plan_of }

test "a plan keeps each line of either kind, with its place" {
  plan = plan_of("\u{feff}# Saturday\r\n30 portion soup\r\n\r\nhave 0 l stock\r\n10 portion SOUP")
  expect plan.wanted.map(line => "{line.place.label()} {line.name}")
    == ["plan:2 soup", "plan:5 SOUP"]
  expect plan.on_shelves.map(line => "{line.place.label()} {line.name}") == ["plan:4 stock"]
}

test "every line of neither kind is listed" {
  _ = plan_of("recipe soup\n1 l stock\nhave onions") catch mistakes {
    expect mistakes.all.map(mistake => mistake.place.line) == [1, 3]
    return
  }

  panic("the plan was accepted")
}
