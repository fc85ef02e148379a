import ./helpers { kitchen_of, plan_of, ratio }

const files = """
  ingredient bones
    price 9 per 5 kg
  ingredient saffron
  recipe draft
  recipe paella
    serves 4
    1 g saffron
    1 l glaze
  recipe glaze
    makes 1 l
    1 l glaze
  recipe stock
    makes 10 l
    1 portion = 250 g
    5 kg bones
  """

fn service_for(plan: Str) -> Service {
  known = kitchen_of(files)
  of(known, plan_of(plan))
}

// Returns the rows that are left out, and the places of each problem.
fn trouble(plan: Str) -> Text {
  :partial(rows, all) = service_for(plan).coverage else return "none"
  places = all.map(problem => problem.places.map(place => place.label()).join(" "))
  "{rows.map(row => "{row.line.name} {row.problems}").join(" ")}: {places.join(", ")}"
}

test trouble {
  // Its portion doesn't convert, which only stops a line that wants portions.
  "1 l stock"                               => "none"
  "1 l stock\n1 portion Stock"              => "Stock [0]: plan:2"
  "1 l glaze\n1 portion paella\n1 l glaze"  => "glaze [0] paella [0, 1] glaze [0]: f:9, f:7"
  "1 kg paella"                             => "paella [0, 1, 2]: f:7, plan:1, f:9"
  "1 g saffron\n1 pinch draft\n2 g saffron" => "saffron [0] draft [1] saffron [0]: f:7 plan:1 plan:3, f:4"
}

test "the food cost doesn't depend on the shelves" {
  have = each("", "have 3 l stock", "have 99 l stock", "have 99 kg bones")
  expect service_for("5 l stock\n1 kg bones\n{have}").coverage == :complete(ratio(63, 10))
}

test "a line that's left out adds nothing to the lists, and the others are still planned" {
  (alone, beside) = (service_for("5 l stock"), service_for("2 portion stock\n5 l stock\n1 l bones"))
  expect alone.tasks.map(task => task.amount.exact_text()) == ["5 l"]
  expect (beside.tasks, beside.order) == (alone.tasks, alone.order)
}

test "a recipe that the plan doesn't reach still sets the order of its problems" {
  loops =
    "recipe a\nmakes 1 l\n1 l a\nrecipe b\nmakes 1 l\n1 l b\nrecipe c\nmakes 1 l\n1 l a\n1 l b"
  unused = "recipe unused\nserves 1\n1 l {each("a", "b")}"
  known = kitchen_of("{unused}\n{loops}")
  coverage = of(known, plan_of("1 l c")).coverage
  expect coverage is :partial(_, all) and all.size == 2 and all == costing.of(known).problems
}
