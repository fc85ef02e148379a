// The reasons why a recipe can't be costed.
import ./sections { Mistake, Place }

pub type Cause =
  | mistake(Mistake)  // It has its place, so two mistakes are never one problem.
  | undefined(name: Text)
  | no_price(name: Text)
  | no_conversion(name: Text, from: Text, to: Text)
  | impossible_loop(recipes: List<Text>)
  | buys_nothing(recipes: List<Text>)

pub fn Cause.message(self) -> Text {
  match self {
    :mistake(mistake) => mistake.message
    :undefined(name) => "no price or recipe for {quoted(name)}"
    :no_price(name) => "no price for {quoted(name)}"
    :no_conversion(name, from, to) => "no conversion from {from} to {to} for {quoted(name)}"
    :impossible_loop(names) =>
      "impossible loop, which consumes as much as it makes, or more: {listed(names)}"
    :buys_nothing(names) => "no purchased ingredient goes into {listed(names)}"
  }
}

fn quoted(name: Str) -> Text { "\"{name}\"" }

fn listed(names: [Text]) -> Text { names.map(name => quoted(name)).join(", ") }

pub data Problem { cause: Cause, places: List<Place> }

// Each cause is listed once, with all the places where it was met.
pub type Problems { pub readonly all: List<Problem> = [], indexes: Map<Cause, Size> = Map() }
  claim every cause, index in @indexes { index < @all.size and @all[index].cause == cause }

// Whether every problem still has its index and its cause.
pub spec fn are_kept(before: [Problem], after: [Problem]) -> Bool {
  before.size <= after.size
    and every index, problem in before { identical(after[index].cause, problem.cause) }
}

pub fn Problems.new() -> Problems { Problems {} }

// Returns the problem's index in `all`.
pub fn Problems.note(edit self, cause: Cause, places: [Place]) -> Size {
  claim result < @all.size and @all[result].cause == cause
  claim are_kept(old @all, @all),
    @all.size == max((old @all).size, result + 1),
    result <= (old @all).size

  index = @indexes.get_or_insert(cause, @all.size)
  if index == @all.size { @all.push(Problem { cause, places: [] }) }
  @all[index].places.extend(places)
  index
}

test "a cause that's met twice is one problem" {
  var problems = Problems()
  expect problems.note(:no_price("salt"), [Place { file: "a", line: 1 }]) == 0
  expect problems.note(:no_price("leek"), [Place { file: "a", line: 2 }]) == 1
  expect problems.note(:no_price("salt"), [Place { file: "a", line: 3 }]) == 0
  expect problems.all.map(problem => problem.places.size) == [2, 1]
}
