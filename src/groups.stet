// Puts recipes in the order in which they can be solved.
//
// A group is a loop of recipes that all use each other, or else one recipe. The library that finds
// the groups isn't proved, so each one is checked before it's solved.
import graph
import ./inputs { Inputs }
import ./menus { Menu }

// Each group comes after those that it uses.
pub fn in_order(direct: [Inputs]) -> List<List<Int>> {
  graph.Graph
    .of(direct, (edges, recipe) => edges.add_all(recipe.recipes_used))
    .strongly_connected_components()
    .to_lists()
}

// The groups of these dishes and of all that they use, however deep, in that same order.
pub fn behind(direct: [Inputs], dishes: [Int]) -> List<List<Int>> {
  needed = graph.reachable(dishes, recipe => direct[recipe].recipes_used)
  in_order(direct).filter(group => needed.has(group[0]))
}

pub spec fn is_used(direct: [Inputs], user: Int, used: Int) -> Bool {
  0 <= user < direct.size and direct[user].recipes_used.has(used)
}

pub spec fn is_closed(menu: Menu, direct: [Inputs]) -> Bool {
  every user in menu.recipes {
    every used: Int {
      if is_used(direct, user, used) { menu.recipes.has(used) }
    }
  }
}

// Whether these recipes all use each other, so that a closed menu has all of them or none.
pub spec fn is_loop(direct: [Inputs], group: [Int]) -> Bool {
  opaque
  group.size > 0 and every menu: Menu {
    if is_closed(menu, direct) {
      every member in group { menu.recipes.has(member) == menu.recipes.has(group[0]) }
    }
  }
}

// Whether the group is a loop of unfinished recipes, and every other recipe that they use is
// finished.
pub spec fn is_next<T>(direct: [Inputs], group: [Int], finished: Map<Int, T>) -> Bool {
  is_loop(direct, group)
    and (every at, member in group {
      0 <= member < direct.size and not finished.has(member) and not group[..at].has(member)
    })
    and every member in group {
      every used: Int {
        if is_used(direct, member, used) { group.has(used) or finished.has(used) }
      }
    }
}

pub fn can_be_next<T>(direct: [Inputs], group: [Int], finished: Map<Int, T>) -> Bool {
  claim if result { is_next(direct, group, finished) }

  var members = Set<Int>()
  for at, member in group {
    invariant every other: Int { members.has(other) == group[..at].has(other) }
    invariant every step in 0..at {
      0 <= group[step] < direct.size
        and not finished.has(group[step])
        and not group[..step].has(group[step])
    }

    if not (0 <= member < direct.size) or finished.has(member) or members.has(member) {
      return false
    }

    members.add(member)
  }

  var links = List<(Int, Int)>()
  for at, member in group {
    invariant every link in links { is_used(direct, link.0, link.1) }
    invariant every done in group[..at] {
      every used in direct[done].recipes_used { members.has(used) or finished.has(used) }
    }

    for used in direct[member].recipes_used {
      if members.has(used) {
        links.push((member, used))
      } else if not finished.has(used) {
        return false
      }
    }
  }

  first = group.first() else return false
  backward = links.map(((user, used)) => (used, user))
  (below, above) = (reached(first, links), reached(first, backward))
  if not group.all(member => below.has(member) and above.has(member)) { return false }
  prove every menu: Menu {
    if is_closed(menu, direct) {
      every member in group { menu.recipes.has(member) == menu.recipes.has(first) }
    }
  }

  true
}

// Whether no link leads from the start's side of the menu to the other.
spec fn stay_beside(start: Int, links: [(Int, Int)], menu: Menu) -> Bool {
  every link in links {
    if is_beside(start, link.0, menu) { is_beside(start, link.1, menu) }
  }
}

spec fn is_beside(start: Int, recipe: Int, menu: Menu) -> Bool {
  menu.recipes.has(recipe) == menu.recipes.has(start)
}

// Returns the start, and all that the links lead to from it.
fn reached(start: Int, links: [(Int, Int)]) -> Set<Int> {
  claim are_beside(start, links, result)

  leaving = links.group_by(link => link.0)
  prove every from, onward in leaving {
    every link in onward { link.0 == from and links.has(link) }
  }

  var found = Set.of([start]), waiting: List<Int> = [start]
  while waiting.pop() is some(from) {
    invariant every recipe in waiting { found.has(recipe) }

    onward = leaving.get(from) else continue
    for (_, to) in onward {
      invariant found.has(from), every recipe in waiting { found.has(recipe) }
      invariant are_beside(start, links, found)

      if found.add(to) { waiting.push(to) }
    }
  }

  found
}

spec fn are_beside(start: Int, links: [(Int, Int)], recipes: Set<Int>) -> Bool {
  every menu: Menu {
    if stay_beside(start, links, menu) {
      every recipe in recipes { is_beside(start, recipe, menu) }
    }
  }
}
