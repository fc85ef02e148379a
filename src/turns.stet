// Puts the prep list in an order that can be cooked from the top down.
import ./groups
import ./inputs { Inputs }

// A group of recipes, with how many of its members, and of their lines, are still waiting.
type Group { members: List<Int>, unfinished: Int, waiting_lines: Int = 0, users: List<Int> = [] }

// Returns each recipe's turn. Next is always the first recipe that waits for no other.
//
// Recipes that aren't listed have turns too, as soon as they can, so that a recipe waits for what
// it uses through them, and for no longer.
pub fn of(direct: [Inputs], is_listed: fn(Int) -> Bool) -> List<Int> {
  var all = groups.in_order(direct).map(members => Group { members, unfinished: members.size })
  var group_of = List.filled(direct.size, 0)
  for at, group in all {
    for member in group.members { group_of[member] = at }
  }

  for user, recipe in direct {
    for used in recipe.recipes_used {
      if group_of[used] == group_of[user] { continue }
      all[group_of[user]].waiting_lines += 1
      all[group_of[used]].users.push(group_of[user])
    }
  }

  var ready = Heap<(Bool, Int)>(), turns = List.filled(direct.size, 0)
  for group in all { group.offer(edit ready, is_listed) }
  for turn in 0..direct.size {
    (_, recipe) = ready.pop(comes_first) else panic("groups never wait for each other")
    turns[recipe] = turn
    edit group = all[group_of[recipe]]
    group.unfinished -= 1
    if group.unfinished > 0 { continue }
    for user in replace(edit group.users, []) {
      all[user].waiting_lines -= 1
      all[user].offer(edit ready, is_listed)
    }
  }

  turns
}

// Makes the members ready, unless the group is waiting.
fn Group.offer(self, edit ready: Heap<(Bool, Int)>, is_listed: fn(Int) -> Bool) {
  if @waiting_lines > 0 { return }
  for member in @members { ready.push((is_listed(member), member), comes_first) }
}

fn comes_first(a: (Bool, Int), b: (Bool, Int)) -> Bool { a < b }
