// The part of a plan that bears on one group.
//
// Draws are exchangeable, so a plan may as well start with those in and below the counted group.
// The others then come too late to change what that group meets, and can be left out.

import ./hierarchy
import ./tally { Tally }

// A plan's line, as a group's index and its draws.
pub type Line = (Size, Int)

// A group below the counted one. `parent` is its parent's position among the members.
pub data Member { group: Size, draws: Size, parent: Size }

// The counted group is the first member, and the others are those below it that any draws would
// reach. They're in the process's order, whatever the plan's was. `draws` is their total.
pub type Branch { pub readonly members: List<Member>, pub readonly draws: Size }
  claim @members.size >= 1 and @members.sum(member => member.draws) <= @draws
  claim every at in 1..@members.size { @members[at].parent < at }

// Whether this many periods of a plan have at most 2^56 draws in all.
pub fn fits(plan: [Line], periods: Int) -> Bool {
  if periods <= 0 { return true }
  var room = (1 << 56) / periods
  for (_, draws) in plan {
    if not 0 <= draws <= room { return false }
    room -= draws
  }

  true
}

pub fn Branch.of(groups: [Tally], plan: [Line], counted: Size) -> Branch {
  proved require hierarchy.is_tree(groups) and counted < groups.size

  var is_within = List<Bool>()
  for index, group in groups {
    is_within.push(index == counted or (group.parent is some(parent) and is_within[parent]))
  }

  var planned = List.filled(groups.size, 0), total = 0
  for (group, draws) in plan {
    if not is_within[group] { continue }
    planned[group] += draws
    total += draws
  }

  var is_reached = planned.map(draws => draws > 0)
  for index, group in reverse groups {
    if is_reached[index] and group.parent is some(parent) { is_reached[parent] = true }
  }

  var members: List<Member> = [Member { group: counted, draws: planned[counted], parent: 0 }]
  var positions = List.filled(groups.size, Size(0))
  for index in counted + 1..groups.size {
    if is_reached[index] and groups[index].parent is some(parent) {
      positions[index] = members.size
      members.push(Member { group: index, draws: planned[index], parent: positions[parent] })
    }
  }

  Branch { members, draws: total }
}
