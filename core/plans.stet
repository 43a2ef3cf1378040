// The part of a plan that bears on one group.
//
// Draws are exchangeable, so a plan may as well start with those in and below the counted group.
// The others then come too late to change what that group meets, and can be left out.

import ./hierarchy
import ./tally { Tally }

// A plan's line, as a group's index and its draws.
pub type Line = (Size, Int)

// A group below the counted one. `parent` is its parent's position among the members.
pub data Member { group: Size, draws: Size, parent: Size }

// The counted group is the first member, and the others are those below it that any draws would
// reach. They're in the process's order, whatever the plan's was. `draws` is their total.
pub type Branch { pub readonly members: List<Member>, pub readonly draws: Size }
  claim @members.size >= 1 and @members.sum(member => member.draws) <= @draws
  claim every at in 1..@members.size { @members[at].parent < at }

// Whether a plan is one for this many groups, and has at most 2^56 draws in this many periods.
pub fn is_allowed(plan: [Line], groups: Size, periods: Int) -> Bool {
  require periods >= 0
  claim result == (is_valid(plan, groups) and total_draws(plan) * periods <= 1 << 56)

  if not plan.all(((group, draws)) => group < groups and draws >= 0) { return false }
  if periods == 0 { return true }
  var room = (1 << 56) / periods
  for at, (_, draws) in plan {
    invariant 0 <= room and room == (1 << 56) / periods - total_draws(plan[..at])

    if draws > room { return false }
    room -= draws
  }

  true
}

// A plan is checked by this, and not by a `require`, which would warn of its loop at a user's call.
pub fn mistaken() -> never {
  panic("a plan needs groups of this process, no negative draws, and at most 2^56 draws in all")
}

pub fn Branch.of(groups: [Tally], plan: [Line], counted: Size) -> Branch {
  proved require hierarchy.is_tree(groups) and counted < groups.size
  proved require is_valid(plan, groups.size) and total_draws(plan) <= 1 << 56
  claim result.is_among(groups.size)
  claim result.draws == draws_within(groups, plan, counted) and result.draws <= total_draws(plan)

  is_counted = hierarchy.mark_within(groups, counted)
  var planned = List.filled(groups.size, 0), total = 0
  for at, (group, draws) in plan {
    invariant planned.size == groups.size and planned.sum() == total
    invariant planned.all(own => 0 <= own <= total)
    invariant total == draws_within(groups, plan[..at], counted)
      and total <= total_draws(plan[..at])

    if not is_counted[group] { continue }
    planned[group] += draws
    total += draws
  }

  var is_reached = planned.map(draws => draws > 0)
  for index, group in reverse groups {
    if is_reached[index] and group.parent is some(parent) { is_reached[parent] = true }
  }

  var members: List<Member> = [Member { group: counted, draws: planned[counted], parent: 0 }]
  var positions = List.filled(groups.size, Size(0))
  for index in counted + 1..groups.size {
    invariant members.size >= 1 and members.sum(member => member.draws) <= planned[..index].sum()
    invariant positions.size == groups.size and positions.all(position => position < members.size)

    if is_reached[index] and groups[index].parent is some(parent) {
      positions[index] = members.size
      members.push(Member { group: index, draws: planned[index], parent: positions[parent] })
    }
  }

  Branch { members, draws: total }
}

// For a plan that only has draws in the counted group.
pub fn Branch.alone(group: Size, draws: Size) -> Branch {
  Branch { members: [Member { group, draws, parent: 0 }], draws }
}

pub spec fn Branch.is_among(self, groups: Int) -> Bool {
  every member in @members { member.group < groups }
}

// Each line names one of this many groups, and none has a negative number of draws.
pub spec fn is_valid(plan: [Line], groups: Int) -> Bool {
  every line in plan { line.0 < groups and line.1 >= 0 }
}

pub spec fn total_draws(plan: [Line]) -> Int { plan.sum(line => line.1) }

// The planned draws in and below a group.
pub spec fn draws_within(groups: [Tally], plan: [Line], top: Int) -> Int {
  plan.sum(line => if hierarchy.is_within(groups, line.0, top) { line.1 } else { 0 })
}
