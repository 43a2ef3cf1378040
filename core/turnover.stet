// Counts the observations that have come and gone since the last fit.

import ./hierarchy { Total }
import ./tally { Tally, out_of_room }

// `seen` is how many the fit saw in all. `added` stops at the last group that has had any.
pub type Turnover { seen: F64, added: List<Size> = [] }

// Starts counting after a fit of these groups.
pub fn Turnover.new(groups: [Tally]) -> Turnover { Turnover { seen: count_observations(groups) } }

// A group's own observations and draws since the fit, with any that have been taken back.
pub fn Turnover.added_to(self, group: Size) -> Size { @added.get(group) else 0 }

pub fn Turnover.add(edit self, group: Size) {
  claim @has_one_more(old self, group)

  @added.grow_to(group + 1, 0)
  @added[group] = Size.of(@added[group] + 1) else out_of_room()
}

// The rule for when data has outgrown a fit: what's been added since outnumbers half of the
// observations that are there now.
fn outgrows(added: Total, observations: Total) -> Bool { 2 * added > observations }

// Whether the data in and below a group has outgrown the fit.
pub fn Turnover.has_outgrown(self, groups: [Tally], top: Size) -> Bool {
  proved require hierarchy.is_tree(groups) and top < groups.size
  claim result == @is_outgrown(groups, top)

  is_counted = hierarchy.mark_within(groups, top)
  var added: i128 = 0, observations: i128 = 0
  for index, group in groups {
    invariant added == @added_within(groups, top, index) and 0 <= added <= index * (1 << 56)

    if not is_counted[index] { continue }
    added += @added_to(index)
    observations += group.observations
  }

  outgrows(added, observations)
}

// The same for every group, in time that's in proportion to their number and not to its square.
pub fn Turnover.mark_outgrown(self, groups: [Tally]) -> List<Bool> {
  proved require hierarchy.is_tree(groups)
  claim result.size == groups.size
  claim every top in 0..groups.size { result[top] == @is_outgrown(groups, top) }

  added = hierarchy.count_within(groups, List.filled_by(groups.size, at => @added_to(at)))
  observations = hierarchy.count_within(groups, groups.map(group => Size(group.observations)))
  List.filled_by(groups.size, top => outgrows(added[top], observations[top]))
}

// Whether any observation has been taken back since the fit.
pub fn Turnover.has_lost_any(self, groups: [Tally]) -> Bool {
  var total = @seen
  for count in @added { total += F64(count) }
  total > count_observations(groups)
}

fn count_observations(groups: [Tally]) -> F64 {
  var total = 0.0
  for group in groups { total += F64(group.observations) }
  total
}

// This group's count has gone up by one, and no other's has changed.
pub spec fn Turnover.has_one_more(self, before: Turnover, group: Size) -> Bool {
  every other: Size {
    @added_to(other) == before.added_to(other) + Int(other == group)
  }
}

spec fn Turnover.is_outgrown(self, groups: [Tally], top: Int) -> Bool {
  2 * @added_within(groups, top, groups.size) > observed_within(groups, top, groups.size)
}

// What's been added in and below `top`, among the first `count` groups.
pub spec fn Turnover.added_within(self, groups: [Tally], top: Int, count: Size) -> Int {
  range_list(0, count)
    .sum(at => if hierarchy.is_within(groups, at, top) { @added_to(at) } else { 0 })
}

// The same for the observations that are there now.
pub spec fn observed_within(groups: [Tally], top: Int, count: Size) -> Int {
  require count <= groups.size

  range_list(0, count)
    .sum(at => if hierarchy.is_within(groups, at, top) { groups[at].observations } else { 0 })
}
