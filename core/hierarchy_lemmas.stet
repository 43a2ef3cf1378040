// Lemmas about the requests in a tree of groups.

part of hierarchy

// When one group changes, only its parent's requests do, by as much as that group's clusters did.
proof fn requests_after_change(before: [Tally], after: [Tally], at: Int) {
  require 0 <= at < before.size and after.size == before.size
  require identical(after, before.with_item_at(at, after[at]))
    and after[at].parent == before[at].parent
  claim every index in 0..before.size {
    every category: Category {
      requests_to(after, index, category) - requests_to(before, index, category)
        == if before[at].parent is some(parent) and parent == index {
          after[at].clusters_of(category) - before[at].clusters_of(category)
        } else {
          0
        }
    }
  }
}

proof fn requests_cover_each_child(groups: [Tally], index: Int, category: Category) {
  claim requests_to(groups, index, category) >= 0
  claim every child in groups {
    if child.parent is some(parent) and parent == index {
      child.clusters_of(category) <= requests_to(groups, index, category)
    }
  }
}

// The root has a category exactly when some group has an observation of it.
pub proof fn root_has_what_is_observed(groups: [Tally], category: Category) {
  require is_balanced(groups)
  claim groups[0].has(category) == any group in groups { group.observations_of(category) > 0 }
  claim every group in groups {
    if group.has(category) { groups[0].has(category) }
  }

  prove every index in 0..groups.size {
    if groups[index].has(category) { groups[0].has(category) }
  } by {
    use_reaches_root(groups, index, category)
  }

  if every group in groups { group.observations_of(category) == 0 } {
    unobserved_is_unused(groups, 0, category)
  }
}

// So a category neither comes nor goes unless its own observations change.
pub proof fn same_observations_same_categories(
  after: [Tally],
  before: [Tally],
  changed: Category?,
) {
  require is_balanced(after) and is_balanced(before) and after.size == before.size
  require every index in 0..after.size {
    every other: Category {
      other == changed
        or after[index].observations_of(other) == before[index].observations_of(other)
    }
  }

  claim every other: Category {
    other == changed or after[0].has(other) == before[0].has(other)
  } by {
    root_has_what_is_observed(after, other)
    root_has_what_is_observed(before, other)
  }
}

// Every use is an observation or a child's request.
pub proof fn empty_without_sources(groups: [Tally], index: Int) {
  require is_balanced(groups) and 0 <= index < groups.size and groups[index].observations == 0
  require every child in groups {
    if child.parent is some(parent) and parent == index { child.clusters == 0 }
  }

  claim groups[index].category_count() == 0

  if groups[index].category_count() > 0 {
    spec category = groups[index].categories()[0]
    prove groups[index].observations_of(category) == 0
    prove every child in groups { child.clusters_of(category) <= child.clusters }
    prove requests_to(groups, index, category) == 0
    prove missing_requests(groups, index, category) == 0
  }
}

proof fn use_reaches_root(groups: [Tally], index: Int, category: Category) {
  require is_balanced(groups) and 0 <= index < groups.size
  claim if groups[index].has(category) { groups[0].has(category) }
  decreases index

  if groups[index].parent is some(parent) {
    requests_cover_each_child(groups, parent, category)
    use_reaches_root(groups, parent, category)
  }
}

// It's an induction from the last group back, since children come after their parents.
proof fn unobserved_is_unused(groups: [Tally], first: Int, category: Category) {
  require is_balanced(groups) and 0 <= first <= groups.size
  require every group in groups { group.observations_of(category) == 0 }
  claim every index in first..groups.size { not groups[index].has(category) }
  decreases groups.size - first

  if first < groups.size {
    unobserved_is_unused(groups, first + 1, category)
    prove requests_to(groups, first, category) == 0
  }
}

// Moving the last group's number to its parent keeps the sum in and below each earlier group.
proof fn sums_after_passing_up(groups: [Tally], before: [Int], after: [Int], last: Int) {
  require is_tree(groups) and 0 <= last < groups.size and before.size == groups.size
  require after
    == if groups[last].parent is some(parent) {
      before.with_item_at(parent, before[parent] + before[last])
    } else {
      before
    }

  claim sum_within(groups, before, last, last + 1) == before[last] by {
    prove every at in 0..last { not is_within(groups, at, last) }
  }

  claim every top in 0..last {
    sum_within(groups, after, top, last) == sum_within(groups, before, top, last + 1)
  } by {
    if groups[last].parent is some(parent) {
      sum_differs_at(
        range_list(0, last),
        parent,
        at => if is_within(groups, at, top) { before[at] } else { 0 },
        at => if is_within(groups, at, top) { after[at] } else { 0 },
      )
    }
  }
}
