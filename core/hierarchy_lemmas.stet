// Lemmas about the requests in a tree of groups.

part of hierarchy

// When one group changes, only its parent's requests do, by as much as that group's clusters did.
proof fn requests_after_change(before: [Tally], after: [Tally], at: Int) {
  require 0 <= at < before.size and after.size == before.size
  require identical(after, before.with_item_at(at, after[at]))
    and after[at].parent == before[at].parent
  claim every index in 0..before.size {
    every category: Category {
      requests_to(after, index, category) - requests_to(before, index, category)
        == if before[at].parent is some(parent) and parent == index {
          after[at].clusters_of(category) - before[at].clusters_of(category)
        } else {
          0
        }
    }
  }
}

proof fn requests_cover_each_child(groups: [Tally], index: Int, category: Category) {
  claim requests_to(groups, index, category) >= 0
  claim every child in groups {
    if child.parent is some(parent) and parent == index {
      child.clusters_of(category) <= requests_to(groups, index, category)
    }
  }
}
