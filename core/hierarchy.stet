// Passes requests up a tree of groups, and takes them back. The tree is a list that starts with the
// root, in which each group comes after its parent.

part hierarchy_lemmas, reclustering

import random { Rng }
import ./settings { Settings }
import ./tally { Category, Source, Tally }

// A count that's been added up over any number of groups.
pub type Total = i128 where 0 <= it <= 1 << 112

pub fn add_group(edit groups: List<Tally>, parent: Size, settings: Settings) {
  proved require is_balanced(groups) and parent < groups.size
  claim is_balanced(groups)
  claim identical(groups, old groups + [Tally.new(parent, settings)])

  groups.push(Tally.new(parent, settings))
}

// For each group, whether it's `top` or descends from it.
pub fn mark_within(groups: [Tally], top: Size) -> List<Bool> {
  proved require is_tree(groups)
  claim result.size == groups.size
  claim every at in 0..groups.size { result[at] == is_within(groups, at, top) }

  var marks = List<Bool>()
  for index, group in groups {
    marks.push(index == top or (group.parent is some(parent) and marks[parent]))
  }

  marks
}

// Takes a number for each group, and adds to it those of all the groups below.
pub fn add_up(groups: [Tally], own: [F64]) -> List<F64> {
  proved require is_tree(groups) and own.size == groups.size
  claim result.size == groups.size

  var totals = copy own
  for index, group in reverse groups {
    if group.parent is some(parent) { totals[parent] += totals[index] }
  }

  totals
}

// The same for counts, which it adds up exactly.
pub fn count_within(groups: [Tally], own: [Size]) -> List<Total> {
  proved require is_tree(groups) and own.size == groups.size
  claim result.size == groups.size
  claim every top in 0..groups.size { result[top] == sum_within(groups, own, top, groups.size) }

  var totals = own.map(count => Total(count))
  proof sum_bounds(own, count => count, 0, 1 << 56)
  for index, group in reverse groups {
    invariant totals.size == groups.size and totals[..index].sum() <= groups.size * (1 << 56)
    invariant every top in 0..groups.size {
      sum_within(groups, own, top, groups.size)
        == if top < index { sum_within(groups, totals, top, index) } else { totals[top] }
    }

    spec before = totals
    if group.parent is some(parent) { totals[parent] += totals[index] }
    proof sums_after_passing_up(groups, before, totals, index)
  }

  totals
}

// Chooses where a draw from this group joins a cluster. It returns none if even the root opens one.
pub fn joining_group(groups: [Tally], group: Size, edit rng: Rng) -> Size? {
  proved require is_tree(groups) and group < groups.size
  claim if result is some(at) { at < groups.size and groups[at].uses > 0 }
  claim terminates

  var at = group
  while rng.chance(groups[at].opening_chance()) {
    decreases at

    at = try groups[at].parent
  }

  at
}

// Chooses where a draw from this group joined a cluster, given that it came out as this category.
pub fn joining_group_for(groups: [Tally], group: Size, category: Category, edit rng: Rng) -> Size {
  proved require is_tree(groups) and group < groups.size
  claim terminates

  // The chance of reaching the first group that has the category is common to every choice. It's
  // left out, since in a deep tree it could underflow.
  var at = group, chosen: Size = 0, reach = 1.0, total = 0.0
  loop {
    decreases at

    if groups[at].has(category) {
      chance = reach * groups[at].joining_chance(category)
      total += chance

      // Replacing the choice by its share so far leaves each group with its share of the whole.
      if chance == total or rng.chance(chance / total) { chosen = at }
      reach *= groups[at].opening_chance()
    }

    at = groups[at].parent else return chosen
  }
}

// The chance that the next draw from a group is this category, or a fresh one if that's none.
pub fn probability(groups: [Tally], group: Size, category: Category?) -> F64 {
  proved require is_tree(groups) and group < groups.size
  claim terminates

  var at = group, reach = 1.0, total = 0.0
  loop {
    decreases at

    if category is some(wanted) { total += reach * groups[at].joining_chance(wanted) }
    reach *= groups[at].opening_chance()
    at = groups[at].parent else return if category is none { reach } else { total }
  }
}

// Adds a use to a group. Each group from there up opens a cluster and passes a request on, until
// one joins a cluster. That's `joins_at`, unless the category is fresh.
pub fn add_use(
  edit groups: [Tally],
  group: Size,
  category: Category,
  source: Source,
  joins_at: Size,
  edit rng: Rng,
) {
  proved require group < groups.size
  proved require is_balanced_but(groups, group, category, Int(source is :request))
  claim is_balanced(groups)
  claim observations_differ(groups, old groups, group, category, Int(source is :observation))
  claim same_settings(groups, old groups)
  claim terminates

  var at = group, from = source
  loop {
    invariant same_settings(groups, old groups)
    invariant at < groups.size and is_balanced_but(groups, at, category, Int(from is :request))
    invariant from is :request or (at == group and source is :observation)
    invariant observations_differ(
      groups,
      old groups,
      group,
      category,
      Int(source is :observation) - Int(from is :observation),
    )
    decreases at

    spec before = groups
    has_opened = groups[at].add(category, from, at <= joins_at, edit rng)
    proof requests_after_change(before, groups, at)
    if not has_opened { return }
    at = groups[at].parent else return
    from = :request
  }
}

// Removes a use from a group. Each group that closes a cluster takes back its request.
pub fn remove_use(
  edit groups: [Tally],
  group: Size,
  category: Category,
  source: Source,
  edit rng: Rng,
) {
  proved require group < groups.size and groups[group].has_use(category, source)
  proved require is_balanced(groups)
  claim is_balanced_but(groups, group, category, Int(source is :request))
  claim observations_differ(groups, old groups, group, category, -Int(source is :observation))
  claim same_settings(groups, old groups)
  claim terminates

  var at = group, from = source
  loop {
    invariant same_settings(groups, old groups)
    invariant at <= group and is_tree(groups) and groups[at].has_use(category, from)
    invariant from is :request or (at == group and source is :observation)
    invariant observations_differ(
      groups,
      old groups,
      group,
      category,
      Int(from is :observation) - Int(source is :observation),
    )
    invariant every index in 0..groups.size {
      every other: Category {
        missing_requests(groups, index, other)
          == Int(index == group and other == category and source is :request)
            - Int(index == at and other == category and from is :request)
      }
    }

    decreases at

    spec before = groups
    has_closed = groups[at].remove(category, from, edit rng)
    proof requests_after_change(before, groups, at)
    if not has_closed { return }
    at = groups[at].parent else return
    from = :request
    proof requests_cover_each_child(groups, at, category)
  }
}

// Removes all of a group's own observations, and returns the categories that disappeared.
pub fn remove_observations(edit groups: [Tally], group: Size, edit rng: Rng) -> List<Category> {
  proved require is_balanced(groups) and group < groups.size
  claim is_balanced(groups) and same_settings(groups, old groups)
  claim same_observations_but(groups, old groups, group) and groups[group].observations == 0
  claim every category: Category { groups[group].observations_of(category) == 0 }
  claim every category: Category {
    groups[0].has(category) == ((old groups)[0].has(category) and not result.has(category))
  }

  // The last category is the quickest to remove, since no other has to move into its place.
  categories = groups[group].categories()
  var gone = List<Category>()
  for at, category in reverse categories {
    invariant is_balanced(groups) and same_settings(groups, old groups)
    invariant same_observations_but(groups, old groups, group)
    invariant every other: Category {
      groups[group].observations_of(other) == 0 or categories[..at].has(other)
    }

    invariant every other: Category {
      groups[0].has(other) == ((old groups)[0].has(other) and not gone.has(other))
    }

    remove_observations_of(edit groups, group, category, edit rng)
    if not groups[0].has(category) { gone.push(category) }
  }

  gone
}

fn remove_observations_of(edit groups: [Tally], group: Size, category: Category, edit rng: Rng) {
  proved require is_balanced(groups) and group < groups.size
  spec had = (old groups)[group].observations_of(category)

  claim is_balanced(groups) and same_settings(groups, old groups)
  claim observations_differ(groups, old groups, group, category, -had)
  claim every other: Category {
    if groups[0].has(other) {
      (old groups)[0].has(other)
    } else {
      other == category or not (old groups)[0].has(other)
    }
  }

  for removed in 0..groups[group].observations_of(category) {
    invariant observations_differ(groups, old groups, group, category, -removed)

    remove_use(edit groups, group, category, :observation, edit rng)
  }

  proof same_observations_same_categories(groups, old groups, category)
  proof root_has_what_is_observed(groups, category)
  proof root_has_what_is_observed(old groups, category)
}

// Redraws how each category's uses are split into clusters, by one sweep of Gibbs sampling. The
// root is left out, since it always has one cluster for each category.
pub fn resample(edit groups: [Tally], edit rng: Rng) {
  proved require is_balanced(groups)
  claim is_balanced(groups) and same_observations(groups, old groups)
  claim same_settings(groups, old groups)

  for group in reverse 1..groups.size { resample_group(edit groups, group, edit rng) }
}

pub fn resample_group(edit groups: [Tally], group: Size, edit rng: Rng) {
  proved require is_balanced(groups) and group < groups.size
  claim is_balanced(groups) and same_observations(groups, old groups)
  claim same_settings(groups, old groups)

  for category in groups[group].categories() {
    for _ in 0..groups[group].uses_of(category) {
      resample_use(edit groups, group, category, edit rng)
    }
  }
}

fn resample_use(edit groups: [Tally], group: Size, category: Category, edit rng: Rng) {
  proved require is_balanced(groups) and group < groups.size
  claim is_balanced(groups) and same_observations(groups, old groups)
  claim same_settings(groups, old groups)

  // A single use can only be in a cluster of its own.
  if groups[group].uses_of(category) < 2 { return }
  source: Source = if groups[group].observations_of(category) > 0 { :observation } else { :request }
  remove_use(edit groups, group, category, source, edit rng)
  joins_at = joining_group_for(groups, group, category, edit rng)
  add_use(edit groups, group, category, source, joins_at, edit rng)
}

// Only the first group is a root, and each of the others comes after its parent.
pub spec fn is_tree(groups: [Tally]) -> Bool {
  groups.size > 0 and every index, group in groups {
    if group.parent is some(parent) { parent < index } else { index == 0 }
  }
}

// Whether a group is `top`, or descends from it.
pub spec fn is_within(groups: [Tally], group: Int, top: Int) -> Bool {
  decreases max(group, 0)

  group == top
    or (0 <= group < groups.size
      and groups[group].parent is some(parent)
      and parent < group
      and is_within(groups, parent, top))
}

// Adds up the numbers of the groups in and below `top`, among the first `count` groups.
pub spec fn sum_within(groups: [Tally], numbers: [Int], top: Int, count: Int) -> Int {
  require 0 <= count <= numbers.size

  range_list(0, count).sum(at => if is_within(groups, at, top) { numbers[at] } else { 0 })
}

// How many requests for this category a group's children have passed up. Each of their clusters
// stands for one.
pub spec fn requests_to(groups: [Tally], index: Int, category: Category) -> Int {
  groups.sum(child => if child.parent is some(parent) and parent == index {
    child.clusters_of(category)
  } else {
    0
  })
}

// How far a group's count falls short of its observations plus its children's requests.
pub spec fn missing_requests(groups: [Tally], index: Int, category: Category) -> Int {
  require 0 <= index < groups.size

  groups[index].observations_of(category)
    + requests_to(groups, index, category)
    - groups[index].uses_of(category)
}

// Every group's count of every category is its observations plus its children's requests.
pub spec fn is_balanced(groups: [Tally]) -> Bool {
  is_tree(groups) and every index in 0..groups.size {
    every category: Category { missing_requests(groups, index, category) == 0 }
  }
}

// The same, except that one group has yet to count this many requests for one category.
pub spec fn is_balanced_but(groups: [Tally], group: Int, category: Category, missing: Int) -> Bool {
  is_tree(groups) and every index in 0..groups.size {
    every other: Category {
      missing_requests(groups, index, other)
        == if index == group and other == category { missing } else { 0 }
    }
  }
}

// The groups and their observations are as they were, but for this change to one count.
pub spec fn observations_differ(
  groups: [Tally],
  before: [Tally],
  group: Int,
  category: Category,
  change: Int,
) -> Bool {
  groups.size == before.size and every index in 0..groups.size {
    groups[index].parent == before[index].parent and every other: Category {
      groups[index].observations_of(other) - before[index].observations_of(other)
        == if index == group and other == category { change } else { 0 }
    }
  }
}

// The groups and all their observations are as they were.
pub spec fn same_observations(groups: [Tally], before: [Tally]) -> Bool {
  observations_differ(groups, before, 0, Category { id: 0 }, 0)
}

// The groups are as they were, and so are the observations of all but this one.
pub spec fn same_observations_but(groups: [Tally], before: [Tally], group: Int) -> Bool {
  groups.size == before.size and every index in 0..groups.size {
    groups[index].parent == before[index].parent and every category: Category {
      index == group
        or groups[index].observations_of(category) == before[index].observations_of(category)
    }
  }
}

// The groups that there were before have the same settings.
pub spec fn same_settings(groups: [Tally], before: [Tally]) -> Bool {
  groups.size >= before.size
    and every index in 0..before.size { identical(groups[index].settings, before[index].settings) }
}
