// The spec's rules, stated through the calls that a user can make.

part of pitmanyor

// Every group's counts add up to its direct observations plus the requests its children passed up.
pub proof fn counts_add_up(process: Process<Text>, group: Group, category: Category) {
  require process.has_group(group)
  claim process.counts(group, category).uses
    == process.counts(group, category).observations
      + process.all_groups().sum(child => if process.parent(child) == group {
        process.counts(child, category).requests
      } else {
        0
      })
}

// A category is there exactly as long as some group has an observation of it. Once it's gone, no
// group has a trace of it.
pub proof fn lasts_while_observed(process: Process<Text>, category: Category) {
  claim process.has(category)
    == any group in process.all_groups() { process.counts(group, category).observations > 0 }
  claim every group in process.all_groups() {
    process.has(category) or process.counts(group, category).uses == 0
  }

  hierarchy.root_has_what_is_observed(process.groups, category)
}

// The root has made exactly one request for each category, and none for one that's gone.
pub proof fn root_requests_each_category_once(process: Process<Text>, category: Category) {
  claim process.counts(root, category).requests == Int(process.has(category))
  claim process.totals(root).requests == process.category_count(root)
}

// A group's totals are the sums of its counts.
pub proof fn totals_add_up(process: Process<Text>, group: Group) {
  require process.has_group(group)

  spec totals = process.totals(group)
  spec used = process.groups[group.index].categories()

  claim totals.observations == used.sum(category => process.counts(group, category).observations)
  claim totals.uses == used.sum(category => process.counts(group, category).uses)
  claim totals.requests == used.sum(category => process.counts(group, category).requests)
}

// A group that uses a category has requested it, but no more often than it has used it.
pub proof fn requests_are_among_uses(process: Process<Text>, group: Group, category: Category) {
  require process.has_group(group)

  spec counts = process.counts(group, category)

  claim min(counts.uses, 1) <= counts.requests <= counts.uses
}

// A group with no observations, such as one that's been emptied, has nothing at all unless a child
// has passed up a request.
pub proof fn nothing_without_observations(process: Process<Text>, group: Group) {
  require process.has_group(group) and process.totals(group).observations == 0
  require every child in process.all_groups() {
    process.parent(child) != group or process.totals(child).requests == 0
  }

  claim process.category_count(group) == 0
  claim process.totals(group).uses == 0 and process.totals(group).requests == 0

  hierarchy.empty_without_sources(process.groups, group.index)
}
