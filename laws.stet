// The spec's rules, stated through the calls that a user can make.

part of pitmanyor

// Every group's counts add up to its direct observations plus the requests its children passed up.
pub proof fn counts_add_up(process: Process<Text>, group: Group, category: Category) {
  require process.has_group(group)
  claim process.counts(group, category).uses
    == process.counts(group, category).observations
      + process.all_groups().sum(child => if process.parent(child) == group {
        process.counts(child, category).requests
      } else {
        0
      })
}

// A category is there exactly as long as some group has an observation of it. Once it's gone, no
// group has a trace of it.
pub proof fn lasts_while_observed(process: Process<Text>, category: Category) {
  claim process.has(category)
    == any group in process.all_groups() { process.counts(group, category).observations > 0 }
  claim every group in process.all_groups() {
    process.has(category) or process.counts(group, category).uses == 0
  }

  hierarchy.root_has_what_is_observed(process.groups, category)
}
