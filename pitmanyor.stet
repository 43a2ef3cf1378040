// Draws from an open-ended set of categories, in which popular ones grow and new ones keep
// appearing. This is the hierarchical Pitman-Yor process.
//
// A process is a tree of groups. A draw in a group either repeats one of that group's categories,
// or passes a request up to its parent, which answers it with a draw of its own. The root answers a
// request by inventing a category.
//
// What's called a request here is a cluster in core/. Each request that a group passes up starts a
// cluster in that group, and the draws that repeat it join that cluster. So a group has exactly as
// many clusters as it has made requests.

pub module

// A user's release proves the guards of generic code again, for their type of label, and can't lean
// on our claims to do it. So a guard that needs a claim belongs in a function that isn't generic.
must only panic explicitly

part laws

import random { Rng }
import ./core/fitting
import ./core/forecast
import ./core/growth
import ./core/hierarchy
import ./core/labels { Labels }
import ./core/plans { Line, mistaken }
import ./core/plausible { Spreads }
import ./core/settings
import ./core/tally { Tally, out_of_room }
import ./core/turnover { Turnover }

pub type Settings = settings.Settings
pub type InvalidSettings = settings.InvalidSettings
pub type Category = tally.Category
pub type Forecast = forecast.Forecast
pub type Estimate = forecast.Estimate
pub type Wait = forecast.Wait
pub type Runs = forecast.Runs
pub type Assuming = forecast.Assuming
pub type Sharing = fitting.Sharing
pub type Rounds = fitting.Rounds
pub type Progress = fitting.Progress

// A group of one process. Use it only with that process, or with a later copy of it.
pub type Group { index: Size }

pub Group is Equal

// The group that every process starts with, and that all its other groups descend from.
pub const root: Group = Group { index: 0 }

// A group's counts, for one category or for all of them.
pub data Counts {
  // What was observed or drawn in the group itself, and hasn't been withdrawn.
  observations: Int,
  // Those, and the requests that its children passed up.
  uses: Int,
  // The requests that it passed up in turn. The root makes one for each category.
  requests: Int,
}

pub type Refusal = unknown_category | not_observed | label_taken

pub Refusal is Shown {
  fn text(self) -> Text {
    match self {
      :unknown_category => "the category has disappeared, or never existed"
      :not_observed => "the group has no observation of that category"
      :label_taken => "another category has that label"
    }
  }
}

// A Label is the user's name for a category, such as a word. Categories needn't have one.
pub type Process<Label: Key + Owned + Copy> {
  groups: List<Tally>,
  labels: Labels<Label>,
  next_id: Int,
  spreads: Spreads = Map(),
  turnover: Turnover = Turnover.new([]),
} where groups.size > 0
  // Every group's counts add up to its observations plus the requests that its children passed up.
  claim hierarchy.is_balanced(@groups)
  claim every category: Category {
    if @groups[0].has(category) { category.id < @next_id }
  }
  // A label never outlives its category.
  claim every category: Category {
    if @labels.label(category) is not none { @groups[0].has(category) }
  }
  // An identifier that's been used stays used.
  claim every method { @next_id >= old @next_id }
  // So a category that has disappeared never comes back.
  claim every method {
    every category: Category {
      if @has(category) and (old self).has_issued(category) { (old self).has(category) }
    }
  }
  // Only `set_label` takes a label from a category that's still there. A lost label would split one
  // word into two categories.
  claim every method except [set_label] {
    every category: Category {
      if @has(category) and (old self).label(category) is not none {
        @label(category) == (old self).label(category)
      }
    }
  }
  // No other call changes a group's settings.
  claim every method except [set_settings, fit] { hierarchy.same_settings(@groups, old @groups) }
  // Nor does one change what forecasts know of their error.
  claim every method except [set_settings, fit] { identical(@spreads, old @spreads) }
  // Only draws and observations count toward a fit's being out of date.
  claim every method except [draw, observe, observe_category, observe_known, observe_new, fit] {
    identical(@turnover, old @turnover)
  }
  // Only `add_group` changes the tree of groups.
  claim every method except [add_group] {
    @groups.size == old @groups.size
      and every index, group in @groups { group.parent == (old @groups)[index].parent }
  }

// Starts a process with no categories, and just the root group, which has these settings.
pub fn Process.new(root_settings: Settings) -> Process<Label> {
  claim every category: Category { not result.has(category) }
  claim identical(result.settings(root), root_settings) and result.spreads.size == 0

  Process { groups: [Tally.new(none, root_settings)], labels: Labels.new(), next_id: 0 }
}

// Adds an empty group, which passes its requests up to `parent`.
pub fn Process.add_group(edit self, parent: Group, group_settings: Settings) -> Group {
  require @has_group(parent)
  claim @has_group(result) and not (old self).has_group(result) and @parent(result) == parent
  claim @groups.size == old @groups.size + 1
  claim every category: Category { @counts(result, category).uses == 0 }
  claim identical(@settings(result), group_settings)
  claim @keeps_observations(old self) and identical(@labels, old @labels)

  hierarchy.add_group(edit @groups, parent.index, group_settings)
  Group { index: @groups.size - 1 }
}

pub fn Process.has_group(self, group: Group) -> Bool { group.index < @groups.size }

// Every group, in the order that they were added, starting with the root.
pub fn Process.all_groups(self) -> List<Group> {
  List.filled_by(@groups.size, index => Group { index })
}

// Returns none for the root.
pub fn Process.parent(self, group: Group) -> Group? {
  require @has_group(group)

  Group { index: try @groups[group.index].parent }
}

pub fn Process.settings(self, group: Group) -> Settings {
  require @has_group(group)

  @groups[group.index].settings
}

// Changes how a group grows from now on. Its counts stay as they are. Forecasts take these
// settings as exact, until a fit replaces them.
pub fn Process.set_settings(edit self, group: Group, group_settings: Settings) {
  require @has_group(group)
  claim identical(@settings(group), group_settings) and @keeps_observations(old self)
  claim identical(@labels, old @labels) and @groups.size == old @groups.size
  claim not @spreads.has(group.index)
  claim every other: Group {
    if @has_group(other) and other != group {
      identical(@settings(other), (old self).settings(other))
        and identical(@spreads.get(other.index), (old self).spreads.get(other.index))
    }
  }

  claim every place: Group {
    every category: Category {
      if @has_group(place) {
        @counts(place, category) == (old self).counts(place, category)
      }
    }
  }

  @groups[group.index].settings = group_settings
  @spreads.swap_remove(group.index)
}

// Whether a category is in use anywhere in the process.
pub fn Process.has(self, category: Category) -> Bool { @groups[0].has(category) }

// The number of categories that a group uses. The root uses all of them.
pub fn Process.category_count(self, group: Group) -> Size {
  require @has_group(group)

  @groups[group.index].category_count()
}

// The categories that a group uses, with the most used first, and the oldest first among equals.
pub fn Process.categories(self, group: Group) -> List<Category> {
  require @has_group(group)
  claim result.size == @category_count(group)
  claim every category: Category { result.has(category) == (@counts(group, category).uses > 0) }
  claim every later in 0..result.size {
    every earlier in 0..later { @ranks_before(group, result[earlier], result[later]) }
  }

  counted = @groups[group.index]
  counted.categories().sorted_by(category => counted.rank_of(category))
}

// A group's counts of one category, which are 0 if it doesn't use it.
pub fn Process.counts(self, group: Group, category: Category) -> Counts {
  require @has_group(group)

  counted = @groups[group.index]
  Counts {
    observations: counted.observations_of(category),
    uses: counted.uses_of(category),
    requests: counted.clusters_of(category),
  }
}

// A group's counts, added up over all its categories.
pub fn Process.totals(self, group: Group) -> Counts {
  require @has_group(group)

  counted = @groups[group.index]
  Counts { observations: counted.observations, uses: counted.uses, requests: counted.clusters }
}

// The chance that a group's next draw is this category.
pub fn Process.probability(self, group: Group, category: Category) -> F64 {
  require @has_group(group)

  hierarchy.probability(@groups, group.index, category)
}

// The chance that a group's next draw is a category that no group has.
pub fn Process.novelty(self, group: Group) -> F64 {
  require @has_group(group)

  hierarchy.probability(@groups, group.index, none)
}

// Draws a category, and records it as an observation of the group.
pub fn Process.draw(edit self, group: Group, edit rng: Rng) -> Category {
  require @has_group(group)
  claim never panics except [out_of_room]
  claim (old self).has(result) or not (old self).has_issued(result)
  claim @observations_differ(old self, group, result, 1) and identical(@labels, old @labels)
  claim @turnover.has_one_more(old @turnover, group.index)

  joins_at = hierarchy.joining_group(@groups, group.index, edit rng)
    else return @observe_new(group, edit rng)
  category = @groups[joins_at].choose(edit rng)
  proof hierarchy.root_has_what_is_observed(@groups, category)
  record(edit @groups, edit @turnover, group.index, category, joins_at, edit rng)
  category
}

// Records an observation of a category that some group has. It takes random numbers because the
// observation doesn't say whether it was a repeat or a request.
pub fn Process.observe_category(edit self, group: Group, category: Category, edit rng: Rng)
    fails Refusal {
  require @has_group(group)
  claim never panics except [out_of_room]
  claim fails == not (old self).has(category)
  claim if succeeds {
    @observations_differ(old self, group, category, 1)
      and identical(@labels, old @labels)
      and @turnover.has_one_more(old @turnover, group.index)
  } else {
    identical(self, old self)
  }

  if not @has(category) { fail :unknown_category }
  @observe_known(group, category, edit rng)
}

fn Process.observe_known(edit self, group: Group, category: Category, edit rng: Rng) {
  proved require @has_group(group) and @has(category)
  claim @observations_differ(old self, group, category, 1) and identical(@labels, old @labels)
  claim @turnover.has_one_more(old @turnover, group.index)

  joins_at = hierarchy.joining_group_for(@groups, group.index, category, edit rng)
  record(edit @groups, edit @turnover, group.index, category, joins_at, edit rng)
}

// Records an observation of a category that's never been seen, and returns that category.
pub fn Process.observe_new(edit self, group: Group, edit rng: Rng) -> Category {
  require @has_group(group)
  claim never panics except [out_of_room]
  claim not (old self).has_issued(result) and @has_issued(result)
  claim @observations_differ(old self, group, result, 1) and identical(@labels, old @labels)
  claim @turnover.has_one_more(old @turnover, group.index)

  category = Category { id: @next_id }
  record(edit @groups, edit @turnover, group.index, category, root.index, edit rng)
  @next_id = @next_id.checked_add(1) else out_of_room()
  category
}

// Counts one observation, whose requests go up as far as the group `joins_at`. This isn't a method,
// since `observe_new` calls it before the category's identifier counts as issued.
fn record(
  edit groups: [Tally],
  edit turnover: Turnover,
  group: Size,
  category: Category,
  joins_at: Size,
  edit rng: Rng,
) {
  proved require hierarchy.is_balanced(groups) and group < groups.size
  claim hierarchy.is_balanced(groups) and hierarchy.same_settings(groups, old groups)
  claim hierarchy.observations_differ(groups, old groups, group, category, 1)
  claim every other: Category {
    groups[0].has(other) == (other == category or (old groups)[0].has(other))
  }

  claim turnover.has_one_more(old turnover, group)

  hierarchy.add_use(edit groups, group, category, :observation, joins_at, edit rng)
  turnover.add(group)
  proof hierarchy.same_observations_same_categories(groups, old groups, category)
  prove groups[group].has(category)
  proof hierarchy.root_has_what_is_observed(groups, category)
}

// Takes back one of a group's own observations or draws. The category disappears if that was the
// last one in any group.
pub fn Process.withdraw_category(edit self, group: Group, category: Category, edit rng: Rng)
    fails Refusal {
  require @has_group(group)
  claim never panics
  claim fails == ((old self).counts(group, category).observations == 0)
  claim if succeeds {
    @observations_differ(old self, group, category, -1)
  } else {
    identical(self, old self)
  }

  claim @keeps_remaining_labels(old self)

  proof hierarchy.root_has_what_is_observed(@groups, category)
  if not @has(category) { fail :unknown_category }
  if @groups[group.index].observations_of(category) == 0 { fail :not_observed }
  hierarchy.remove_use(edit @groups, group.index, category, :observation, edit rng)
  proof hierarchy.same_observations_same_categories(@groups, old @groups, category)
  if not @groups[root.index].has(category) { @labels.remove(category) }
}

// The category that has this label, if there is one.
pub fn Process.find(self, label: Label) -> Category? {
  claim if result is some(category) { @has(category) and @label(category) == label }
  claim every category: Category {
    if @label(category) == label { result == category }
  }

  @labels.category(label)
}

// Returns none if the category hasn't been given a label, or has disappeared.
pub fn Process.label(self, category: Category) -> read Label? { @labels.label(category) }

// Names a category, such as one that a draw invented. It replaces any label that it had.
pub fn Process.set_label(edit self, category: Category, label: Label) fails Refusal {
  claim never panics
  claim fails
    == (not (old self).has(category)
      or ((old self).find(label) is some(owner) and owner != category))
  claim if succeeds {
    @find(label) == category
      and @keeps_other_labels(old self, category)
      and identical(@groups, old @groups)
  } else {
    identical(self, old self)
  }

  if not @has(category) { fail :unknown_category }
  match @find(label) {
    some(owner) => if owner != category { fail :label_taken }
    none => @labels.set(category, label)
  }
}

// Records an observation of the category that has this label, or of a fresh one if none does.
pub fn Process.observe(edit self, group: Group, label: Label, edit rng: Rng) -> ignorable Category {
  require @has_group(group)
  claim never panics except [out_of_room]
  claim if (old self).find(label) is some(known) {
    result == known
  } else {
    not (old self).has_issued(result)
  }

  claim @find(label) == result and @observations_differ(old self, group, result, 1)
  claim @keeps_other_labels(old self, result)
  claim @turnover.has_one_more(old @turnover, group.index)

  if @find(label) is some(category) {
    @observe_known(group, category, edit rng)
    return category
  }

  category = @observe_new(group, edit rng)

  // Without these steps, some types of label take a long search.
  prove @groups[group.index].has(category)
  proof hierarchy.root_has_what_is_observed(@groups, category)
  @labels.set(category, label)
  category
}

// Takes back one of a group's own observations of the category that has this label.
pub fn Process.withdraw(edit self, group: Group, label: Label, edit rng: Rng) fails Refusal {
  require @has_group(group)
  claim never panics
  claim if (old self).find(label) is some(category)
      and (old self).counts(group, category).observations > 0 {
    succeeds and @observations_differ(old self, group, category, -1)
  } else {
    fails and identical(self, old self)
  }

  claim @keeps_remaining_labels(old self)

  category = @find(label) else fail :unknown_category
  @withdraw_category(group, category, edit rng)
}

// Takes back all of a group's own observations and draws, and returns how many there were. The
// group keeps any requests that its children have passed up. It keeps its settings too, until the
// next fit.
pub fn Process.empty_group(edit self, group: Group, edit rng: Rng) -> ignorable Int {
  require @has_group(group)
  claim never panics
  claim result == (old self).totals(group).observations and @totals(group).observations == 0
  claim every place: Group {
    every category: Category {
      if @has_group(place) {
        @counts(place, category).observations
          == if place == group { 0 } else { (old self).counts(place, category).observations }
      }
    }
  }

  claim @keeps_remaining_labels(old self)
  claim if result == 0 { identical(self, old self) }

  observations = @groups[group.index].observations
  if observations == 0 { return 0 }
  gone = hierarchy.remove_observations(edit @groups, group.index, edit rng)
  @labels.remove_all(gone)
  observations
}

// The mean number of fresh categories that this many more draws from the root would bring. It's
// exact apart from rounding, and takes microseconds however far ahead it looks.
pub fn Process.expected_new(self, draws: Size) -> F64 {
  claim never panics

  supply = @groups[root.index]
  growth.expected_openings(supply.settings, supply.uses, supply.clusters, draws)
}

// Simulates what this many more draws from one group would bring. It allows for the error in any
// fitted settings of the group and its ancestors, unless you pass `assuming: :exact_settings`.
// Long stretches of draws are approximated, so it takes about as long as a plan of the same draws.
pub fn Process.forecast(
  self,
  group: Group,
  draws: Size,
  edit rng: Rng,
  runs: Runs = 1000,
  assuming: Assuming = :plausible_settings,
) -> Forecast {
  require @has_group(group)
  claim never panics
  claim result.new_to_group.is_at_most(draws) and result.fresh.is_at_most(draws)

  spreads = @spreads_for(assuming)
  forecast.simulate_draws(@groups, spreads, group.index, draws, runs, edit rng)
}

// Simulates how many categories `group` would gain from a plan, which lists groups with a number of
// draws for each. Its children's requests count as its uses, so the root gains all the fresh ones.
// It allows for the error in fitted settings as `forecast` does.
pub fn Process.forecast_plan(
  self,
  plan: [(Group, Int)],
  group: Group,
  edit rng: Rng,
  runs: Runs = 1000,
  assuming: Assuming = :plausible_settings,
) -> Estimate {
  require @has_group(group)
  claim never panics except [mistaken]
  claim if plans.is_allowed(lines_of(plan), @groups.size, 1) { mistaken never called }
  claim result.is_at_most(plans.draws_within(@groups, lines_of(plan), group.index))

  lines = lines_of(plan)
  if not plans.is_allowed(lines, @groups.size, 1) { mistaken() }
  spreads = @spreads_for(assuming)
  forecast.simulate_plan(@groups, spreads, lines, group.index, runs, edit rng)
}

// Simulates the fewest whole periods in which `group` would gain at least `target` categories, if
// the plan's draws were made in each period. A run gives up after `limit` periods, and one that
// reaches the target takes no longer for a higher limit.
pub fn Process.time_to_target(
  self,
  plan: [(Group, Int)],
  group: Group,
  target: Int,
  limit: Int,
  edit rng: Rng,
  runs: Runs = 1000,
  assuming: Assuming = :plausible_settings,
) -> Wait {
  require @has_group(group) and target >= 0 and limit >= 0
  claim never panics except [mistaken]
  claim if plans.is_allowed(lines_of(plan), @groups.size, limit) { mistaken never called }
  claim result.is_at_most(limit) and (target > 0 or result.is_always_zero())
  claim result.leaves_time_for(target, plans.draws_within(@groups, lines_of(plan), group.index))

  lines = lines_of(plan)
  if not plans.is_allowed(lines, @groups.size, limit) { mistaken() }
  spreads = @spreads_for(assuming)
  forecast.simulate_wait(@groups, spreads, lines, group.index, target, limit, runs, edit rng)
}

// The error that a forecast allows for. With no spreads, every group's settings count as exact.
fn Process.spreads_for(self, assuming: Assuming) -> read Spreads {
  match assuming {
    :plausible_settings => @spreads
    :exact_settings => no_spreads
  }
}

const no_spreads: Spreads = Map()

fn lines_of(plan: [(Group, Int)]) -> List<Line> {
  plan.map(((group, draws)) => (group.index, draws))
}

// Redraws which uses were repeats and which were requests, and keeps every observation. `observe`
// has to guess that from what came before it, which skews the chances in whatever order the data
// comes. So call this about 100 times after seeding child groups, and more if they have over 20,000
// observations each. Each call takes about as long as observing everything again.
pub fn Process.resample(edit self, edit rng: Rng) {
  claim never panics except [out_of_room]
  claim @keeps_observations(old self) and identical(@labels, old @labels)

  hierarchy.resample(edit @groups, edit rng)
  proof hierarchy.same_observations_same_categories(@groups, old @groups, none)
}

// Gives every group the settings that best explain the observations, as nearly as sampling can.
// Settings that the data says nothing about, as with fewer than two observations in or below their
// groups, stay as they are. The others are only a first guess, which is dropped if it's far off.
// So are those that were fitted to data that has since been replaced or taken out.
// A fit also redraws the requests, as `resample` does. If it returns `:unsettled`, call it again,
// perhaps with more rounds, and it carries on from where it ended.
pub fn Process.fit(
  edit self,
  edit rng: Rng,
  sharing: Sharing = :separate,
  rounds: Rounds = 100,
) -> ignorable Progress {
  claim @keeps_observations(old self) and identical(@labels, old @labels)
  claim @next_id == old @next_id
  claim every group: Size { @turnover.added_to(group) == 0 }

  progress = fitting.fit(edit @groups, edit @spreads, @turnover, sharing, rounds, edit rng)
  @turnover = Turnover.new(@groups)
  proof hierarchy.same_observations_same_categories(@groups, old @groups, none)
  progress
}

// Whether a group's settings were fitted, and the observations and draws added in and below it
// since then outnumber half of those that are there now. If so, fit again before you forecast.
pub fn Process.is_fit_out_of_date(self, group: Group) -> Bool {
  require @has_group(group)
  spec added = @turnover.added_within(@groups, group.index, @groups.size)
  spec observed = turnover.observed_within(@groups, group.index, @groups.size)

  claim never panics
  claim result == (@spreads.has(group.index) and 2 * added > observed)

  @spreads.has(group.index) and @turnover.has_outgrown(@groups, group.index)
}

// The claims above are written in terms of these definitions.

// Whether this identifier has ever been given to a category.
pub spec fn Process.has_issued(self, category: Category) -> Bool { category.id < @next_id }

// The group uses `first` more than `second`, or as much and `first` is older.
pub spec fn Process.ranks_before(self, group: Group, first: Category, second: Category) -> Bool {
  require @has_group(group)

  lead = @counts(group, first).uses - @counts(group, second).uses
  lead > 0 or (lead == 0 and first.id < second.id)
}

// The groups and their observations are as they were, but for this change to one count.
pub spec fn Process.observations_differ(
  self,
  before: Process<Label>,
  group: Group,
  category: Category,
  change: Int,
) -> Bool {
  hierarchy.observations_differ(@groups, before.groups, group.index, category, change)
}

// The groups that there were before have the same parents and observations.
pub spec fn Process.keeps_observations(self, before: Process<Label>) -> Bool {
  @groups.size >= before.groups.size and every index, was in before.groups {
    @groups[index].parent == was.parent and every category: Category {
      @groups[index].observations_of(category) == was.observations_of(category)
    }
  }
}

// Every category but this one has the label that it had, or still has none.
pub spec fn Process.keeps_other_labels(self, before: Process<Label>, category: Category) -> Bool {
  every other: Category { other == category or @label(other) == before.label(other) }
}

// So does every category that hasn't disappeared.
pub spec fn Process.keeps_remaining_labels(self, before: Process<Label>) -> Bool {
  every category: Category {
    if @has(category) { @label(category) == before.label(category) }
  }
}
