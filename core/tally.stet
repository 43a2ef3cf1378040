// One group's counts. It knows which group is its parent, but passing requests up is its caller's
// job.

import random { Rng }
import ./clusters { Bin, Clusters }
import ./settings { Settings }
import ./weights { Weights }

// A category of one process. Identifiers count up from 0, and are never used again.
pub data Category { id: Int }

// Where a use came from: it was observed in this group, or a child passed it up.
pub type Source = observation | request

type Entry { observations: Int, clusters: Clusters }

// A category attracts a draw by (uses - clusters) + (1 - discount) * clusters. The two terms are
// kept apart, in `joined` and `opened`, so that they're whole numbers, which neither drift nor
// depend on the settings. Both have the same positions as `entries`.
pub type Tally {
  pub readonly parent: Size?,
  pub settings: Settings,
  pub readonly observations: Int = 0,
  pub readonly uses: Size = 0,
  pub readonly clusters: Size = 0,
  entries: Map<Category, Entry> = Map(),
  joined: Weights = Weights.new(),
  opened: Weights = Weights.new(),
}
  claim every _, entry in @entries {
    entry.clusters.uses > 0 and 0 <= entry.observations <= entry.clusters.uses
  }
  claim @observations == @entries.values().sum(entry => entry.observations)
  claim @uses == @entries.values().sum(entry => entry.clusters.uses)
  claim @clusters == @entries.values().sum(entry => entry.clusters.number)
  claim 0 <= @observations <= @uses and 0 <= @clusters <= @uses
  // The root's requests are answered by fresh categories, so no two of its clusters share one.
  claim every _, entry in @entries { @parent is not none or entry.clusters.number == 1 }
  // The weights that a draw chooses by are in step with the counts.
  claim @joined.values
    == @entries.values().map(entry => entry.clusters.uses - entry.clusters.number)
  claim @opened.values == @entries.values().map(entry => entry.clusters.number)
  claim @joined.values.sum() == @uses - @clusters and @opened.values.sum() == @clusters

pub fn Tally.new(parent: Size?, settings: Settings) -> Tally { Tally { parent, settings } }

pub fn Tally.has(self, category: Category) -> Bool { @entries.has(category) }

// The categories that are in use, in no particular order.
pub fn Tally.categories(self) -> List<Category> { @entries.keys() }

pub fn Tally.category_count(self) -> Size { @entries.size }

pub fn Tally.observations_of(self, category: Category) -> Int {
  @entries.get(category)?.observations else 0
}

pub fn Tally.uses_of(self, category: Category) -> Int {
  @entries.get(category)?.clusters.uses else 0
}

pub fn Tally.clusters_of(self, category: Category) -> Int {
  @entries.get(category)?.clusters.number else 0
}

// A key that sorts the most used first, and the oldest first among equals.
pub fn Tally.rank_of(self, category: Category) -> (Int, Int) { (-@uses_of(category), category.id) }

// Visits every category's clusters, a size at a time.
pub fn Tally.each_bin(self, visit: fn(Bin)) {
  for _, entry in @entries {
    for bin in entry.clusters.bins { visit(bin) }
  }
}

// The chance that the next draw opens a cluster, and so passes a request up.
pub fn Tally.opening_chance(self) -> F64 { @settings.opening_chance(@uses, @clusters) }

// The chance that the next draw joins one of this category's clusters.
pub fn Tally.joining_chance(self, category: Category) -> F64 {
  entry = @entries.get(category) else return 0.0
  weight = @settings.weight(entry.clusters.uses, entry.clusters.number)
  weight / (@settings.concentration + F64(@uses))
}

// Chooses a category for a draw that joins a cluster.
pub fn Tally.choose(self, edit rng: Rng) -> Category {
  proved require @uses > 0
  claim @has(result)

  @choose_by(@settings.joined_share(@uses, @clusters), edit rng)
}

// The same, where the uses that joined a cluster have this share of the weight, if there are any.
pub fn Tally.choose_by(self, joined_share: F64, edit rng: Rng) -> Category {
  require @uses > 0
  claim @has(result)

  repeats = @uses - @clusters
  prove @clusters >= 1
  position = if rng.chance(joined_share) and repeats > 0 {
    @joined.position_at(rng.below(repeats))
  } else {
    @opened.position_at(rng.below(@clusters))
  }

  @entries.key_at(position)
}

// Adds a use. It joins a cluster if it may and the category has one, and otherwise opens a cluster
// and returns true.
pub fn Tally.add(
  edit self,
  category: Category,
  source: Source,
  may_join: Bool,
  edit rng: Rng,
) -> Bool {
  proved require may_join or @parent is not none
  claim result == not (may_join and (old self).has(category))
  claim @is_changed_by(old self, category, Int(source is :observation), 1, Int(result))

  uses = Size.of(@uses + 1) else out_of_room()
  size_before = @entries.size
  position =
    @entries.position_or_insert(category, Entry { observations: 0, clusters: Clusters.new() })
  if @entries.size > size_before {
    @joined.push_zero()
    @opened.push_zero()
  }

  edit entry = @entries.value_at(position)
  entry.observations += Int(source is :observation)
  @observations += Int(source is :observation)
  @uses = uses
  if may_join and entry.clusters.uses > 0 {
    entry.clusters.join(@settings, edit rng)
    @joined.add(position, 1)
    return false
  }

  entry.clusters.open()
  @opened.add(position, 1)
  @clusters += 1
  true
}

// Removes a use, and returns true if that closed a cluster. Uses of a category are interchangeable,
// so the cluster is chosen without regard to the source.
pub fn Tally.remove(edit self, category: Category, source: Source, edit rng: Rng) -> Bool {
  proved require @has_use(category, source)
  claim @is_changed_by(old self, category, -Int(source is :observation), -1, -Int(result))

  position = @entries.position(category) else panic("only a use that was added is removed")
  edit entry = @entries.value_at(position)
  entry.observations -= Int(source is :observation)
  @observations -= Int(source is :observation)
  @uses -= 1
  has_closed = entry.clusters.leave(edit rng)
  if has_closed {
    @opened.add(position, -1)
    @clusters -= 1
  } else {
    @joined.add(position, -1)
  }

  if entry.clusters.uses == 0 {
    @entries.swap_remove(category)
    @joined.swap_remove(position)
    @opened.swap_remove(position)
  }

  proof totals_are_ordered(@entries.values())
  has_closed
}

// Tries to split one of a category's clusters in two, and returns true if it did. `supply` is the
// chance that the parent would answer a request with that category.
pub fn Tally.try_split(edit self, category: Category, supply: F64, edit rng: Rng) -> Bool {
  proved require @parent is not none
  claim @is_changed_by(old self, category, 0, 0, Int(result))

  position = @entries.position(category) else return false
  pull = (@settings.concentration + @settings.discount * F64(@clusters)) * supply
  edit entry = @entries.value_at(position)
  has_split = entry.clusters.try_split(@settings.discount, pull, edit rng)
  if has_split {
    @joined.add(position, -1)
    @opened.add(position, 1)
    @clusters += 1
  }

  proof totals_are_ordered(@entries.values())
  has_split
}

// The same for merging two of its clusters. With a supply of 0, it always does.
pub fn Tally.try_merge(edit self, category: Category, supply: F64, edit rng: Rng) -> Bool {
  proved require @clusters_of(category) >= 2
  claim @is_changed_by(old self, category, 0, 0, -Int(result))

  position = @entries.position(category) else panic("a category that has clusters is in use")
  pull = (@settings.concentration + @settings.discount * F64(@clusters - 1)) * supply
  edit entry = @entries.value_at(position)
  has_merged = entry.clusters.try_merge(@settings.discount, pull, edit rng)
  if has_merged {
    @opened.add(position, -1)
    @joined.add(position, 1)
    @clusters -= 1
  }

  proof totals_are_ordered(@entries.values())
  has_merged
}

// At a use every nanosecond, it would take two years to get here.
pub fn out_of_room() -> never { panic("a count has passed 2^56") }

pub spec fn Tally.has_use(self, category: Category, source: Source) -> Bool {
  match source {
    :observation => @observations_of(category) > 0
    :request => @uses_of(category) > @observations_of(category)
  }
}

// This category's three counts differ from `before` by these amounts, and nothing else differs.
pub spec fn Tally.is_changed_by(
  self,
  before: Tally,
  category: Category,
  observations: Int,
  uses: Int,
  clusters: Int,
) -> Bool {
  @parent == before.parent and identical(@settings, before.settings) and every other: Category {
    @observations_of(other)
        == before.observations_of(other) + if other == category { observations } else { 0 }
      and @uses_of(other) == before.uses_of(other) + if other == category { uses } else { 0 }
      and @clusters_of(other)
        == before.clusters_of(other) + if other == category { clusters } else { 0 }
  }
}

proof fn totals_are_ordered(entries: [Entry]) {
  require every entry in entries { 0 <= entry.observations <= entry.clusters.uses }
  claim 0 <= entries.sum(entry => entry.observations) <= entries.sum(entry => entry.clusters.uses)
  claim 0
    <= entries.sum(entry => entry.clusters.number)
    <= entries.sum(entry => entry.clusters.uses)
}
