// Forecasts new categories by simulating a group's next draws many times.
//
// A run doesn't copy the groups, or track which category most draws were. All that it adds belongs
// to categories that the group has met by then, so only a draw that joins what was there at the
// start can find an old category that's new to the group.

part forecast_plans, forecast_scenarios

import random { Rng }
import ./future { Future }
import ./hierarchy
import ./plans { Branch, Line }
import ./plausible { Scenario, Spreads, State }
import ./tally { Category, Tally }
import ./urn { Urn }

// How many runs to simulate. The error in a mean falls with the square root of this.
pub type Runs = Int where it >= 1

// What a forecast takes the settings to be.
pub type Assuming =
  // Those that were fitted could be any that the fit found plausible. The others are exact.
  | plausible_settings
  // All of them are exact, which makes a range too narrow after a fit.
  | exact_settings

// The spread of a number over the simulated runs.
pub type Estimate { sorted: List<Int> } where sorted.size >= 1

pub fn Estimate.mean(self) -> F64 {
  var total = 0.0
  for outcome in @sorted { total += F64(outcome) }
  total / F64(@sorted.size)
}

// The least outcome that this fraction of the runs didn't exceed. So 0.5 gives the median, and 0.05
// and 0.95 give a range that has at least nine runs in ten.
pub fn Estimate.quantile(self, fraction: F64) -> Int {
  require 0.0 <= fraction <= 1.0
  claim @sorted.has(result)

  @sorted[rank_of(fraction, @sorted.size)]
}

// Where a quantile is among this many sorted runs. If no earlier run is enough, the last one is.
fn rank_of(fraction: F64, runs: Runs) -> Int {
  (runs - 1).partition_point(at => F64(at + 1) / F64(runs) < fraction)
}

pub data Forecast {
  // Categories that the group doesn't use yet, whether or not another group does.
  new_to_group: Estimate,
  // Those of them that no group has.
  fresh: Estimate,
}

// A group's totals, as they grow during one run.
type Level { group: Size, uses: Int, clusters: Int }

type Run { ancestors: List<Level>, borrowed: Set<Category> = Set(), fresh: Int = 0 }

// Takes all the settings as exact.
pub fn simulate_draws(
  groups: [Tally],
  group: Size,
  draws: Size,
  runs: Runs,
  edit rng: Rng,
) -> Forecast {
  proved require hierarchy.is_tree(groups) and group < groups.size
  claim result.new_to_group.is_at_most(draws) and result.fresh.is_at_most(draws)

  ancestors = ancestors_of(groups, group)
  var new_to_group = List<Int>(), fresh = List<Int>()
  for _ in 0..runs {
    var run = Run { ancestors }
    for answered in 0..count_requests(groups[group], draws, edit rng) {
      invariant 0 <= run.fresh and run.borrowed.size + run.fresh <= answered

      run.answer_request(groups, group, proof_only(answered), edit rng)
    }

    new_to_group.push(run.borrowed.size + run.fresh)
    fresh.push(run.fresh)
  }

  Forecast {
    new_to_group: Estimate { sorted: new_to_group.sorted() },
    fresh: Estimate { sorted: fresh.sorted() },
  }
}

// The group's parent comes first, and the root last.
fn ancestors_of(groups: [Tally], group: Size) -> List<Level> {
  proved require hierarchy.is_tree(groups) and group < groups.size
  claim have_grown(result, groups, 0)

  var ancestors = List<Level>(), at = group
  loop {
    decreases at

    at = groups[at].parent else return ancestors
    ancestors.push(Level { group: at, uses: groups[at].uses, clusters: groups[at].clusters })
  }
}

// Simulates how many of a group's next draws open a cluster, without visiting the others.
fn count_requests(tally: Tally, draws: Size, edit rng: Rng) -> Int {
  claim 0 <= result <= draws

  urn.count_successes(draws, edit rng, (done, requests) => {
    tally.settings.opening_chance(tally.uses + done, tally.clusters + requests)
  })
}

// `answered` is the number of requests that came before this one in the run.
fn Run.answer_request(
  edit self,
  groups: [Tally],
  group: Size,
  answered: ProofOnly<Size>,
  edit rng: Rng,
) {
  proved require group < groups.size and have_grown(@ancestors, groups, answered)
  proved require 0 <= @fresh <= answered
  claim have_grown(@ancestors, groups, answered + 1)
  claim @fresh >= old @fresh and @borrowed.size + @fresh <= old @borrowed.size + old @fresh + 1

  for edit level in @ancestors {
    start = groups[level.group]
    opening_chance = start.settings.opening_chance(level.uses, level.clusters)
    weight = start.settings.weight(level.uses, level.clusters)
    level.uses += 1
    if rng.chance(opening_chance) {
      level.clusters += 1
      continue
    }

    if joins_old_cluster(start, weight, edit rng) {
      category = start.choose(edit rng)
      if not groups[group].has(category) { @borrowed.add(category) }
    }

    return
  }

  @fresh += 1
}

// Whether a draw joins a cluster that `start` had, given that it joins one of this weight in all.
fn joins_old_cluster(start: Tally, weight: F64, edit rng: Rng) -> Bool {
  // A group that started empty has no weight, so nothing is ever chosen from it.
  claim if result { start.uses > 0 }

  rng.chance(start.settings.weight(start.uses, start.clusters) / weight)
}

// No run's outcome is negative, or more than this.
pub spec fn Estimate.is_at_most(self, limit: Int) -> Bool {
  every outcome in @sorted { 0 <= outcome <= limit }
}

// Each level is one of the groups, and has had no more than this many requests since the start.
spec fn have_grown(levels: [Level], groups: [Tally], requests: Int) -> Bool {
  every level in levels {
    level.group < groups.size
      and 0 <= level.clusters <= level.uses <= groups[level.group].uses + requests
  }
}
