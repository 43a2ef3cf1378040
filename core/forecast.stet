// Forecasts new categories by simulating a plan of draws many times. Each run is one Future. With
// no spreads, the settings count as exact.

import random { Rng }
import ./future { Future }
import ./hierarchy
import ./plans { Branch, Line }
import ./plausible { Spreads }
import ./tally { Tally }

// How many runs to simulate. The error in a mean falls with the square root of this.
pub type Runs = Int where it >= 1

// What a forecast takes the settings to be.
pub type Assuming =
  // Those that were fitted could be any that the fit found plausible. The others are exact.
  | plausible_settings
  // All of them are exact, which makes a range too narrow after a fit.
  | exact_settings

// The spread of a number over the simulated runs.
pub type Estimate { sorted: List<Int> } where sorted.size >= 1

pub fn Estimate.mean(self) -> F64 {
  var total = 0.0
  for outcome in @sorted { total += F64(outcome) }
  total / F64(@sorted.size)
}

// The least outcome that this fraction of the runs didn't exceed. So 0.5 gives the median, and 0.05
// and 0.95 give a range that has at least nine runs in ten.
pub fn Estimate.quantile(self, fraction: F64) -> Int {
  require 0.0 <= fraction <= 1.0
  claim @sorted.has(result)

  @sorted[rank_of(fraction, @sorted.size)]
}

pub data Forecast {
  // Categories that the group doesn't use yet, whether or not another group does.
  new_to_group: Estimate,
  // Those of them that no group has.
  fresh: Estimate,
}

// How many periods a target takes, over the simulated runs. It has no mean, which can be infinite.
pub type Wait { runs: Runs, reached: List<Int> }

// The share of the runs that reached the target within the limit.
pub fn Wait.share_reached(self) -> F64 { F64(@reached.size) / F64(@runs) }

// The fewest periods that were enough for this fraction of the runs, or none if that's not within
// the limit. Runs that didn't reach the target rank after all that did.
pub fn Wait.quantile(self, fraction: F64) -> Int? {
  require 0.0 <= fraction <= 1.0
  claim if result is some(periods) { @reached.has(periods) }

  @reached.get(rank_of(fraction, @runs))
}

// Where a quantile is among this many sorted runs. If no earlier run is enough, the last one is.
fn rank_of(fraction: F64, runs: Runs) -> Int {
  (runs - 1).partition_point(at => F64(at + 1) / F64(runs) < fraction)
}

// What one period of a plan would bring a group.
pub fn simulate_plan(
  groups: [Tally],
  spreads: Spreads,
  plan: [Line],
  group: Size,
  runs: Runs,
  edit rng: Rng,
) -> Estimate {
  proved require hierarchy.is_tree(groups) and group < groups.size
  proved require plans.is_valid(plan, groups.size) and plans.total_draws(plan) <= 1 << 56
  claim result.is_at_most(plans.draws_within(groups, plan, group))

  branch = Branch.of(groups, plan, group)
  var outcomes = List<Int>()
  for _ in 0..runs {
    var future = Future.new(groups, spreads, branch, edit rng)
    outcomes.push(future.brings(1, edit rng).total())
  }

  Estimate { sorted: outcomes.sorted() }
}

// A forecast is a plan for one group, with what it borrows and what's fresh counted apart.
pub fn simulate_draws(
  groups: [Tally],
  spreads: Spreads,
  group: Size,
  draws: Size,
  runs: Runs,
  edit rng: Rng,
) -> Forecast {
  proved require hierarchy.is_tree(groups) and group < groups.size
  claim result.new_to_group.is_at_most(draws) and result.fresh.is_at_most(draws)

  branch = Branch.alone(group, draws)
  var new_to_group = List<Int>(), fresh = List<Int>()
  for _ in 0..runs {
    var future = Future.new(groups, spreads, branch, edit rng)
    gains = future.brings(1, edit rng)
    new_to_group.push(gains.total())
    fresh.push(gains.fresh)
  }

  Forecast {
    new_to_group: Estimate { sorted: new_to_group.sorted() },
    fresh: Estimate { sorted: fresh.sorted() },
  }
}

// How many periods of a plan would bring a group the target.
pub fn simulate_wait(
  groups: [Tally],
  spreads: Spreads,
  plan: [Line],
  group: Size,
  target: Int,
  limit: Int,
  runs: Runs,
  edit rng: Rng,
) -> Wait {
  proved require hierarchy.is_tree(groups) and group < groups.size
  proved require plans.is_valid(plan, groups.size) and plans.total_draws(plan) * limit <= 1 << 56
  proved require target >= 0 and limit >= 0
  claim result.is_at_most(limit) and (target > 0 or result.is_always_zero())
  claim result.leaves_time_for(target, plans.draws_within(groups, plan, group))

  if target == 0 {
    var reached = List<Int>()
    for _ in 0..runs { reached.push(0) }
    return Wait { runs, reached }
  }

  if limit == 0 { return Wait { runs, reached: [] } }
  branch = Branch.of(groups, plan, group)
  if branch.draws == 0 { return Wait { runs, reached: [] } }

  var reached = List<Int>()
  for _ in 0..runs {
    var future = Future.new(groups, spreads, branch, edit rng)
    periods = future.periods_until(target, limit, edit rng)
    if periods is some(needed) { reached.push(needed) }
  }

  Wait { runs, reached: reached.sorted() }
}

// No run's outcome is negative, or more than this.
pub spec fn Estimate.is_at_most(self, limit: Int) -> Bool {
  every outcome in @sorted { 0 <= outcome <= limit }
}

// No run's periods are negative, or more than this.
pub spec fn Wait.is_at_most(self, limit: Int) -> Bool {
  every periods in @reached { 0 <= periods <= limit }
}

// Every run reached its target, and took no periods.
pub spec fn Wait.is_always_zero(self) -> Bool { @reached.size == @runs and @is_at_most(0) }

// No run reached the target with fewer draws than that, where each period has this many.
pub spec fn Wait.leaves_time_for(self, target: Int, draws: Int) -> Bool {
  every periods in @reached { target <= draws * periods }
}
