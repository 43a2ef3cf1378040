// Forecasts new categories by simulating a group's next draws many times. With no spreads, the
// settings count as exact.

part forecast_plans

import random { Rng }
import ./future { Future }
import ./hierarchy
import ./plans { Branch, Line }
import ./plausible { Spreads }
import ./tally { Tally }

// How many runs to simulate. The error in a mean falls with the square root of this.
pub type Runs = Int where it >= 1

// What a forecast takes the settings to be.
pub type Assuming =
  // Those that were fitted could be any that the fit found plausible. The others are exact.
  | plausible_settings
  // All of them are exact, which makes a range too narrow after a fit.
  | exact_settings

// The spread of a number over the simulated runs.
pub type Estimate { sorted: List<Int> } where sorted.size >= 1

pub fn Estimate.mean(self) -> F64 {
  var total = 0.0
  for outcome in @sorted { total += F64(outcome) }
  total / F64(@sorted.size)
}

// The least outcome that this fraction of the runs didn't exceed. So 0.5 gives the median, and 0.05
// and 0.95 give a range that has at least nine runs in ten.
pub fn Estimate.quantile(self, fraction: F64) -> Int {
  require 0.0 <= fraction <= 1.0
  claim @sorted.has(result)

  @sorted[rank_of(fraction, @sorted.size)]
}

// Where a quantile is among this many sorted runs. If no earlier run is enough, the last one is.
fn rank_of(fraction: F64, runs: Runs) -> Int {
  (runs - 1).partition_point(at => F64(at + 1) / F64(runs) < fraction)
}

pub data Forecast {
  // Categories that the group doesn't use yet, whether or not another group does.
  new_to_group: Estimate,
  // Those of them that no group has.
  fresh: Estimate,
}

// A forecast is a plan for one group, with what it borrows and what's fresh counted apart.
pub fn simulate_draws(
  groups: [Tally],
  spreads: Spreads,
  group: Size,
  draws: Size,
  runs: Runs,
  edit rng: Rng,
) -> Forecast {
  proved require hierarchy.is_tree(groups) and group < groups.size
  claim result.new_to_group.is_at_most(draws) and result.fresh.is_at_most(draws)

  branch = Branch.alone(group, draws)
  var new_to_group = List<Int>(), fresh = List<Int>()
  for _ in 0..runs {
    var future = Future.new(groups, spreads, branch, edit rng)
    gains = future.brings(groups, spreads, branch, 1, edit rng)
    new_to_group.push(gains.total())
    fresh.push(gains.fresh)
  }

  Forecast {
    new_to_group: Estimate { sorted: new_to_group.sorted() },
    fresh: Estimate { sorted: fresh.sorted() },
  }
}

// No run's outcome is negative, or more than this.
pub spec fn Estimate.is_at_most(self, limit: Int) -> Bool {
  every outcome in @sorted { 0 <= outcome <= limit }
}
