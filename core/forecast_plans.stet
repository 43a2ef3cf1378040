// Forecasts for a plan of draws in several groups.

part of forecast

// How many periods a target takes, over the simulated runs. It has no mean, which can be infinite.
pub type Wait { runs: Runs, reached: List<Int> }

// The share of the runs that reached the target within the limit.
pub fn Wait.share_reached(self) -> F64 { F64(@reached.size) / F64(@runs) }

// The fewest periods that were enough for this fraction of the runs, or none if that's not within
// the limit. Runs that didn't reach the target rank after all that did.
pub fn Wait.quantile(self, fraction: F64) -> Int? {
  require 0.0 <= fraction <= 1.0
  claim if result is some(periods) { @reached.has(periods) }

  @reached.get(rank_of(fraction, @runs))
}

pub fn simulate_plan(
  groups: [Tally],
  spreads: Spreads,
  plan: [Line],
  group: Size,
  runs: Runs,
  edit rng: Rng,
) -> Estimate {
  proved require hierarchy.is_tree(groups) and group < groups.size
  proved require plans.is_valid(plan, groups.size) and plans.total_of(plan) <= 1 << 56
  claim result.is_at_most(plans.draws_within(groups, plan, group))

  branch = Branch.of(groups, plan, group)
  var outcomes = List<Int>()
  for _ in 0..runs {
    var future = Future.new(groups, spreads, branch, edit rng)
    outcomes.push(future.brings(groups, spreads, branch, 1, edit rng).total())
  }

  Estimate { sorted: outcomes.sorted() }
}

pub fn simulate_wait(
  groups: [Tally],
  spreads: Spreads,
  plan: [Line],
  group: Size,
  target: Int,
  limit: Int,
  runs: Runs,
  edit rng: Rng,
) -> Wait {
  proved require hierarchy.is_tree(groups) and group < groups.size
  proved require plans.is_valid(plan, groups.size) and plans.total_of(plan) * limit <= 1 << 56
  proved require target >= 0 and limit >= 0
  claim result.is_at_most(limit) and (target > 0 or result.is_always_zero())
  claim result.leaves_time_for(target, plans.draws_within(groups, plan, group))

  if target == 0 {
    var reached = List<Int>()
    for _ in 0..runs { reached.push(0) }
    return Wait { runs, reached }
  }

  if limit == 0 { return Wait { runs, reached: [] } }
  branch = Branch.of(groups, plan, group)
  if branch.draws == 0 { return Wait { runs, reached: [] } }

  var reached = List<Int>()
  for _ in 0..runs {
    var future = Future.new(groups, spreads, branch, edit rng)
    periods = future.periods_until(groups, spreads, branch, target, limit, edit rng)
    if periods is some(needed) { reached.push(needed) }
  }

  Wait { runs, reached: reached.sorted() }
}

// No run's periods are negative, or more than this.
pub spec fn Wait.is_at_most(self, limit: Int) -> Bool {
  every periods in @reached { 0 <= periods <= limit }
}

// Every run reached its target, and took no periods.
pub spec fn Wait.is_always_zero(self) -> Bool { @reached.size == @runs and @is_at_most(0) }

// No run reached the target with fewer draws than that, where each period has this many.
pub spec fn Wait.leaves_time_for(self, target: Int, draws: Int) -> Bool {
  every periods in @reached { target <= draws * periods }
}
