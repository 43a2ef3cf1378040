// Forecasts for a plan of draws in several groups. With no spreads, the settings count as exact.

part of forecast

// How many periods a target takes, over the simulated runs. It has no mean, which can be infinite.
pub type Wait { runs: Runs, reached: List<Int> }

// The share of the runs that reached the target within the limit.
pub fn Wait.share_reached(self) -> F64 { F64(@reached.size) / F64(@runs) }

// The fewest periods that were enough for this fraction of the runs, or none if that's not within
// the limit. Runs that didn't reach the target rank after all that did.
pub fn Wait.quantile(self, fraction: F64) -> Int? {
  require 0.0 <= fraction <= 1.0

  @reached.get(rank_of(fraction, @runs))
}

pub fn simulate_plan(
  groups: [Tally],
  spreads: Spreads,
  plan: [Line],
  group: Size,
  runs: Runs,
  edit rng: Rng,
) -> Estimate {
  proved require hierarchy.is_tree(groups) and group < groups.size

  branch = Branch.of(groups, plan, group)
  var outcomes = List<Int>()
  for _ in 0..runs {
    var future = Future.new(groups, spreads, branch, edit rng)
    outcomes.push(future.brings(groups, spreads, branch, 1, edit rng))
  }

  Estimate { sorted: outcomes.sorted() }
}

pub fn simulate_wait(
  groups: [Tally],
  spreads: Spreads,
  plan: [Line],
  group: Size,
  target: Int,
  limit: Int,
  runs: Runs,
  edit rng: Rng,
) -> Wait {
  proved require hierarchy.is_tree(groups) and group < groups.size

  if target == 0 {
    var reached = List<Int>()
    for _ in 0..runs { reached.push(0) }
    return Wait { runs, reached }
  }

  if limit == 0 { return Wait { runs, reached: [] } }
  branch = Branch.of(groups, plan, group)
  if branch.draws == 0 { return Wait { runs, reached: [] } }

  var reached = List<Int>()
  for _ in 0..runs {
    var future = Future.new(groups, spreads, branch, edit rng)
    periods = first_period(limit, (1 << 56) / branch.draws, periods => {
      future.brings(groups, spreads, branch, periods, edit rng) >= target
    })

    if periods is some(needed) { reached.push(needed) }
  }

  Wait { runs, reached: reached.sorted() }
}

// The first period that's enough, if it's within the limit. This doubles its guess and then halves
// the gap. It guesses up to `most` and not just to the limit, so that a run that reaches its target
// takes the same steps under any limit.
fn first_period(limit: Size, most: Size, is_enough: fn(Size) -> Bool) -> Size? {
  var too_few = 0, guess = 1
  while not is_enough(guess) {
    if guess >= limit { return none }
    (too_few, guess) = (guess, min(2 * guess, most))
  }

  periods = too_few + 1 + (guess - too_few - 1).partition_point(n => not is_enough(too_few + 1 + n))
  if periods <= limit { periods } else { none }
}
