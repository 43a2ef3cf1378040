// Counts how often a long forecast's range holds, after many tiny groups are fitted by depth.
// MEASUREMENTS.md's table for tiny groups is what this prints. It takes about three minutes on four
// cores.

import parallel
import pitmanyor { Settings }
import random
import ../tests/trials { Held, Trial }

const draws = 1000

// The limits are for the ranges that held, and for their mean start, end and width.
data Case {
  children: Int,
  observations: Int,
  made_by: (F64, F64) = (0.5, 5.0),
  trials: Int = 100,
  fewest_held: Int = 0,
  limits: (Int, Int, Int) = (draws, draws, draws),
}

const cases: List<Case> = [
  Case { children: 50_000, observations: 2, trials: 40, fewest_held: 34, limits: (35, 200, draws) },
  Case { children: 2000, observations: 5, fewest_held: 82, limits: (draws, draws, 60) },
  Case { children: 50_000, observations: 2, made_by: (0.0, 11.0), trials: 40 },
  Case { children: 2000, observations: 5, made_by: (0.8, 50.0) },
]

data Outcome { held: Int, low: Int, high: Int, brought: Int }

fn outcome_of(case: Case, index: Int) -> Outcome {
  var rng = random.stream(1, index), trial = Trial.usual(), held = Held {}
  trial.made_by = Settings.new(case.made_by.0, case.made_by.1)
  group = trial.seed([case.children], case.observations, edit rng)
  trial.process.fit(edit rng, :by_depth)

  forecast = trial.process.forecast(group, draws, edit rng)
  before = trial.source.category_count(group)
  trial.judge(forecast, group, draws, edit held, edit rng)
  Outcome {
    held: held.new_to_group,
    low: forecast.new_to_group.quantile(0.05),
    high: forecast.new_to_group.quantile(0.95),
    brought: trial.source.category_count(group) - before,
  }
}

fn main() -> u8 {
  var are_all_good = true
  for case in cases {
    outcomes = parallel.filled_by(case.trials, index => outcome_of(case, index))
    held = outcomes.sum(outcome => outcome.held)
    low = outcomes.sum(outcome => outcome.low) / case.trials
    high = outcomes.sum(outcome => outcome.high) / case.trials
    brought = outcomes.sum(outcome => outcome.brought) / case.trials
    Console.print("{case.children} of {case.observations}, from {case.made_by}:")
    Console.print("  held {held} of {case.trials}, range {low} to {high}, outcome {brought}")

    is_narrow = low < case.limits.0 and high < case.limits.1 and high - low < case.limits.2
    are_all_good = are_all_good and held >= case.fewest_held and is_narrow
  }

  if are_all_good { 0 } else { 1 }
}
