// Fits five groups of 20,000 observations from several starts, and compares the first one's mean
// forecast with the source's own. MEASUREMENTS.md's figures for starts are what this prints.

import parallel
import pitmanyor { Settings }
import random
import ../tests/trials { Trial }

const data_sets = 12

data Outcome { fitted: F64, right: F64, is_settled: Bool }

fn outcome_of(start: Settings, index: Int) -> Outcome {
  var rng = random.stream(1, index)
  var trial = Trial.new(Settings.new(0.5, 10.0), Settings.new(0.5, 5.0), start)
  group = trial.seed([5], 20_000, edit rng)
  progress = trial.process.fit(edit rng, :by_depth)
  Outcome {
    fitted: trial.process.forecast(group, 200_000, edit rng).new_to_group.mean(),
    right: trial.source.forecast(group, 200_000, edit rng).new_to_group.mean(),
    is_settled: progress is :settled,
  }
}

fn main() -> u8 {
  var are_all_good = true
  for (discount, concentration) in [(0.5, 1.0), (0.0, 100_000.0), (0.5, 1000.0), (0.0, 0.001)] {
    start = Settings.new(discount, concentration)
    outcomes = parallel.filled_by(data_sets, index => outcome_of(start, index))
    var fitted = 0.0, right = 0.0
    for outcome in outcomes {
      fitted += outcome.fitted / F64(data_sets)
      right += outcome.right / F64(data_sets)
    }

    settled = outcomes.count(outcome => outcome.is_settled)
    Console.print("From ({discount}, {concentration}):")
    Console.print("  {fitted.to_fixed(1)}, the source {right.to_fixed(1)}, settled {settled}")
    are_all_good = are_all_good and fitted.is_near(right, right / 10.0)
  }

  if are_all_good { 0 } else { 1 }
}
