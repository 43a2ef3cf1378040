// Counts how often the ranges of a plan and of a target hold, after a fit with the default rounds.
// MEASUREMENTS.md's table for plans is what this prints.

import parallel
import pitmanyor { Assuming, root }
import random
import ../tests/trials { Trial }

const trials_per_case = 200
const target = 20
const limit = 20_000

data Outcome { holds_plan: Bool, holds_wait: Bool }

// There's one for each way of taking the settings.
fn outcomes_of(children: Int, observations: Int, index: Int) -> List<Outcome> {
  var rng = random.stream(1, index), trial = Trial.usual()
  _ = trial.seed([children], observations, edit rng)
  trial.process.fit(edit rng, :by_depth)

  (plan, period) = (trial.plan(10 * observations), trial.plan(10))
  Assuming.all.map(assuming => {
    estimate = trial.process.forecast_plan(plan, root, edit rng, assuming: assuming)
    wait = trial.process.time_to_target(period, root, target, limit, edit rng, assuming: assuming)
    Outcome {
      holds_plan: trial.holds_plan(estimate, plan, edit rng),
      holds_wait: trial.holds_wait(wait, period, target, limit, edit rng),
    }
  })
}

fn main() -> u8 {
  var are_all_good = true
  for (children, observations) in [(3, 100), (8, 1000)] {
    trials =
      parallel.filled_by(trials_per_case, index => outcomes_of(children, observations, index))
    Console.print("{children} children of {observations}:")
    for at, assuming in Assuming.all {
      plans = trials.count(outcomes => outcomes[at].holds_plan)
      waits = trials.count(outcomes => outcomes[at].holds_wait)
      Console.print("  {assuming.name}: plan {plans}, target {waits}")
      if assuming is :plausible_settings {
        are_all_good = are_all_good and 165 <= plans <= 195 and 165 <= waits <= 195
      }
    }
  }

  if are_all_good { 0 } else { 1 }
}
