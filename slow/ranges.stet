// Counts how often a range holds after a fit with the default rounds. MEASUREMENTS.md's table of
// ranges is what this prints. It takes about ten minutes on four cores.

import parallel
import pitmanyor { Sharing }
import random
import ../tests/trials { Held, Trial }

const trials_per_case = 200

// `children` is how many a group has, at each level.
data Case { children: List<Int>, observations: Int, sharing: Sharing, fewest_settled: Int = 0 }

const cases: List<Case> = [
  Case { children: [], observations: 100, sharing: :separate, fewest_settled: 200 },
  Case { children: [], observations: 1000, sharing: :separate, fewest_settled: 200 },
  Case { children: [3], observations: 100, sharing: :separate, fewest_settled: 180 },
  Case { children: [3], observations: 100, sharing: :by_depth, fewest_settled: 180 },
  Case { children: [3], observations: 1000, sharing: :by_depth, fewest_settled: 180 },
  Case { children: [1], observations: 1000, sharing: :separate },
]

// `exact` is for the ranges that take the fitted settings as exact.
data Outcome { held: Held, exact: Held, is_settled: Bool }

fn outcome_of(case: Case, index: Int) -> Outcome {
  var rng = random.stream(1, index), trial = Trial.usual(), held = Held {}, exact = Held {}
  group = trial.seed(case.children, case.observations, edit rng)
  progress = trial.process.fit(edit rng, case.sharing)

  draws = 10 * case.observations
  var twin = copy trial
  trial.judge(trial.process.forecast(group, draws, edit rng), group, draws, edit held, edit rng)
  narrow = twin.process.forecast(group, draws, edit rng, assuming: :exact_settings)
  twin.judge(narrow, group, draws, edit exact, edit rng)
  Outcome { held, exact, is_settled: progress is :settled }
}

fn main() -> u8 {
  var are_all_good = true
  for case in cases {
    outcomes = parallel.filled_by(trials_per_case, index => outcome_of(case, index))
    new_to_group = outcomes.sum(outcome => outcome.held.new_to_group)
    fresh = outcomes.sum(outcome => outcome.held.fresh)
    exact = outcomes.sum(outcome => outcome.exact.new_to_group)
    settled = outcomes.count(outcome => outcome.is_settled)
    Console.print("{case.children} of {case.observations}, {case.sharing.name}:")
    Console.print(
      "  new_to_group {new_to_group}, fresh {fresh}, as exact {exact}, settled {settled}"
    )

    is_good = 160 <= new_to_group <= 196 and 160 <= fresh <= 196 and settled >= case.fewest_settled
    are_all_good = are_all_good and is_good
  }

  if are_all_good { 0 } else { 1 }
}
