// Fits a process again after it has changed, and compares a long forecast with the source's own.
// MEASUREMENTS.md's table of later fits is what this prints. It takes a few minutes on four cores.

import parallel
import pitmanyor { Group, Settings, Sharing }
import random { Rng }
import ../tests/trials { Removal, Trial }

data Outcome { ratio: F64, is_settled: Bool }

fn fit_again(edit trial: Trial, group: Group, sharing: Sharing, edit rng: Rng) -> Outcome {
  progress = trial.process.fit(edit rng, sharing)
  Outcome { ratio: trial.ratio(group, 200_000, edit rng), is_settled: progress is :settled }
}

fn after_late_guess(children: Int, observations: Int, index: Int) -> Outcome {
  var rng = random.stream(1, index), trial = Trial.usual()
  _ = trial.seed([children], observations, edit rng)
  trial.process.fit(edit rng, :by_depth)
  late = trial.add_child(Settings.new(0.0, 100_000.0))
  trial.feed(late, 20_000, edit rng)
  fit_again(edit trial, late, :by_depth, edit rng)
}

fn after_wrong_text(sharing: Sharing, removal: Removal, index: Int) -> Outcome {
  var rng = random.stream(1, index), trial = Trial.usual()
  first = trial.seed([3], 0, edit rng)
  trial.fit_wrong_list(20_000, sharing, edit rng)
  trial.take_all_out(removal, edit rng)
  for group in trial.process.all_groups()[1..] { trial.feed(group, 20_000, edit rng) }
  fit_again(edit trial, first, sharing, edit rng)
}

// Prints the outcomes, and returns whether enough settled, and all but two were within this factor.
fn report(what: Str, outcomes: [Outcome], fewest_settled: Int, factor: F64) -> Bool {
  settled = outcomes.count(outcome => outcome.is_settled)
  ratios = outcomes.map(outcome => outcome.ratio).sorted_by(ratio => ratio)
  range = "{ratios[0].to_fixed(2)} to {ratios[ratios.size - 1].to_fixed(2)}"
  Console.print("{what}: settled {settled} of {outcomes.size}, {range} times the source's")
  settled >= fewest_settled and ratios.count(ratio => not 1.0 / factor <= ratio <= factor) <= 2
}

fn main() -> u8 {
  var passes = List<Bool>()
  for (children, observations) in [(10, 5000), (3, 20_000)] {
    outcomes = parallel.filled_by(24, index => after_late_guess(children, observations, index))
    passes.push(report("A late guess beside {children} of {observations}", outcomes, 16, 1.35))
  }

  for sharing in Sharing.all {
    for removal in Removal.all {
      outcomes = parallel.filled_by(12, index => after_wrong_text(sharing, removal, index))
      passes.push(report("A wrong text, {removal.name}, {sharing.name}", outcomes, 7, 1.5))
    }
  }

  if passes.has(false) { 1 } else { 0 }
}
