// Checks the README's advice on seeding, at a real size. It draws from a process, seeds another
// with the results in some order, and compares the chances that the two then give. The table for
// resampling in MEASUREMENTS.md is what this prints.

import pitmanyor { Group, Process, Settings, root }
import random { Rng }

const draws_per_group = 20_000

// One source's chances are a few percent from the next one's, so the errors are averaged.
const sources = 6

// No order is right without resampling, not even a shuffled one.
const advised_resamples = 100

// This is how far the README says that the chances may be from the source's, once they've settled.
const tolerance = 0.05

type Order =
  | shuffled
  | group_by_group
  // As when seeding from a table of counts.
  | word_by_word
  // They're shuffled, but come after other observations that are then withdrawn.
  | after_mistakes

data Observation { group: Group, word: Int }

// A process that drew some observations, and the first group that it drew them in.
data Source { process: Process<Int>, first: Group, drawn: List<Observation> }

// How far the first group's chances are from the source's, as fractions of those.
data Errors { novelty: F64 = 0.0, borrowing: F64 = 0.0 }

fn empty_process() -> Process<Int> {
  var process = Process<Int>.new(Settings.new(0.7, 30.0))
  for _ in 0..3 { _ = process.add_group(root, Settings.new(0.6, 20.0)) }
  process
}

fn new_source(edit rng: Rng) -> Source {
  var process = empty_process(), drawn = List<Observation>()
  groups = process.all_groups()
  for group in groups[1..] {
    for _ in 0..draws_per_group {
      drawn.push(Observation { group, word: process.draw(group, edit rng).id })
    }
  }

  Source { process, first: groups[1], drawn }
}

fn seeded(source: Source, order: Order, edit rng: Rng) -> Process<Int> {
  var process = empty_process(), observations = copy source.drawn
  match order {
    :shuffled | :after_mistakes => rng.shuffle(edit observations)
    :group_by_group => {}
    :word_by_word => observations.sort_by(observation => observation.word)
  }

  // No drawn word is negative.
  mistakes = if order is :after_mistakes { draws_per_group } else { 0 }
  for n in 1..=mistakes { process.observe(root, -n, edit rng) }
  for observation in observations {
    process.observe(observation.group, observation.word, edit rng)
  }

  for n in 1..=mistakes { process.withdraw(root, -n, edit rng) }
  process
}

// The chance that a group's next draw is a word that only other groups have.
fn borrowing(process: Process<Int>, group: Group) -> F64 {
  var total = 0.0
  for category in process.categories(root) {
    if process.counts(group, category).uses == 0 { total += process.probability(group, category) }
  }

  total
}

// The mean errors after each of these numbers of resamples, which are in rising order.
fn mean_errors(order: Order, stages: [Int]) -> List<Errors> {
  var errors = List.filled(stages.size, Errors {})
  for seed in 1..=sources {
    var rng = random.new(u64(seed)), done = 0
    source = new_source(edit rng)
    (truth, group) = (source.process, source.first)
    var process = seeded(source, order, edit rng)
    for at, resamples in stages {
      for _ in done..resamples { process.resample(edit rng) }
      done = resamples
      errors[at].novelty += (process.novelty(group) / truth.novelty(group) - 1.0) / F64(sources)
      errors[at].borrowing += (borrowing(process, group) / borrowing(truth, group) - 1.0)
        / F64(sources)
    }
  }

  errors
}

fn percent(fraction: F64) -> Text { "{(100.0 * fraction).to_fixed(1)}%" }

fn main() {
  stages = [0, 5, 40, advised_resamples]
  for order in Order.all {
    for at, errors in mean_errors(order, stages) {
      Console.print(
        "{order.name}, {stages[at]} resamples: novelty {percent(errors.novelty)}, borrowing {percent(errors.borrowing)}"
      )

      if stages[at] < advised_resamples { continue }
      if not (errors.novelty.abs() <= tolerance and errors.borrowing.abs() <= tolerance) {
        panic("expected the chances to have settled")
      }
    }
  }
}
