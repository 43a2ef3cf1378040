// Small processes and helpers that several files of tests share. It has no tests of its own.

import pitmanyor { Estimate, Group, Process, Settings, root }
import random

// This many runs bring a mean or a share to within 0.01 of one that was worked out by hand.
pub const case_runs = 100_000

pub fn usual() -> Settings {
  Settings.new(0.5, 1.0) catch _ { panic("these settings are valid") }
}

// The item that a generated number stands for.
pub fn picked<T: Copy>(items: [T], pick: u8) -> T { items[Int(pick) % items.size] }

// Returns a root, and its two children.
pub fn siblings() -> (Process<Text>, Group, Group) {
  var process = Process<Text>.new(usual())
  (a, b) = (process.add_group(root, usual()), process.add_group(root, usual()))
  (process, a, b)
}

// `region` and `idle` are the root's children, and `a` and `b` are the region's. Only the root has
// observations.
pub data Services { process: Process<Text>, region: Group, idle: Group, a: Group, b: Group }

pub fn Services.new() -> Services {
  var rng = random.new(1), process = Process<Text>.new(usual())
  for word in ["a", "a", "a", "b"] { process.observe(root, word, edit rng) }
  (region, idle) = (process.add_group(root, usual()), process.add_group(root, usual()))
  (a, b) = (process.add_group(region, usual()), process.add_group(region, usual()))
  Services { process, region, idle, a, b }
}

// Four levels of groups that differ, and a plan with draws at every level. The last group is empty.
pub fn mixed_tree(history: Int) -> (Process<Text>, List<(Group, Int)>) {
  var rng = random.new(1), process = Process<Text>.new(Settings.new(0.4, 6.0))
  for (parent, discount, concentration) in [
    (0, 0.6, 3.0),
    (0, 0.0, 8.0),
    (1, 0.5, 4.0),
    (3, 0.8, 9.0),
    (1, 0.3, 20.0),
    (3, 0.7, -0.2),
  ] {
    _ = process.add_group(process.all_groups()[parent], Settings.new(discount, concentration))
  }

  groups = process.all_groups()
  for n in 0..history { _ = process.draw(groups[[0, 2, 4, 5, 5][n % 5]], edit rng) }
  (process, [(4, 3), (0, 1), (6, 2), (2, 2), (1, 1), (5, 2)].map(((at, n)) => (groups[at], n)))
}

// Each run's outcome, in an estimate of this many.
pub fn outcomes_of(estimate: Estimate, runs: Int) -> List<Int> {
  fractions_for(runs).map(fraction => estimate.quantile(fraction))
}

// The fractions whose quantiles are each of this many runs in turn.
pub fn fractions_for(runs: Int) -> List<F64> {
  List.filled_by(runs, at => (F64(at) + 0.5) / F64(runs))
}
