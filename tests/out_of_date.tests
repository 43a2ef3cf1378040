// Checks when a group's fit is said to be out of date.

import pitmanyor { Group, Process, Settings, Sharing, root }
import random { Rng }
import ./helpers { picked, usual }
import ./trials { Trial }

fn out_of_date(process: Process<Int>) -> List<Group> {
  process.all_groups().filter(group => process.is_fit_out_of_date(group))
}

test "a group whose text is replaced is out of date until the next fit, and no other is" {
  set_time_limit(120s)
  var rng = random.new(1), trial = Trial.usual()
  a = trial.seed([3], 0, edit rng)
  for n in 1..=20_000 { trial.process.observe(a, -n, edit rng) }
  for group in trial.process.all_groups()[2..] { trial.feed(group, 20_000, edit rng) }
  trial.process.fit(edit rng)
  expect out_of_date(trial.process).is_empty()

  trial.process.empty_group(a, edit rng)
  trial.feed(a, 20_000, edit rng)
  for _ in 0..100 { trial.process.resample(edit rng) }
  expect out_of_date(trial.process) == [a]

  trial.process.fit(edit rng)
  expect out_of_date(trial.process).is_empty()
}

test "a fit is out of date once over half of the data is new, but given settings never are" {
  var rng = random.new(1), trial = Trial.usual()
  child = trial.seed([1], 50, edit rng)
  expect out_of_date(trial.process).is_empty()

  trial.process.fit(edit rng)
  trial.feed(child, 50, edit rng)
  var Trial { process, start, .. } = trial
  expect out_of_date(process).is_empty()

  _ = process.draw(child, edit rng)
  expect out_of_date(process) == [root, child]

  process.set_settings(child, start)
  expect out_of_date(process) == [root]

  late = process.add_group(root, start)
  for n in 0..10 { process.observe(late, n, edit rng) }
  expect out_of_date(process) == [root]
}

// A fitted root, and its only child, which has 50 observations.
fn fitted_child(edit rng: Rng) -> (Process<Int>, Group) {
  var process = Process<Int>.new(usual())
  child = process.add_group(root, usual())
  for n in 0..50 { process.observe(child, n.isqrt(), edit rng) }
  process.fit(edit rng)
  (process, child)
}

test "what's been added counts even if it's withdrawn again" {
  var rng = random.new(1)
  var (process, child) = fitted_child(edit rng)
  label = each(0, 99)
  for _ in 0..26 {
    expect out_of_date(process).is_empty()
    process.observe(child, label, edit rng)
    process.withdraw(child, label, edit rng)
  }

  expect out_of_date(process) == [root, child]
}

test "taking data out alone never makes a fit out of date" {
  var rng = random.new(1)
  var (process, child) = fitted_child(edit rng)
  process.empty_group(child, edit rng)
  expect out_of_date(process).is_empty()

  process.observe(child, 0, edit rng)
  expect out_of_date(process) == [root, child]
}

// A step's first number picks a group, and its second a label.
type Step =
  | add_group(u8)
  | draw(u8)
  | observe(u8, u8)
  | observe_new(u8)
  | observe_category(u8, u8)
  | withdraw(u8, u8)
  | empty_group(u8)
  | set_settings(u8)
  | resample
  | fit(Sharing)

// The groups from this one up to the root.
fn path_from(process: Process<Int>, group: Group) -> List<Group> {
  var path: List<Group> = [group]
  while process.parent(path[path.size - 1]) is some(parent) { path.push(parent) }
  path
}

fn count_observed(process: Process<Int>, top: Group) -> Int {
  below = process.all_groups().filter(group => path_from(process, group).has(top))
  below.sum(group => process.totals(group).observations)
}

// Those that have two observations in or below them, or share their settings with one that has.
fn groups_to_fit(process: Process<Int>, sharing: Sharing) -> List<Group> {
  process.all_groups().filter(group => process.all_groups().any(other => {
    is_level = path_from(process, other).size == path_from(process, group).size
    (other == group or (sharing is :by_depth and is_level)) and count_observed(process, other) >= 2
  }))
}

test "it agrees with a plain list of what's been added" (seed: u8, steps: List<Step>) {
  set_time_limit(120s)
  var rng = random.new(seed), trial = Trial.usual()
  _ = trial.seed([2, 1], 2, edit rng)
  var Trial { process, start, .. } = trial
  var fitted = List<Group>(), added = List<Group>()
  for step in [Step.fit(:separate)] + steps {
    groups = process.all_groups()
    match step {
      :add_group(pick) => _ = process.add_group(picked(groups, pick), start)
      :draw(pick) => {
        _ = process.draw(picked(groups, pick), edit rng)
        added.push(picked(groups, pick))
      }
      :observe(pick, label) => {
        process.observe(picked(groups, pick), label % 3, edit rng)
        added.push(picked(groups, pick))
      }
      :observe_new(pick) => {
        _ = process.observe_new(picked(groups, pick), edit rng)
        added.push(picked(groups, pick))
      }
      :observe_category(pick, id) => {
        category = pitmanyor.Category { id: id % 4 }
        process.observe_category(picked(groups, pick), category, edit rng) catch _ {}
        if process.has(category) { added.push(picked(groups, pick)) }
      }
      :withdraw(pick, label) => process.withdraw(
        picked(groups, pick),
        label % 3,
        edit rng,
      ) catch _ {}
      :empty_group(pick) => process.empty_group(picked(groups, pick), edit rng)
      :set_settings(pick) => {
        process.set_settings(picked(groups, pick), start)
        fitted.retain(group => group != picked(groups, pick))
      }
      :resample => process.resample(edit rng)
      :fit(sharing) => {
        process.fit(edit rng, sharing, rounds: 1)
        (fitted, added) = (groups_to_fit(process, sharing), [])
      }
    }

    expect out_of_date(process) == fitted.filter(top => {
      2 * added.count(group => path_from(process, group).has(top)) > count_observed(process, top)
    })
  }
}
