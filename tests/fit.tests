// Fits settings to data that known settings made. guesses.tests and wrong_texts.tests check what a
// fit drops before it starts.

import pitmanyor { Group, Process, Settings, root }
import random
import ./helpers { usual }
import ./trials { Trial }

test "a lone root's settings are recovered" {
  discount = each(0.0, 0.3, 0.8)
  var rng = random.new(1), process = Process<Int>.new(Settings.new(discount, 50.0))
  for _ in 0..50_000 { _ = process.draw(root, edit rng) }

  process.set_settings(root, Settings.new(0.5, 1.0))
  process.fit(edit rng)
  expect process.settings(root).discount.is_near(discount, 0.04)
  expect process.settings(root).concentration.is_near(50.0, 25.0)
}

test "settings that many small groups share are recovered, from either side" {
  set_time_limit(120s)
  start = each(Settings.new(0.0, 0.1), Settings.new(0.95, 1000.0))
  var rng = random.new(1), trial = Trial.new(Settings.new(0.6, 20.0), Settings.new(0.3, 3.0), start)
  _ = trial.seed([100], 100, edit rng)
  var process = trial.process

  process.fit(edit rng, :by_depth, rounds: 60)
  children = process.all_groups()[1..].map(group => process.settings(group))
  expect children.all(settings => settings == children[0])
  expect children[0].discount.is_near(0.3, 0.08) and children[0].concentration.is_near(3.0, 1.0)
  expect process.settings(root).discount.is_near(0.6, 0.08)
}

test "groups that are fitted separately keep their differences" {
  set_time_limit(120s)
  var rng = random.new(1)
  children = [0.2, 0.5, 0.8].map(discount => Settings.new(discount, 10.0))
  var process =
    Trial.with_children(Settings.new(0.6, 20.0), children, usual(), 3000, edit rng).process

  process.fit(edit rng)
  for at, group in process.all_groups()[1..] {
    expect process.settings(group).discount.is_near(children[at].discount, 0.12)
  }
}

// One set of data gives a discount to about 0.04, and a concentration to a tenth at the lowest
// level and a half at the root. So the tests of three levels take the mean of several fits.
const data_sets = 4

fn mean_settings(fitted: [Process<Int>], group: Group) -> (F64, F64) {
  var discount = 0.0, concentration = 0.0
  for process in fitted {
    discount += process.settings(group).discount / F64(fitted.size)
    concentration += process.settings(group).concentration / F64(fitted.size)
  }

  (discount, concentration)
}

test "the settings of three levels are recovered, from either side" {
  set_time_limit(120s)
  start = each(Settings.new(0.0, 0.1), Settings.new(0.95, 1000.0))
  var rng = random.new(1), fitted = List<Process<Int>>()
  for _ in 0..data_sets {
    var trial = Trial.new(Settings.new(0.7, 30.0), Settings.new(0.3, 5.0), start)
    for _ in 0..10 {
      region = trial.add_group(root, Settings.new(0.5, 10.0), start)
      _ = trial.seed([10], 100, edit rng, top: region)
    }

    trial.process.fit(edit rng, :by_depth, rounds: 60)
    fitted.push(trial.process)
  }

  for group in fitted[0].all_groups() {
    (discount, concentration) = mean_settings(fitted, group)
    if group == root {
      expect discount.is_near(0.7, 0.09) and concentration.is_near(30.0, 25.0)
    } else if fitted[0].parent(group) == root {
      expect discount.is_near(0.5, 0.09) and concentration.is_near(10.0, 4.0)
    } else {
      expect discount.is_near(0.3, 0.08) and concentration.is_near(5.0, 1.0)
    }
  }
}

test "regions with no observations of their own keep their differences, if fitted separately" {
  set_time_limit(480s)
  start = Settings.new(0.5, 1.0)
  regions = [0.2, 0.8].map(discount => Settings.new(discount, 10.0))
  var rng = random.new(1), fitted = List<Process<Int>>()
  for _ in 0..data_sets {
    var trial = Trial.new(Settings.new(0.7, 30.0), Settings.new(0.6, 20.0), start)
    for made_by in regions {
      region = trial.add_group(root, made_by, start)
      _ = trial.seed([8], 500, edit rng, top: region)
    }

    trial.process.fit(edit rng, rounds: 30)
    fitted.push(trial.process)
  }

  for at, region in fitted[0].all_groups().filter(group => fitted[0].parent(group) == root) {
    expect mean_settings(fitted, region).0.is_near(regions[at].discount, 0.15)
  }
}

test "a group with no evidence keeps its settings, unless it shares another's" {
  start = Settings.new(0.5, 1.0)
  var rng = random.new(1), process = Process<Text>.new(start)
  busy = process.add_group(root, start)
  quiet = process.add_group(root, start)
  below = process.add_group(quiet, start)
  for word in "a b a c a b a".words() { process.observe(busy, word, edit rng) }
  process.observe(quiet, "a", edit rng)

  process.fit(edit rng, rounds: 5)
  expect process.settings(busy) != start and process.settings(quiet) == start
  process.fit(edit rng, :by_depth, rounds: 5)
  expect process.settings(quiet) == process.settings(busy) and process.settings(below) == start
}

test "data with no repeats forecasts more novelty, and nothing but repeats forecasts little" {
  var rng = random.new(1)
  var distinct = Process<Int>.new(Settings.new(0.5, 1.0)), alike = copy distinct
  for n in 0..1000 {
    distinct.observe(root, n, edit rng)
    alike.observe(root, 0, edit rng)
  }

  distinct.fit(edit rng)
  alike.fit(edit rng)
  expect distinct.expected_new(100) > 99.0 and alike.expected_new(100) < 0.1
}

// These are the demo's counts. Their exact likelihood peaks where the groups' discount is 0.66.
test "a little data is fitted alike, whatever the seed" {
  start = Settings.new(0.5, 1.0)
  var rng = random.new(each(1..=4)), process = Process<Int>.new(start)
  for counts in [[31, 14, 9, 4, 2, 2, 1, 1, 1, 0, 0], [28, 0, 7, 3, 1, 2, 1, 1, 0, 12, 1]] {
    group = process.add_group(root, start)
    for word, times in counts {
      for _ in 0..times { process.observe(group, word, edit rng) }
    }
  }

  process.fit(edit rng, :by_depth)
  expect process.settings(process.all_groups()[1]).discount.is_near(0.66, 0.1)
}

test "a fit that's still on its way says so, and later ones carry on from it" {
  set_time_limit(120s)
  var rng = random.new(1), trial = Trial.usual()
  trial.made_by = Settings.new(0.0, 10_000.0)
  child = trial.seed([3], 20_000, edit rng)
  var process = trial.process

  // The settings that made the data would make about 11,000 requests.
  expect process.fit(edit rng, :by_depth, rounds: 10) == :unsettled
  expect process.totals(child).requests < 8000

  // Not even a new group's bad guess sends it back to the start.
  so_far = process.totals(child).requests
  _ = process.add_group(root, Settings.new(0.0, 0.001))
  process.fit(edit rng, :by_depth, rounds: 1)
  expect process.totals(child).requests > so_far

  for _ in 0..100 { process.fit(edit rng, :by_depth, rounds: 1) }
  expect 9000 < process.totals(child).requests < 13_000
}

test "with no requests to guess, a fit settles in one round" {
  var rng = random.new(1), process = Process<Int>.new(Settings.new(0.0, 100_000.0))
  for n in 0..each(0, 1, 100) { process.observe(root, n % 7, edit rng) }
  if each(false, true) { _ = process.add_group(root, Settings.new(0.5, 1.0)) }
  expect process.fit(edit rng, rounds: 1) == :settled
}
