// Fits settings to data that known settings made.

import pitmanyor { Group, Process, Settings, root }
import random { Rng }

// Draws from a root's children, and seeds a process that starts with other settings with the
// results.
fn seeded(
  supply: Settings,
  children: [Settings],
  draws: Int,
  start: Settings,
  edit rng: Rng,
) -> Process<Int> {
  var truth = Process<Int>.new(supply), process = Process<Int>.new(start)
  for settings in children {
    source = truth.add_group(root, settings)
    group = process.add_group(root, start)
    for _ in 0..draws {
      process.observe(group, truth.draw(source, edit rng).id, edit rng)
    }
  }

  process
}

// The same for three levels. Each region has these towns, and only the towns draw.
fn seeded_in_regions(
  supply: Settings,
  regions: [Settings],
  towns: [Settings],
  draws: Int,
  start: Settings,
  edit rng: Rng,
) -> Process<Int> {
  var truth = Process<Int>.new(supply), process = Process<Int>.new(start)
  for region_settings in regions {
    source_region = truth.add_group(root, region_settings)
    region = process.add_group(root, start)
    for town_settings in towns {
      source = truth.add_group(source_region, town_settings)
      town = process.add_group(region, start)
      for _ in 0..draws {
        process.observe(town, truth.draw(source, edit rng).id, edit rng)
      }
    }
  }

  process
}

test "a lone root's settings are recovered" {
  discount = each(0.0, 0.3, 0.8)
  var rng = random.new(1), process = Process<Int>.new(Settings.new(discount, 50.0))
  for _ in 0..50_000 { _ = process.draw(root, edit rng) }

  process.set_settings(root, Settings.new(0.5, 1.0))
  process.fit(edit rng)
  expect process.settings(root).discount.is_near(discount, 0.04)
  expect process.settings(root).concentration.is_near(50.0, 25.0)
}

test "settings that many small groups share are recovered, from either side" {
  set_time_limit(120s)
  start = each(Settings.new(0.0, 0.1), Settings.new(0.95, 1000.0))
  var rng = random.new(1)
  var process =
    seeded(Settings.new(0.6, 20.0), List.filled(100, Settings.new(0.3, 3.0)), 100, start, edit rng)

  process.fit(edit rng, :by_depth, rounds: 60)
  children = process.all_groups()[1..].map(group => process.settings(group))
  expect children.all(settings => settings == children[0])
  expect children[0].discount.is_near(0.3, 0.08) and children[0].concentration.is_near(3.0, 1.0)
  expect process.settings(root).discount.is_near(0.6, 0.08)
}

test "groups that are fitted separately keep their differences" {
  set_time_limit(120s)
  var rng = random.new(1)
  children = [0.2, 0.5, 0.8].map(discount => Settings.new(discount, 10.0))
  var process = seeded(Settings.new(0.6, 20.0), children, 3000, Settings.new(0.5, 1.0), edit rng)

  process.fit(edit rng)
  for at, group in process.all_groups()[1..] {
    expect process.settings(group).discount.is_near(children[at].discount, 0.12)
  }
}

// One set of data gives a discount to about 0.04, and a concentration to a tenth at the lowest
// level and a half at the root. So the tests of three levels take the mean of several fits.
const data_sets = 4

fn mean_settings(fitted: [Process<Int>], group: Group) -> (F64, F64) {
  var discount = 0.0, concentration = 0.0
  for process in fitted {
    discount += process.settings(group).discount / F64(fitted.size)
    concentration += process.settings(group).concentration / F64(fitted.size)
  }

  (discount, concentration)
}

test "the settings of three levels are recovered, from either side" {
  set_time_limit(120s)
  start = each(Settings.new(0.0, 0.1), Settings.new(0.95, 1000.0))
  regions = List.filled(10, Settings.new(0.5, 10.0))
  towns = List.filled(10, Settings.new(0.3, 5.0))
  var rng = random.new(1), fitted = List<Process<Int>>()
  for _ in 0..data_sets {
    var process = seeded_in_regions(Settings.new(0.7, 30.0), regions, towns, 100, start, edit rng)
    process.fit(edit rng, :by_depth, rounds: 60)
    fitted.push(process)
  }

  for group in fitted[0].all_groups() {
    (discount, concentration) = mean_settings(fitted, group)
    if group == root {
      expect discount.is_near(0.7, 0.09) and concentration.is_near(30.0, 25.0)
    } else if fitted[0].parent(group) == root {
      expect discount.is_near(0.5, 0.09) and concentration.is_near(10.0, 4.0)
    } else {
      expect discount.is_near(0.3, 0.08) and concentration.is_near(5.0, 1.0)
    }
  }
}

test "regions with no observations of their own keep their differences, if fitted separately" {
  set_time_limit(120s)
  start = Settings.new(0.5, 1.0)
  regions = [0.2, 0.8].map(discount => Settings.new(discount, 10.0))
  towns = List.filled(8, Settings.new(0.6, 20.0))
  var rng = random.new(1), fitted = List<Process<Int>>()
  for _ in 0..data_sets {
    var process = seeded_in_regions(Settings.new(0.7, 30.0), regions, towns, 500, start, edit rng)
    process.fit(edit rng, rounds: 30)
    fitted.push(process)
  }

  for at, region in fitted[0].all_groups().filter(group => fitted[0].parent(group) == root) {
    expect mean_settings(fitted, region).0.is_near(regions[at].discount, 0.15)
  }
}

test "a group with no evidence keeps its settings, unless it shares another's" {
  start = Settings.new(0.5, 1.0)
  var rng = random.new(1), process = Process<Text>.new(start)
  busy = process.add_group(root, start)
  quiet = process.add_group(root, start)
  below = process.add_group(quiet, start)
  for word in "a b a c a b a".words() { process.observe(busy, word, edit rng) }
  process.observe(quiet, "a", edit rng)

  process.fit(edit rng, rounds: 5)
  expect process.settings(busy) != start and process.settings(quiet) == start
  process.fit(edit rng, :by_depth, rounds: 5)
  expect process.settings(quiet) == process.settings(busy) and process.settings(below) == start
}

test "data with no repeats forecasts more novelty, and nothing but repeats forecasts little" {
  var rng = random.new(1)
  var distinct = Process<Int>.new(Settings.new(0.5, 1.0)), alike = copy distinct
  for n in 0..1000 {
    distinct.observe(root, n, edit rng)
    alike.observe(root, 0, edit rng)
  }

  distinct.fit(edit rng)
  alike.fit(edit rng)
  expect distinct.expected_new(100) > 99.0 and alike.expected_new(100) < 0.1
}

// These are the demo's counts. Their exact likelihood peaks where the groups' discount is 0.66.
test "a little data is fitted alike, whatever the seed" {
  start = Settings.new(0.5, 1.0)
  var rng = random.new(each(1..=4)), process = Process<Int>.new(start)
  for counts in [[31, 14, 9, 4, 2, 2, 1, 1, 1, 0, 0], [28, 0, 7, 3, 1, 2, 1, 1, 0, 12, 1]] {
    group = process.add_group(root, start)
    for word, times in counts {
      for _ in 0..times { process.observe(group, word, edit rng) }
    }
  }

  process.fit(edit rng, :by_depth)
  expect process.settings(process.all_groups()[1]).discount.is_near(0.66, 0.1)
}

test "large groups are fitted well from a concentration that's far too high" {
  set_time_limit(120s)
  var rng = random.new(1)
  children = List.filled(5, Settings.new(0.5, 5.0))
  start = Settings.new(0.0, 100_000.0)
  var process = seeded(Settings.new(0.5, 10.0), children, 20_000, start, edit rng)

  var hurried = copy process
  expect hurried.fit(edit rng, :by_depth, rounds: 1) == :unsettled

  expect process.fit(edit rng, :by_depth) == :settled
  fitted = process.settings(process.all_groups()[1])
  expect fitted.discount.is_near(0.5, 0.08) and fitted.concentration.is_near(5.0, 3.0)
}

test "a fit that's still on its way says so, and later ones carry on from it" {
  set_time_limit(120s)
  var rng = random.new(1)
  children = List.filled(3, Settings.new(0.0, 10_000.0))
  var process = seeded(Settings.new(0.5, 10.0), children, 20_000, Settings.new(0.5, 1.0), edit rng)
  child = process.all_groups()[1]

  // The settings that made the data would make about 11,000 requests.
  expect process.fit(edit rng, :by_depth, rounds: 10) == :unsettled
  expect process.totals(child).requests < 8000

  // Not even a new group's bad guess sends it back to the start.
  so_far = process.totals(child).requests
  _ = process.add_group(root, Settings.new(0.0, 0.001))
  process.fit(edit rng, :by_depth, rounds: 1)
  expect process.totals(child).requests > so_far

  for _ in 0..100 { process.fit(edit rng, :by_depth, rounds: 1) }
  expect 9000 < process.totals(child).requests < 13_000
}

test "with no requests to guess, a fit settles in one round" {
  var rng = random.new(1), process = Process<Int>.new(Settings.new(0.0, 100_000.0))
  for n in 0..each(0, 1, 100) { process.observe(root, n % 7, edit rng) }
  if each(false, true) { _ = process.add_group(root, Settings.new(0.5, 1.0)) }
  expect process.fit(edit rng, rounds: 1) == :settled
}

test "settings that were fitted to a few odd observations are only a guess about many more" {
  set_time_limit(120s)
  var rng = random.new(1), source = Process<Int>.new(Settings.new(0.5, 10.0))
  children = List.filled_by(3, _ => source.add_group(root, Settings.new(0.5, 5.0)))
  var process = copy source

  // The groups are so alike that they seem to pass every draw up.
  for n in 0..3000 { process.observe(children[n % 3], -1 - n % 100, edit rng) }
  process.fit(edit rng, :by_depth, rounds: 30)
  expect process.settings(children[0]).concentration > 10_000.0

  for n in 0..3000 { process.withdraw(children[n % 3], -1 - n % 100, edit rng) }
  for child in children {
    for _ in 0..20_000 {
      process.observe(child, source.draw(child, edit rng).id, edit rng)
    }
  }

  process.fit(edit rng, :by_depth, rounds: 10)
  expect process.settings(children[0]).concentration.is_near(5.0, 3.0)
  expect process.settings(children[0]).discount.is_near(0.5, 0.1)
}

// A restart leaves the root with one use of each category, as if it never repeated any.
test "a lone child with a long tail doesn't leave the root stuck where a restart put it" {
  set_time_limit(120s)
  var rng = random.new(each(1..=8))
  start = Settings.new(0.5, 1.0)
  var process = seeded(Settings.new(0.9, 100.0), [Settings.new(0.9, 50.0)], 20_000, start, edit rng)

  process.fit(edit rng)
  expect process.settings(root).concentration < 2000.0
}
