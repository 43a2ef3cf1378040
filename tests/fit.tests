// Fits settings to data that known settings made.

import pitmanyor { Process, Settings, root }
import random { Rng }

// Draws from a root's children, and seeds a process that starts with other settings with the
// results.
fn seeded(
  supply: Settings,
  children: [Settings],
  draws: Int,
  start: Settings,
  edit rng: Rng,
) -> Process<Int> {
  var truth = Process<Int>.new(supply), process = Process<Int>.new(start)
  for settings in children {
    source = truth.add_group(root, settings)
    group = process.add_group(root, start)
    for _ in 0..draws {
      process.observe(group, truth.draw(source, edit rng).id, edit rng)
    }
  }

  process
}

test "a lone root's settings are recovered" {
  discount = each(0.0, 0.3, 0.8)
  var rng = random.new(1), process = Process<Int>.new(Settings.new(discount, 50.0))
  for _ in 0..50_000 { _ = process.draw(root, edit rng) }

  process.set_settings(root, Settings.new(0.5, 1.0))
  process.fit(edit rng)
  expect process.settings(root).discount.is_near(discount, 0.04)
  expect process.settings(root).concentration.is_near(50.0, 25.0)
}

test "settings that many small groups share are recovered, from either side" {
  set_time_limit(120s)
  start = each(Settings.new(0.0, 0.1), Settings.new(0.95, 1000.0))
  var rng = random.new(1)
  var process =
    seeded(Settings.new(0.6, 20.0), List.filled(100, Settings.new(0.3, 3.0)), 100, start, edit rng)

  process.fit(edit rng, :by_depth, rounds: 60)
  children = process.all_groups()[1..].map(group => process.settings(group))
  expect children.all(settings => settings == children[0])
  expect children[0].discount.is_near(0.3, 0.08) and children[0].concentration.is_near(3.0, 1.0)
  expect process.settings(root).discount.is_near(0.6, 0.08)
}

test "groups that are fitted separately keep their differences" {
  set_time_limit(120s)
  var rng = random.new(1)
  children = [0.2, 0.5, 0.8].map(discount => Settings.new(discount, 10.0))
  var process = seeded(Settings.new(0.6, 20.0), children, 3000, Settings.new(0.5, 1.0), edit rng)

  process.fit(edit rng)
  for at, group in process.all_groups()[1..] {
    expect process.settings(group).discount.is_near(children[at].discount, 0.12)
  }
}

test "a group with no evidence keeps its settings, unless it shares another's" {
  start = Settings.new(0.5, 1.0)
  var rng = random.new(1), process = Process<Text>.new(start)
  busy = process.add_group(root, start)
  quiet = process.add_group(root, start)
  below = process.add_group(quiet, start)
  for word in "a b a c a b a".words() { process.observe(busy, word, edit rng) }
  process.observe(quiet, "a", edit rng)

  process.fit(edit rng, rounds: 5)
  expect process.settings(busy) != start and process.settings(quiet) == start
  process.fit(edit rng, :by_depth, rounds: 5)
  expect process.settings(quiet) == process.settings(busy) and process.settings(below) == start
}

test "data with no repeats forecasts more novelty, and nothing but repeats forecasts little" {
  var rng = random.new(1)
  var distinct = Process<Int>.new(Settings.new(0.5, 1.0)), alike = copy distinct
  for n in 0..1000 {
    distinct.observe(root, n, edit rng)
    alike.observe(root, 0, edit rng)
  }

  distinct.fit(edit rng)
  alike.fit(edit rng)
  expect distinct.expected_new(100) > 99.0 and alike.expected_new(100) < 0.1
}
