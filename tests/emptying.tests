// Checks what emptying a group takes, and what it leaves.

import pitmanyor { Counts, Group, Process, Settings, root }
import random { Rng }
import ../core/frequencies { expect_frequency }
import ./helpers { siblings, usual }

fn observe_words(edit process: Process<Text>, group: Group, text: Str, edit rng: Rng) {
  for word in text.words() { process.observe(group, word, edit rng) }
}

// A group's observations, uses and requests.
fn totals_of(process: Process<Text>, group: Group) -> (Int, Int, Int) {
  Counts { observations, uses, requests } = process.totals(group)
  (observations, uses, requests)
}

// Every group's counts of every category.
fn all_counts(process: Process<Text>) -> List<List<Counts>> {
  process.all_groups().map(group => {
    process.categories(root).map(category => process.counts(group, category))
  })
}

test "an emptied group has nothing, and its sibling keeps its categories" (seed: u32) {
  var rng = random.new(seed)
  var (process, a, b) = siblings()
  observe_words(edit process, a, "x x x y", edit rng)
  observe_words(edit process, b, "x x z", edit rng)
  [x, z] = ["x", "z"].filter_map(word => process.find(word)) else panic("both were observed")
  before = (process.counts(b, x), process.counts(b, z), process.totals(b))

  expect process.empty_group(a, edit rng) == 4
  expect process.categories(a).is_empty() and totals_of(process, a) == (0, 0, 0)
  expect process.find("y") is none and process.find("x") == x and process.find("z") == z
  expect (process.counts(b, x), process.counts(b, z), process.totals(b)) == before
  expect process.category_count(root) == 2
}

test "emptying a group again changes nothing, and it can then observe as usual" (seed: u32) {
  var rng = random.new(seed)
  var (process, a, b) = siblings()
  observe_words(edit process, a, "x x x y", edit rng)
  observe_words(edit process, b, "x x z", edit rng)
  process.empty_group(a, edit rng)

  before = all_counts(process)
  var unused = copy rng
  expect process.empty_group(a, edit rng) == 0
  expect all_counts(process) == before and rng.float() == unused.float()

  expect process.withdraw(a, "x", edit rng) fails :not_observed
  expect process.withdraw(a, "y", edit rng) fails :unknown_category
  process.observe(a, "x", edit rng)
  expect totals_of(process, a) == (1, 1, 1)
}

test "a group's draws are taken back, with the requests that they made" {
  var rng = random.new(each(1..=10))
  var (process, a, b) = siblings()
  z = process.observe(b, "z", edit rng)
  for _ in 0..1000 { _ = process.draw(a, edit rng) }

  expect process.empty_group(a, edit rng) == 1000
  expect totals_of(process, root) == (0, 1, 1)
  expect process.probability(a, z) == 0.25 and process.novelty(a) == 0.75

  var times_z = 0
  for _ in 0..2000 {
    var next = copy process
    times_z += Int(next.draw(a, edit rng) == z)
  }

  expect_frequency(times_z, 2000, 0.25)
}

test "requests are taken back at every level, and the group keeps its place" (seed: u32) {
  var rng = random.new(seed), process = Process<Text>.new(usual())
  region = process.add_group(root, usual())
  a = process.add_group(region, usual())
  observe_words(edit process, region, "x", edit rng)
  observe_words(edit process, a, "x x x x x y y", edit rng)

  expect process.empty_group(a, edit rng) == 7
  expect totals_of(process, region) == (1, 1, 1) and totals_of(process, root) == (0, 1, 1)
  expect process.parent(a) == region
}

test "a lone root keeps its settings, and doesn't use an identifier again" (seed: u32) {
  var rng = random.new(seed), process = Process<Text>.new(Settings.new(0.3, 2.0))
  observe_words(edit process, root, "a a b", edit rng)
  earlier = process.categories(root)

  expect process.empty_group(root, edit rng) == 3
  expect process.category_count(root) == 0 and process.settings(root) == Settings.new(0.3, 2.0)
  expect process.novelty(root) == 1.0
  expect not earlier.has(process.observe(root, "a", edit rng))
}

test "a parent loses its own observations, and keeps its children's requests" (seed: u32) {
  var rng = random.new(seed)
  var (process, a, _) = siblings()
  observe_words(edit process, root, "x x y", edit rng)
  observe_words(edit process, a, "x z", edit rng)

  expect process.empty_group(root, edit rng) == 3
  expect totals_of(process, root) == (0, 2, 2) and totals_of(process, a) == (2, 2, 2)
  expect process.categories(root).filter_map(category => process.label(category)) == ["x", "z"]
  expect process.find("y") is none and process.empty_group(root, edit rng) == 0

  expect process.empty_group(a, edit rng) == 2
  expect totals_of(process, root) == (0, 0, 0)
}

test "a fitted group keeps its settings, and its next draw is always new to it" {
  set_time_limit(120s)
  var rng = random.new(each(1..=2)), process = Process<Text>.new(usual())
  children = List.filled_by(3, _ => process.add_group(root, usual()))
  for child in children {
    for _ in 0..1000 { _ = process.draw(child, edit rng) }
  }

  process.fit(edit rng, :by_depth)
  fitted = process.all_groups().map(group => process.settings(group))

  // With the last child, the root is empty too.
  for child in children {
    expect process.empty_group(child, edit rng) == 1000
    expect process.all_groups().map(group => process.settings(group)) == fitted
    forecast = process.forecast(child, 1, edit rng).new_to_group
    for estimate in [forecast, process.forecast_plan([(child, 1)], child, edit rng)] {
      expect estimate.quantile(0.0) == 1 and estimate.quantile(1.0) == 1
    }

    expect process.time_to_target([(child, 1)], child, 1, 1, edit rng).share_reached() == 1.0
  }
}
