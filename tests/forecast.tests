// Compares forecasts with what really drawing brings.

import pitmanyor { Estimate, Process, Settings, root }
import random { Rng }

const runs = 4000

// Expects the means to be within five standard errors, and the ranges to agree.
fn expect_agreement(estimate: Estimate, real: [Int]) {
  mean = F64(real.sum()) / F64(runs)
  var variance = 0.0
  for outcome in real { variance += (F64(outcome) - mean).powi(2) / F64(runs) }
  expect estimate.mean().is_near(mean, 5.0 * (2.0 * variance / F64(runs)).sqrt())
  for percent in [10, 50, 90] {
    expect (estimate.quantile(F64(percent) / 100.0) - real.sorted()[runs * percent / 100]).abs()
      <= 1
  }
}

test "a forecast agrees with drawing, at every level" {
  var rng = random.new(1), process = Process<Text>.new(Settings.new(0.4, 2.0))
  region = process.add_group(root, Settings.new(0.6, 3.0))
  town = process.add_group(region, Settings.new(0.5, 4.0))
  neighbor = process.add_group(region, Settings.new(0.5, 9.0))
  empty = process.add_group(region, Settings.new(0.7, -0.2))

  // With no history, all that the ancestors hold comes from the forecast's own draws.
  if each(true, false) {
    for (place, draws) in [(root, 20), (town, 10), (neighbor, 60)] {
      for _ in 0..draws { _ = process.draw(place, edit rng) }
    }
  }

  group = each(root, region, town, empty)
  var new_to_group = List<Int>(), fresh = List<Int>()
  for _ in 0..runs {
    var future = copy process
    for _ in 0..50 { _ = future.draw(group, edit rng) }
    new_to_group.push(future.category_count(group) - process.category_count(group))
    fresh.push(future.category_count(root) - process.category_count(root))
  }

  forecast = process.forecast(group, 50, edit rng, runs)
  expect_agreement(forecast.new_to_group, new_to_group)
  expect_agreement(forecast.fresh, fresh)
}

test "no draws bring nothing, and an empty process's first draw is fresh" {
  var rng = random.new(1), process = Process<Text>.new(Settings.new(0.5, 0.0))
  town = process.add_group(root, Settings.new(0.5, -0.25))
  draws = each(0, 1)
  forecast = process.forecast(town, draws, edit rng)
  expect forecast.fresh.quantile(0.0) == draws and forecast.new_to_group.quantile(1.0) == draws
}

// How many random numbers some work takes. Unlike its time, that's the same on any machine.
fn numbers_taken(work: fn(edit Rng)) -> Int {
  var used = random.new(2), unused = random.new(2), taken = 0
  work(edit used)
  next = used.next()
  while unused.next() != next { taken += 1 }
  taken
}

test "a forecast is about as much work as plans for its two counts, whatever the process" {
  set_time_limit(120s)
  var rng = random.new(each(1..=30))
  made_by = List.filled_by(1 + rng.below(3), _ => {
    Settings.new(1.0 - rng.float().powi(2), F64(10).pow(6.0 * rng.float() - 1.0))
  })

  var process = Process<Int>.new(made_by[0]), group = root
  for settings in made_by[1..] { group = process.add_group(group, settings) }
  for _ in 0..300 { _ = process.draw(group, edit rng) }
  if each(false, true) { process.fit(edit rng, rounds: 2) }
  if rng.chance(0.3) { process.empty_group(group, edit rng) }

  draws = 1_000_000
  planning = numbers_taken(
    (edit used) => for counted in [group, root] {
      _ = process.forecast_plan([(group, draws)], counted, edit used, 20)
    }
  )

  expect numbers_taken((edit used) => _ = process.forecast(group, draws, edit used, 20))
    <= 2 * planning
}
