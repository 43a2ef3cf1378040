// Runs the built package at sizes that generated tests can't reach, and prints how long each stage
// took. It has five jobs, which `main` lists. The last three also fail if they're too slow.

import pitmanyor { Category, Group, Process, Settings, root }
import random { Rng }
import ../tests/trials { Trial }

const draws = 1_000_000

fn check(is_true: Bool, what: Str) {
  if not is_true { panic("expected that {what}") }
}

fn timed<E>(stage: Str, work: fn() fails E) -> ignorable Duration fails E {
  start = Clock.monotonic()
  work()
  taken = Clock.monotonic() - start
  Console.print("{stage}: {taken.ms()} ms")
  taken
}

fn check_totals(process: Process<Int>) {
  var passed_up = Map<Group, Int>()
  for group in process.all_groups() {
    parent = process.parent(group) else continue
    passed_up.get_or_insert(parent, 0) += process.totals(group).requests
  }

  for group in process.all_groups() {
    totals = process.totals(group)
    check(totals.uses == totals.observations + (passed_up.get(group) else 0), "the counts add up")
  }
}

// Takes a tree of 111 groups through its whole life, with big clusters and deep weight trees.
fn check_million_draws(edit rng: Rng) {
  var process = Process<Int>.new(Settings.new(0.8, 100.0)), towns = List<Group>()
  for _ in 0..10 {
    region = process.add_group(root, Settings.new(0.8, 50.0))
    for _ in 0..10 {
      towns.push(process.add_group(region, Settings.new(0.7, 20.0)))
    }
  }

  var seeded = copy process, drawn = List<(Group, Category)>()
  timed(
    "draw",
    () => for n in 0..draws {
      town = towns[n % towns.size]
      drawn.push((town, process.draw(town, edit rng)))
    },
  )

  timed(
    "observe",
    () => for (town, category) in drawn { seeded.observe(town, category.id, edit rng) },
  )
  check(seeded.category_count(root) == process.category_count(root), "seeding finds every category")

  timed("fit, 3 rounds", () => process.fit(edit rng, :by_depth, rounds: 3))
  check(process.settings(towns[0]).discount.is_near(0.7, 0.02), "the fit stays near the truth")
  check_totals(process)

  timed("forecast", () => {
    simulated = process.forecast(root, draws, edit rng, runs: 20).fresh.mean()
    check(simulated.is_near(process.expected_new(draws), simulated / 100.0), "the forecasts agree")
    check(process.forecast(towns[0], draws, edit rng, runs: 20).fresh.mean() > 0.0, "towns grow")
  })

  timed("2^56 draws in 100 groups", () => {
    periods = (1 << 56) / towns.size
    plan = towns.map(town => (town, periods))
    target = process.forecast_plan(plan, root, edit rng, runs: 20).quantile(0.0) / 2
    period = towns.map(town => (town, 1))
    wait = process.time_to_target(period, root, target, periods, edit rng, runs: 20)
    check(target > 0 and wait.share_reached() == 1.0, "half of what a plan brings is reached")
  })

  timed("empty", () => {
    check(towns.sum(town => seeded.empty_group(town, edit rng)) == draws, "each is taken back")
    check(seeded.category_count(root) == 0, "emptying leaves nothing")
  })

  rng.shuffle(edit drawn)
  timed(
    "withdraw",
    () => for (town, category) in drawn { process.withdraw_category(town, category, edit rng) },
  )
  check(process.all_groups().all(group => process.category_count(group) == 0), "nothing is left")
}

// In a chain of 10,000 groups, the chance of a request reaching the root is too small for a float.
fn check_deep_chain(edit rng: Rng) {
  settings = Settings.new(0.1, 0.1)
  var process = Process<Int>.new(settings), leaf = root
  for _ in 0..10_000 { leaf = process.add_group(leaf, settings) }
  timed("10,000 levels", () => {
    for n in 0..100 { process.observe(leaf, n % 10, edit rng) }
    for _ in 0..1000 { _ = process.draw(leaf, edit rng) }
    check_totals(process)
    check(process.forecast(leaf, 1000, edit rng).fresh.mean() == 0.0, "nothing fresh comes")
    plan = [(leaf, 1000)]
    check(process.forecast_plan(plan, root, edit rng, 20).mean() == 0.0, "a plan brings nothing")
    wait = process.time_to_target(plan, root, 1, 1000, edit rng, 20)
    check(wait.share_reached() == 0.0, "a target isn't reached")
    process.empty_group(leaf, edit rng)
    check(process.totals(root).uses == 0, "emptying reaches the root")
  })
}

// A plan and a target, for eight fitted groups of 20,000.
fn check_speed_of_plans(edit rng: Rng) {
  var trial = Trial.usual()
  _ = trial.seed([8], 20_000, edit rng)
  trial.process.fit(edit rng, :by_depth)
  process = trial.process

  planning = timed(
    "a plan, for nine groups",
    () => for group in process.all_groups() {
      check(process.forecast_plan(trial.plan(draws), group, edit rng).mean() > 0.0, "each grows")
    },
  )

  var median = 0
  waiting = timed("a target", () => {
    wait = process.time_to_target(trial.plan(1), root, 200, 1_000_000_000_000, edit rng)
    median = wait.quantile(0.5) else panic("the limit is far off")
  })

  check(planning < 10s and waiting < 10s, "each takes under 10 seconds")
  brought = process.forecast_plan(trial.plan(median), root, edit rng).quantile(0.5)
  check((brought - 200).abs() <= 5, "the median time brings about the target")
}

// Empties a group of a million draws. The second of these settings makes most draws fresh, which is
// the most work for each.
fn check_speed_of_emptying(edit rng: Rng) {
  for settings in [Settings.new(0.5, 1.0), Settings.new(0.99, 1000.0)] {
    var process = Process<Int>.new(settings), taken = 0
    (busy, _) = (process.add_group(root, settings), process.add_group(root, settings))
    for _ in 0..draws { _ = process.draw(busy, edit rng) }
    emptying = timed("empty a group of {process.category_count(busy)} categories", () => {
      taken = process.empty_group(busy, edit rng)
    })

    check(taken == draws and process.category_count(root) == 0, "every draw is taken back")
    check(emptying < 2s, "it takes under 2 seconds")
  }
}

// Three children with long tails are fitted, and the last is left with one observation.
fn nearly_emptied(discount: F64, edit rng: Rng) -> (Process<Int>, Group) {
  var process = Process<Int>.new(Settings.new(discount, 10.0)), last = root
  for _ in 0..3 {
    last = process.add_group(root, Settings.new(discount, 5.0))
    for _ in 0..1000 { _ = process.draw(last, edit rng) }
  }

  process.fit(edit rng, :by_depth)
  process.empty_group(last, edit rng)
  process.observe(last, 0, edit rng)
  (process, last)
}

fn check_long_forecast(process: Process<Int>, group: Group, ahead: Size, edit rng: Rng) {
  start = Clock.monotonic()
  forecast = process.forecast(group, ahead, edit rng)
  taken = Clock.monotonic() - start
  Console.print("a forecast of {ahead}: {taken.ms()} ms")
  check(taken < 5s, "it takes under 5 seconds")

  // The median of 1,000 runs is all but certain to be between these quantiles of 1,000 others.
  for (counted, single) in [(group, forecast.new_to_group), (root, forecast.fresh)] {
    planned = process.forecast_plan([(group, ahead)], counted, edit rng)
    check(planned.quantile(0.4) <= single.quantile(0.5) <= planned.quantile(0.6), "a plan agrees")
  }
}

// Forecasts of 10^6 to 2^56 draws, where much of what comes is new.
fn check_speed_of_forecasts(edit rng: Rng) {
  for (discount, ahead) in [(0.8, 1_000_000), (0.8, 100_000_000), (0.5, 1_000_000_000)] {
    (process, last) = nearly_emptied(discount, edit rng)
    check_long_forecast(process, last, ahead, edit rng)
  }

  var distinct = Process<Int>.new(Settings.new(0.5, 1.0))
  for n in 0..10_000 { distinct.observe(root, n, edit rng) }
  distinct.fit(edit rng)
  check_long_forecast(distinct, root, 1_000_000, edit rng)

  var unfitted = Process<Int>.new(Settings.new(0.8, 10.0))
  for _ in 0..10_000 { _ = unfitted.draw(root, edit rng) }
  for ahead in [10_000_000, 1 << 56] { check_long_forecast(unfitted, root, ahead, edit rng) }
}

fn main() {
  var rng = random.new(1)
  check_million_draws(edit rng)
  check_deep_chain(edit rng)
  check_speed_of_plans(edit rng)
  check_speed_of_emptying(edit rng)
  check_speed_of_forecasts(edit rng)
}
