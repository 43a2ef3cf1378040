// Checks which settings a forecast takes as exact, and which it allows to be in error.

import pitmanyor { Assuming, Estimate, Group, Process, Settings, root }
import random
import ../core/frequencies { expect_same_distribution }
import ./helpers { outcomes_of }
import ./trials { Trial }

// Returns a fitted process with 100 observations in each lowest group, and the first of those.
fn fitted(children: [Int]) -> (Process<Int>, Group) {
  var rng = random.new(1), trial = Trial.usual()
  group = trial.seed(children, 100, edit rng)
  trial.process.fit(edit rng, rounds: 20)
  (trial.process, group)
}

fn width(estimate: Estimate) -> F64 { F64(estimate.quantile(0.95) - estimate.quantile(0.05)) }

// Whether both default ranges are wider than the exact ones, by more than chance would make them.
fn allows_for_error(process: Process<Int>, group: Group, draws: Size = 1000) -> Bool {
  var rng = random.new(2)
  usual = process.forecast(group, draws, edit rng)
  exact = process.forecast(group, draws, edit rng, assuming: :exact_settings)
  width(usual.fresh) > 1.3 * width(exact.fresh)
    and width(usual.new_to_group) > 1.3 * width(exact.new_to_group)
}

// Whether this process's default forecast is the other's exact one, for the same seed.
fn matches_exact(process: Process<Int>, other: Process<Int>, group: Group) -> Bool {
  var first = random.new(2), second = random.new(2)
  usual = process.forecast(group, 1000, edit first)
  exact = other.forecast(group, 1000, edit second, assuming: :exact_settings)
  summary(usual.fresh) == summary(exact.fresh)
    and summary(usual.new_to_group) == summary(exact.new_to_group)
}

fn summary(estimate: Estimate) -> (F64, Int, Int) {
  (estimate.mean(), estimate.quantile(0.05), estimate.quantile(0.95))
}

test "a process that was never fitted keeps its forecast for a given seed" {
  var rng = random.new(1), trial = Trial.usual()
  group = trial.seed([2, 2], 100, edit rng)
  trial.process.resample(edit rng)
  expect matches_exact(trial.process, trial.process, group)

  forecast = trial.process.forecast(group, 100_000, edit rng)
  expect (summary(forecast.new_to_group), summary(forecast.fresh))
    == ((36.235, 25, 49), (23.933, 13, 36))
}

test "settings that are given again are exact again" {
  (original, child) = fitted([3])
  var process = copy original
  for group in process.all_groups() { process.set_settings(group, process.settings(group)) }
  expect matches_exact(process, original, each(root, child))
}

test "the error of any one group on the way to the root is enough, and a sibling's isn't" {
  var (process, town) = fitted([2, 2])
  region = process.parent(town) else panic("a town has a parent")
  kept = process.all_groups()[each(0..7)]
  for group in process.all_groups() {
    if group != kept { process.set_settings(group, Settings.new(0.9, 100.0)) }
  }

  if [root, region, town].has(kept) {
    expect allows_for_error(process, town, 10_000)
  } else {
    expect matches_exact(process, process, town)
  }
}

test "observing, drawing, withdrawing and resampling don't make the settings exact" {
  var (process, _) = fitted([])
  var rng = random.new(3)
  process.observe(root, 0, edit rng)
  _ = process.draw(root, edit rng)
  process.withdraw(root, 0, edit rng)
  process.resample(edit rng)
  expect allows_for_error(process, root)
}

test "an emptied group's forecasts still allow for its error, before and after it's used again" {
  var (process, child) = fitted([3])
  var rng = random.new(3)
  process.set_settings(root, Settings.new(0.9, 100.0))
  process.empty_group(child, edit rng)
  for _ in 0..each(0, 100) { _ = process.draw(child, edit rng) }
  expect allows_for_error(process, child, 10_000)
}

test "a child that's added after a fit shares the root's error, and no draws still bring nothing" {
  var (process, _) = fitted([])
  child = process.add_group(root, Settings.new(0.5, 1000.0))
  expect allows_for_error(process, child)

  var rng = random.new(3)
  nothing = process.forecast(each(root, child), 0, edit rng)
  expect nothing.new_to_group.quantile(1.0) == 0 and nothing.fresh.quantile(1.0) == 0
}

test "settings that a fit leaves alone are exact, even if an earlier one chose them" {
  var (process, _) = fitted([])
  var rng = random.new(3)
  while process.totals(root).observations > 1 {
    process.withdraw_category(root, process.categories(root)[0], edit rng)
  }

  expect allows_for_error(process, root)
  process.fit(edit rng)
  expect matches_exact(process, process, root)
}

// What a plan brings, and how long a target takes, each as a range from 0.05 to 0.95.
fn plan_ranges(
  process: Process<Int>,
  plan: [(Group, Int)],
  group: Group,
  assuming: Assuming,
) -> List<(Int, Int)> {
  var rng = random.new(2)
  limit = 1_000_000
  repeated = plan.map(((place, draws)) => (place, 5000 * draws))
  brought = process.forecast_plan(repeated, group, edit rng, 300, assuming)
  wait = process.time_to_target(plan, group, brought.quantile(0.5), limit, edit rng, 300, assuming)
  [
    (brought.quantile(0.05), brought.quantile(0.95)),
    (wait.quantile(0.05) else limit, wait.quantile(0.95) else limit),
  ]
}

test "a plan and a target allow for the error above and below the counted group, and no other" {
  var (process, town) = fitted([2, 2])
  [_, region, other_region, _, idle_town, other_town, _] =
    process.all_groups() else panic("there are two regions of two towns")
  kept = process.all_groups()[each(0..7)]
  for group in process.all_groups() {
    if group != kept { process.set_settings(group, Settings.new(0.9, 100.0)) }
  }

  plan = [(town, 1), (idle_town, 0), (other_town, 1), (other_region, 1)]
  usual = plan_ranges(process, plan, region, :plausible_settings)
  exact = plan_ranges(process, plan, region, :exact_settings)
  if [root, region, town].has(kept) {
    for at, (low, high) in usual {
      expect F64(high - low) > 1.3 * F64(exact[at].1 - exact[at].0)
    }
  } else {
    expect usual == exact
  }
}

test "taking a plan's settings as exact is the same as giving them again" {
  (original, _) = fitted([3])
  var process = copy original
  for group in process.all_groups() { process.set_settings(group, process.settings(group)) }
  plan = process.all_groups().map(group => (group, 1))
  expect plan_ranges(process, plan, root, :plausible_settings)
    == plan_ranges(original, plan, root, :exact_settings)
}

test "after a fit, a plan for one group agrees with its forecast" {
  (process, town) = fitted([2, 2])
  var rng = random.new(2)
  forecast = process.forecast(town, 2000, edit rng, 2000)
  for (group, single) in [(town, forecast.new_to_group), (root, forecast.fresh)] {
    estimate = process.forecast_plan([(town, 2000)], group, edit rng, 2000)
    expect_same_distribution(outcomes_of(single, 2000), outcomes_of(estimate, 2000))
  }
}
