// Checks what a plan brings against worked cases, real draws and the forecast for one group.

import pitmanyor { Assuming, Estimate, Group, Process, Settings, root }
import random
import ../core/frequencies { expect_same_distribution }
import ./helpers { Services, case_runs, mixed_tree, outcomes_of, siblings }

fn brings(
  process: Process<Text>,
  plan: [(Group, Int)],
  group: Group,
  runs: Int = case_runs,
  assuming: Assuming = :plausible_settings,
) -> Estimate {
  var rng = random.new(1)
  process.forecast_plan(plan, group, edit rng, runs, assuming)
}

fn is_always(estimate: Estimate, outcome: Int) -> Bool {
  estimate.quantile(0.0) == outcome and estimate.quantile(1.0) == outcome
}

fn summary(estimate: Estimate) -> (F64, List<Int>) {
  (estimate.mean(), List.filled_by(101, percent => estimate.quantile(F64(percent) / 100.0)))
}

test "a category that two groups meet counts once" {
  (process, a, b) = siblings()
  in_all = brings(process, [(a, 1), (b, 1)], root)
  expect in_all.mean().is_near(1.75, 0.01)
  expect in_all.quantile(0.1) == 1 and in_all.quantile(0.5) == 2
  expect is_always(brings(process, [(a, 1), (b, 1)], a), 1)

  var rng = random.new(1)
  expect is_always(process.forecast(each(a, b), 1, edit rng).fresh, 1)
}

test "a plan is counted for any group, with the draws in and below it" {
  Services { process, region, idle, a, b } = Services.new()
  plan = [(a, 2), (b, 1), (region, 1)]
  for (group, mean) in [(root, 1.027), (region, 2.014), (a, 1.366)] {
    expect brings(process, plan, group).mean().is_near(mean, 0.01)
  }

  expect is_always(brings(process, plan, b), 1) and is_always(brings(process, plan, idle), 0)
}

test "a plan's order and its splits don't matter, and nor does exactness if nothing was fitted" {
  Services { process, region, idle, a, b } = Services.new()
  group = each(root, region, idle, a, b)
  (plan, split) = ([(a, 2), (b, 1), (region, 1)], [(a, 1), (region, 1), (idle, 0), (b, 1), (a, 1)])
  usual = summary(brings(process, plan, group, 5000))
  expect summary(brings(process, split, group, 5000)) == usual
  expect summary(brings(process, plan, group, 5000, :exact_settings)) == usual
}

test "an empty plan brings nothing" {
  process = Services.new().process
  for group in process.all_groups() { expect is_always(brings(process, [], group), 0) }
}

test "a plan agrees with making its draws in any order, for every group" {
  (process, period) = mixed_tree(each(0, 200))
  plan = period.map(((group, draws)) => (group, 6 * draws))
  var rng = random.new(2), order = plan.flat_map(((group, draws)) => List.filled(draws, group))
  is_shuffled = each(false, true)
  futures = List.filled_by(3000, _ => {
    if is_shuffled { rng.shuffle(edit order) }
    var future = copy process
    for group in order { _ = future.draw(group, edit rng) }
    process.all_groups().map(group => future.category_count(group) - process.category_count(group))
  })

  for at, group in process.all_groups() {
    estimate = brings(process, plan, group, futures.size)
    expect_same_distribution(futures.map(gains => gains[at]), outcomes_of(estimate, futures.size))
  }
}

test "a plan for one group agrees with its forecast, even where long stretches are leaped" {
  var (process, _) = mixed_tree(0)
  var rng = random.new(2)
  for group in process.all_groups() { process.set_settings(group, Settings.new(0.7, 600.0)) }
  town = process.all_groups()[5]
  for n in 0..each(0, 3000) { _ = process.draw(process.all_groups()[4 + n % 2], edit rng) }

  forecast = process.forecast(town, 3000, edit rng, 1000)
  for (group, single) in [(town, forecast.new_to_group), (root, forecast.fresh)] {
    estimate = brings(process, [(town, 3000)], group, 1000)
    expect_same_distribution(outcomes_of(single, 1000), outcomes_of(estimate, 1000))
  }
}

test "the largest plan has the exact mean" {
  process = Process<Text>.new(Settings.new(each(0.0, 0.3, 0.999_999), each(1e4, 1e15, 1e300)))
  exact = process.expected_new(1 << 56)
  expect brings(process, [(root, 1 << 55), (root, 1 << 55)], root, 30)
    .mean()
    .is_near(exact, exact / 100.0)
}
