// Checks how long a target takes against worked cases, real draws and what plans bring.

import pitmanyor { Group, Process, Settings, Wait, root }
import random
import ../core/frequencies { expect_same_distribution }
import ./helpers { Services, case_runs, fractions_for, mixed_tree }

fn wait_for(
  process: Process<Text>,
  plan: [(Group, Int)],
  group: Group,
  target: Int,
  limit: Int,
  runs: Int = case_runs,
) -> Wait {
  var rng = random.new(1)
  process.time_to_target(plan, group, target, limit, edit rng, runs)
}

fn quantiles(wait: Wait, fractions: [F64]) -> List<Int?> {
  fractions.map(fraction => wait.quantile(fraction))
}

fn percentiles(wait: Wait) -> List<Int?> {
  List.filled_by(101, percent => wait.quantile(F64(percent) / 100.0))
}

fn always_takes(wait: Wait, periods: Int?) -> Bool {
  wait.share_reached() == F64(Int(periods is not none))
    and percentiles(wait).all(found => found == periods)
}

test "a target is counted for any group, and reaching it in the last period counts" {
  Services { process, region, a, b, .. } = Services.new()
  in_region = wait_for(process, [(a, 1), (b, 1)], region, 2, 3)
  expect in_region.share_reached().is_near(0.749, 0.01)
  expect quantiles(in_region, [0.4, 0.6, 0.7, 0.9]) == [1, 2, 3, none]

  in_all = wait_for(process, [(a, 1), (b, 1)], root, 2, 3)
  expect in_all.share_reached().is_near(0.338, 0.01) and in_all.quantile(0.5) is none
}

test "a lone root's second category takes whole periods" {
  process = Process<Text>.new(Settings.new(0.0, 1.0))
  single = wait_for(process, [(root, 1)], root, 2, 10)
  expect single.share_reached().is_near(0.9, 0.01)
  expect quantiles(single, [0.0, 0.7, 0.95, 1.0]) == [2, 4, none, none]

  triple = wait_for(process, [(root, 3)], root, 2, 10)
  expect triple.share_reached().is_near(0.967, 0.01) and quantiles(triple, [0.5, 0.8]) == [1, 2]
}

test "a target of 0 takes no time, and any other needs draws and periods" {
  Services { process, idle, a, .. } = Services.new()
  expect always_takes(wait_for(process, [], each(root, a), 0, 0), 0)
  expect always_takes(wait_for(process, [(a, 1)], each(idle, a), 0, 5), 0)
  expect always_takes(wait_for(process, [(a, 1)], idle, 1, 1_000_000_000_000_000), none)
  expect always_takes(wait_for(process, [(a, 1)], a, 1, 0), none)
  expect always_takes(wait_for(process, [(a, 1)], a, 1, 1), 1)
}

test "only the draws in all are limited, and not the target, the limit or a period" {
  Services { process, a, b, .. } = Services.new()
  most = Int.max_value()
  expect always_takes(wait_for(process, [(a, 0)], root, 1, most, 10), none)
  expect always_takes(wait_for(process, [(a, most), (b, most)], root, 1, 0, 10), none)
  expect always_takes(wait_for(process, [(a, 1), (b, 1)], root, most, 1 << 55, 10), none)
}

test "the first period that's enough is found, if it's within the limit" {
  // Every draw is fresh.
  process = Process<Text>.new(Settings.new(0.0, 1e300))
  (needed, limit) = (each(1..20), each(1..18))
  wait = wait_for(process, [(root, 1)], root, needed, limit, 1)
  expect always_takes(wait, if needed <= limit { needed } else { none })
}

test "periods aren't rounded, however huge the limit" {
  // Every draw is fresh.
  settings = Settings.new(0.0, 1e300)
  var process = Process<Text>.new(settings)
  (a, b) = (process.add_group(root, settings), process.add_group(root, settings))
  limit = (1 << 56) / 3
  periods = each(1, 1_000_000_000_000_001, limit - 1, limit)
  target = 3 * periods - each(0..3)
  expect always_takes(wait_for(process, [(a, 1), (b, 2)], root, target, limit, 3), periods)
  expect always_takes(wait_for(process, [(a, 1), (b, 2)], root, target, periods - 1, 3), none)
}

test "a higher limit changes nothing once the target is reached, not even the random numbers used" {
  Services { process, a, b, .. } = Services.new()
  var first = random.new(1), second = random.new(1)
  huge = process.time_to_target([(a, 1), (b, 1)], root, 5, 1 << 55, edit first, 200)
  slowest = huge.quantile(1.0) else panic("every run reaches so small a target")
  tight = process.time_to_target([(a, 1), (b, 1)], root, 5, slowest, edit second, 200)
  expect percentiles(tight) == percentiles(huge) and first.next() == second.next()
}

test "a period's order and its splits don't matter, and nor does exactness if nothing was fitted" {
  Services { process, region, idle, a, b } = Services.new()
  (plan, split) = ([(a, 2), (b, 1), (region, 1)], [(a, 1), (region, 1), (idle, 0), (b, 1), (a, 1)])
  group = each(root, region, a)
  usual = percentiles(wait_for(process, plan, group, 4, 100, 1000))
  expect percentiles(wait_for(process, split, group, 4, 100, 1000)) == usual

  var rng = random.new(1)
  exact = process.time_to_target(plan, group, 4, 100, edit rng, assuming: :exact_settings)
  expect percentiles(exact) == usual
}

test "the periods agree with really making each one's draws, for every group" {
  (process, plan) = mixed_tree(each(0, 200))
  (groups, target, limit) = (process.all_groups(), 5, 20)
  var rng = random.new(2), order = plan.flat_map(((group, draws)) => List.filled(draws, group))
  real = List.filled_by(3000, _ => {
    var future = copy process, periods = List.filled(groups.size, 1)
    for _ in 0..limit {
      rng.shuffle(edit order)
      for group in order { _ = future.draw(group, edit rng) }
      for at, group in groups {
        periods[at] += Int(future.category_count(group) - process.category_count(group) < target)
      }
    }

    periods
  })

  for at, group in groups {
    wait = wait_for(process, plan, group, target, limit, real.size)
    simulated = fractions_for(real.size).map(fraction => wait.quantile(fraction) else limit + 1)
    expect_same_distribution(real.map(run => run[at]), simulated)
  }
}

test "the chance of needing at most m periods is that of m plans bringing the target" {
  (process, plan) = mixed_tree(200)
  (at, target) = each((0, 60), (1, 30), (4, 90))
  (group, runs) = (process.all_groups()[at], 1000)
  wait = wait_for(process, plan, group, target, 1_000_000_000_000_000, runs)
  var rng = random.new(2)
  for fraction in [0.15, 0.5, 0.85] {
    periods = wait.quantile(fraction) else panic("the limit is far off")
    repeated = plan.map(((place, draws)) => (place, periods * draws))
    brought = process.forecast_plan(repeated, group, edit rng, runs)
    expect brought.quantile(1.0 - fraction - 0.07) < target <= brought.quantile(1.07 - fraction)
  }
}
