// Compares the ranges that are forecast after a fit with what really happens.

import pitmanyor { Settings, Sharing, root }
import random
import ./trials { Held, Trial }

test "after a fit, a lone root's range holds about nine outcomes in ten" {
  set_time_limit(120s)
  observations = each(100, 1000)
  var rng = random.new(1), held = Held {}
  for _ in 0..200 {
    var trial = Trial.usual()
    group = trial.seed([], observations, edit rng)
    trial.process.fit(edit rng)
    forecast = trial.process.forecast(group, 10 * observations, edit rng)
    trial.judge(forecast, group, 10 * observations, edit held, edit rng)
  }

  expect 160 <= held.new_to_group <= 196 and 160 <= held.fresh <= 196
}

// Each is how many children a group has, at each level.
const shapes: List<List<Int>> = [[1], [3], [1, 1], [2, 2]]

test "so does a range in any tree, whatever made the data and however it's fitted" {
  set_time_limit(300s)
  shape = each(0..shapes.size)
  var rng = random.new(shape), held = Held {}
  for _ in 0..100 {
    made_by =
      List.filled_by(2, _ => Settings.new(0.3 + 0.5 * rng.float(), 2.0 + 20.0 * rng.float()))
    var trial = Trial.new(made_by[0], made_by[1], Settings.new(0.5, 1.0))
    group = trial.seed(shapes[shape], 30 + rng.below(120), edit rng)
    draws = 1000 + rng.below(4000)
    trial.process.fit(edit rng, Sharing.all[rng.below(2)], rounds: 12)
    trial.judge(
      trial.process.forecast(group, draws, edit rng, 300),
      group,
      draws,
      edit held,
      edit rng,
    )
  }

  expect 78 <= held.new_to_group <= 98 and 78 <= held.fresh <= 98
}

test "so do the ranges of a plan and of a target, for all the groups together" {
  set_time_limit(300s)
  shape = each(1, 3)
  var rng = random.new(shape), plans = 0, waits = 0
  for _ in 0..100 {
    var trial = Trial.usual()
    _ = trial.seed(shapes[shape], 60, edit rng)
    trial.process.fit(edit rng, :by_depth, rounds: 12)
    (plan, period) = (trial.plan(600), trial.plan(10))
    estimate = trial.process.forecast_plan(plan, root, edit rng, 300)
    plans += Int(trial.holds_plan(estimate, plan, edit rng))
    wait = trial.process.time_to_target(period, root, 15, 300, edit rng, 300)
    waits += Int(trial.holds_wait(wait, period, 15, 300, edit rng))
  }

  expect 80 <= plans <= 98 and 80 <= waits <= 98
}

// Children with any of these settings repeat their first draw once in twelve times, so their pairs
// look the same. slow/tiny_groups.stet compares such ranges with real outcomes.
test "after a fit of many pairs, long ranges allow for any source that could have made them" {
  set_time_limit(120s)
  var rng = random.new(each(1..=3)), trial = Trial.usual()
  group = trial.seed([20_000], 2, edit rng)
  var Trial { source, process, .. } = trial
  process.fit(edit rng, :by_depth, rounds: 5)

  forecast = process.forecast(group, 1000, edit rng).new_to_group
  planned = process.forecast_plan([(group, 1000)], group, edit rng)
  for (discount, concentration) in [(0.1, 9.8), (0.5, 5.0), (0.6, 3.8)] {
    source.set_settings(group, Settings.new(discount, concentration))
    usual = source.forecast(group, 1000, edit rng).new_to_group.quantile(0.5)
    for estimate in [forecast, planned] {
      expect estimate.quantile(0.05) <= usual <= estimate.quantile(0.95) < 200
    }

    wait = process.time_to_target([(group, 10)], group, usual, 100, edit rng)
    expect 0.05 <= wait.share_reached() <= 0.95
  }
}
