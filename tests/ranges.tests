// Compares the ranges that are forecast after a fit with what really happens.

import random
import ./trials { Held, Trial }

test "after a fit, a lone root's range holds about nine outcomes in ten" {
  set_time_limit(120s)
  observations = each(100, 1000)
  var rng = random.new(1), held = Held {}
  for _ in 0..200 {
    var trial = Trial.usual()
    group = trial.seed([], observations, edit rng)
    trial.process.fit(edit rng)
    forecast = trial.process.forecast(group, 10 * observations, edit rng)
    trial.judge(forecast, group, 10 * observations, edit held, edit rng)
  }

  expect 160 <= held.new_to_group <= 196 and 160 <= held.fresh <= 196
}
