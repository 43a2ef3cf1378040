// Checks which plans, targets, groups and quantiles are the caller's mistake, and so panic.

import pitmanyor { Group, Process, Settings, root }
import random { Rng }
import sim
import tasks
import ./helpers { Services }

// Whether a call panics, when it's made on a new process of services.
fn panics(call: fn(edit Process<Text>, edit Rng)) -> Bool {
  sim.allow_panics(1)
  tasks.isolated(() => {
    var rng = random.new(1), process = Services.new().process
    call(edit process, edit rng)
    false
  }) catch _ {
    true
  }
}

fn plan_panics(plan: [(Group, Int)], group: Group, runs: Int = 1) -> Bool {
  panics((edit process, edit rng) => _ = process.forecast_plan(plan, group, edit rng, runs))
}

fn target_panics(
  plan: [(Group, Int)],
  group: Group,
  target: Int,
  limit: Int,
  runs: Int = 1,
) -> Bool {
  panics((edit process, edit rng) => {
    _ = process.time_to_target(plan, group, target, limit, edit rng, runs)
  })
}

test "a stranger or a negative number is a mistake, even where it couldn't change the answer" {
  var Services { process, a, idle, .. } = Services.new()
  stranger = process.add_group(root, Settings.new(0.5, 1.0))
  expect not plan_panics([(a, 1)], idle) and not target_panics([(a, 1)], idle, 0, 0)
  expect plan_panics([], stranger) and target_panics([], stranger, 0, 0)
  expect plan_panics([(stranger, 0)], idle) and target_panics([(stranger, 0)], idle, 0, 0)
  expect plan_panics([(a, 2), (a, -1)], idle) and target_panics([(a, 2), (a, -1)], idle, 0, 0)
  expect target_panics([], idle, -1, 0) and target_panics([], idle, 0, -1)
  expect plan_panics([], idle, runs: 0) and target_panics([], idle, 0, 0, runs: 0)
}

test "so are over 2^56 draws, in all the groups and periods" {
  Services { a, idle, .. } = Services.new()
  (half, most) = (1 << 55, Int.max_value())
  expect not plan_panics([(a, half), (idle, half)], a)
  expect plan_panics([(a, half), (idle, half + 1)], a) and plan_panics([(a, most), (a, most)], a)
  expect not target_panics([(a, 1), (idle, 1)], a, 1, half)
  expect target_panics([(a, 1), (idle, 1)], a, 1, half + 1) and target_panics([(a, 2)], a, 0, most)
}

fn emptying_panics(group: Group) -> Bool {
  panics((edit process, edit rng) => _ = process.empty_group(group, edit rng))
}

test "emptying a stranger is a mistake, and emptying any group of the process isn't" {
  var process = Services.new().process
  expect not process.all_groups().any(emptying_panics)
  expect emptying_panics(process.add_group(root, Settings.new(0.5, 1.0)))
}

fn asking_panics(group: Group) -> Bool {
  panics((edit process, edit _rng) => _ = process.is_fit_out_of_date(group))
}

test "so is asking whether a stranger's fit is out of date" {
  var process = Services.new().process
  expect not process.all_groups().any(asking_panics)
  expect asking_panics(process.add_group(root, Settings.new(0.5, 1.0)))
}

test "so is a quantile's fraction that's outside 0 to 1" {
  (fraction, is_mistake) =
    each((0.0, false), (1.0, false), (1.5, true), (-0.1, true), (F64.nan(), true))
  expect is_mistake == panics((edit process, edit rng) => {
    _ = process.forecast(root, 1, edit rng).fresh.quantile(fraction)
  })

  expect is_mistake == panics((edit process, edit rng) => {
    _ = process.time_to_target([(root, 1)], root, 1, 1, edit rng).quantile(fraction)
  })
}
