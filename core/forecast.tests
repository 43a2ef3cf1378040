import random { Rng }
import ./exact_forecast { count_requests, run_exactly }
import ./frequencies { expect_same_distribution }
import ./growth
import ./plausible { Spread, State }
import ./settings { Settings }
import ./tally { Category }

test "a quantile is the least outcome that enough runs didn't exceed" {
  estimate = Estimate { sorted: [1, 2, 4, 9] }
  expect [0.0, 0.25, 0.26, 0.5, 0.75, 1.0].map(fraction => estimate.quantile(fraction))
    == [1, 1, 2, 2, 4, 9]
  expect estimate.mean() == 4.0
}

test "skipping ahead gives the exact mean, even over a trillion draws" {
  settings = Settings.new(each(0.0, 0.1), 3.0)
  draws = each(1, 30, 1_000_000_000_000)
  var rng = random.new(1), total = 0.0, squares = 0.0
  exact = growth.expected_openings(settings, 0, 0, draws)
  empty = Tally.new(none, settings)
  outcomes = if each(false, true) {
    simulate_draws([empty], Map(), 0, draws, 2000, edit rng).fresh.sorted
  } else {
    List.filled_by(2000, _ => count_requests(empty, draws, edit rng))
  }

  for outcome in outcomes {
    error = F64(outcome) - exact
    total += error
    squares += error * error
  }

  expect total.abs() <= 5.0 * squares.sqrt()
}

test "scenarios that all match the process forecast as it does, at every level" {
  var rng = random.new(1), groups: List<Tally> = [Tally.new(none, Settings.new(0.6, 9.0))]
  for (parent, discount, concentration) in [
    (0, 0.7, 9.0),
    (1, 0.8, 4.0),
    (1, 0.5, 9.0),
    (1, 0.7, -0.2),
  ] {
    hierarchy.add_group(edit groups, parent, Settings.new(discount, concentration))
  }

  // The last group stays empty.
  for n in 0..each(0, 300) {
    (group, category) = ([0, 2, 3, 3, 3][n % 5], Category { id: rng.below(1 + rng.below(100)) })
    joins_at = hierarchy.joining_group_for(groups, group, category, edit rng)
    hierarchy.add_use(edit groups, group, category, :observation, joins_at, edit rng)
  }

  var spreads = Spreads()
  for at, group in groups {
    fitted = State.of(group)
    spreads[at] = Spread { fitted, states: List.filled(plausible.scenarios, fitted) }
  }

  (group, draws) = (each(0, 1, 2, 4), each(1, 40, 2000))
  expect_like_model(groups, spreads, group, draws, edit rng)
}

test "a forecast agrees with following each request, even where long stretches are leaped" {
  set_time_limit(120s)
  (discount, concentration) = each((0.7, 600.0), (0.99, 3.0), (0.0, 20_000.0))
  settings = Settings.new(discount, concentration)
  var rng = random.new(1), groups: List<Tally> = [Tally.new(none, settings)]
  for parent in [0, 1, 1] { hierarchy.add_group(edit groups, parent, settings) }
  for n in 0..each(0, 2000) {
    (group, category) = (2 + n % 2, Category { id: rng.below(1 + rng.below(2000)) })
    joins_at = hierarchy.joining_group_for(groups, group, category, edit rng)
    hierarchy.add_use(edit groups, group, category, :observation, joins_at, edit rng)
  }

  expect_like_model(groups, Map(), 3, 3000, edit rng)
}

fn expect_like_model(groups: [Tally], spreads: Spreads, group: Size, draws: Size, edit rng: Rng) {
  exact = List.filled_by(4000, _ => run_exactly(groups, group, draws, edit rng))
  found = simulate_draws(groups, spreads, group, draws, 4000, edit rng)
  expect_same_distribution(found.new_to_group.sorted, exact.map(run => run.0))
  expect_same_distribution(found.fresh.sorted, exact.map(run => run.1))
}

test "runs that didn't reach a target rank after all that did" {
  wait = Wait { runs: 4, reached: [2, 7] }
  expect [0.0, 0.25, 0.26, 0.5, 0.51, 1.0].map(fraction => wait.quantile(fraction))
    == [2, 2, 7, 7, none, none]
  expect wait.share_reached() == 0.5
}
