import random
import ./growth
import ./settings { Settings }

test "a quantile is the least outcome that enough runs didn't exceed" {
  estimate = Estimate { sorted: [1, 2, 4, 9] }
  expect [0.0, 0.25, 0.26, 0.5, 0.75, 1.0].map(fraction => estimate.quantile(fraction))
    == [1, 1, 2, 2, 4, 9]
  expect estimate.mean() == 4.0
}

test "skipping ahead gives the exact mean, even over a trillion draws" {
  settings = Settings.new(each(0.0, 0.1), 3.0)
  draws = each(1, 30, 1_000_000_000_000)
  var rng = random.new(1), total = 0.0, squares = 0.0
  exact = growth.expected_openings(settings, 0, 0, draws)
  for _ in 0..2000 {
    error = F64(count_requests(Tally.new(none, settings), draws, edit rng)) - exact
    total += error
    squares += error * error
  }

  expect total.abs() <= 5.0 * squares.sqrt()
}
