import random
import ./frequencies { expect_same_distribution }

const runs = 2000

test "leaping gives the same spread as making every draw" {
  (weight, whole) = each((0.5, 1.0), (300.0, 1000.0), (990.0, 1000.0))
  urn = Urn { weight, whole, gain: each(0.0, 0.6, 1.0) }
  var rng = random.new(1)
  plain = List.filled_by(runs, _ => {
    var successes = 0
    for done in 0..5000 {
      successes += Int(rng.chance((weight + urn.gain * F64(successes)) / (whole + F64(done))))
    }

    successes
  })

  quick = List.filled_by(runs, _ => {
    var trail = Trail.new(urn)
    trail.successes(5000, edit rng)
  })

  // Samples of one distribution differ by more than this about once in 2,500 times.
  expect_same_distribution(plain, quick, margin: 2.9)
}

test "a long tail is counted quickly, however many draws there are" {
  var rng = random.new(1), trail = Trail.new(Urn { weight: 1e6, whole: 4e6, gain: 0.5 })
  successes = trail.successes(1 << 56, edit rng)
  expect F64(successes).is_near(2.68433e11, 1e9)
}

test "a chance that rounds to 0 never succeeds" {
  var rng = random.new(1)
  expect failures_before_success(each(0.0, 1e-300), edit rng) is none
}

test "a trail that overshoots and comes back has the same spread as making every draw" {
  (weight, whole) = each((0.5, 1.0), (3000.0, 10_000.0), (9000.0, 10_000.0), (1e4, 1e4))
  urn = Urn { weight, whole, gain: each(0.0, 0.6, 1.0) }
  var rng = random.new(1)
  stops = [0, 3, 300, 700, 2000]
  plain = List.filled_by(runs, _ => {
    var successes = 0, done = 0
    stops.map(stop => {
      while done < stop {
        successes += Int(rng.chance((weight + urn.gain * F64(successes)) / (whole + F64(done))))
        done += 1
      }

      successes
    })
  })

  quick = List.filled_by(runs, _ => {
    var trail = Trail.new(urn)
    _ = trail.successes(2500, edit rng)
    stops.map(stop => trail.successes(stop, edit rng))
  })

  for to in 1..stops.size {
    for from in 0..to {
      expect_same_distribution(
        plain.map(run => run[to] - run[from]),
        quick.map(run => run[to] - run[from]),
      )
    }
  }
}

test "a trail comes back to the right mean and variance, even among a trillion draws" {
  // With no gain the draws are independent, and their chances add up to a logarithm.
  (weight, draws) = (each(1e10, 9.9e11, 1e12), 40_000_000_000)
  mean = weight * (F64(draws) / 1e12).log1p()
  variance = mean - weight * weight * (1.0 / 1e12 - 1.0 / (1e12 + F64(draws)))
  var rng = random.new(1), total = 0.0, squares = 0.0
  for _ in 0..runs {
    var trail = Trail.new(Urn { weight, whole: 1e12, gain: 0.0 })
    _ = trail.successes(1_000_000_000_000, edit rng)
    error = (F64(trail.successes(draws, edit rng)) - mean) / variance.sqrt()
    total += error
    squares += error * error
  }

  expect (total / F64(runs)).is_near(0.0, 0.1) and (squares / F64(runs)).is_near(1.0, 0.15)
}

test "a trail's answers fit together, in whatever order they're asked for" (asked: List<Size>) {
  (weight, whole) = each((-0.4, -0.4), (1e-300, 1.0), (3.0, 9.0), (1e9, 1e9), (1e300, 1e300))
  var rng = random.new(1), trail = Trail.new(Urn { weight, whole, gain: each(0.5, 1.0) })
  answers = asked.first_items(6).map(draws => (draws, trail.successes(draws, edit rng)))
  var (done, won) = (0, 0)
  for (draws, successes) in answers.sorted() {
    expect 0 <= successes - won <= draws - done
    expect trail.successes(draws, edit rng) == successes
    (done, won) = (draws, successes)
  }
}

test "a trail of certain draws counts every one" {
  var rng = random.new(1), trail = Trail.new(Urn { weight: 1e300, whole: 1e300, gain: 0.0 })
  for draws in [1 << 56, (1 << 56) - 1, 1, 0] { expect trail.successes(draws, edit rng) == draws }
}
