import random

const runs = 2000

test "leaping gives the same spread as making every draw" {
  (weight, whole) = each((0.5, 1.0), (300.0, 1000.0), (990.0, 1000.0))
  urn = Urn { weight, whole, gain: each(0.0, 0.6, 1.0) }
  var rng = random.new(1)
  plain = List.filled_by(runs, _ => {
    var successes = 0
    for done in 0..5000 {
      successes += Int(rng.chance((weight + urn.gain * F64(successes)) / (whole + F64(done))))
    }

    successes
  })

  // Two samples of this size from one distribution differ by more about once in 2,500 times.
  quick = List.filled_by(runs, _ => urn.successes(5000, edit rng))
  for most in Set.of(plain) {
    expect (quick.count(n => n <= most) - plain.count(n => n <= most)).abs() <= 130
  }
}

test "a long tail is counted quickly, however many draws there are" {
  var rng = random.new(1)
  successes = Urn { weight: 1e6, whole: 4e6, gain: 0.5 }.successes(1 << 56, edit rng)
  expect F64(successes).is_near(2.68433e11, 1e9)
}

test "a chance that rounds to 0 never succeeds" {
  var rng = random.new(1)
  expect failures_before_success(each(0.0, 1e-300), edit rng) is none
}
