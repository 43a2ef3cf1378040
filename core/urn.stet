// Counts the successes in a long run of draws, without visiting each one.

part urn_trail

import random { Rng }

// A draw succeeds by a chance of weight / whole. Each adds 1 to the whole, and each success adds
// the gain, which is from 0 to 1, to the weight.
pub data Urn { weight: F64, whole: F64, gain: F64 }

fn Urn.chance(self) -> F64 { @weight / @whole }

fn Urn.after(self, draws: Int, successes: Int) -> Urn {
  Urn { weight: @weight + @gain * F64(successes), whole: @whole + F64(draws), gain: @gain }
}

// The mean and the variance of the successes in a stretch of draws.
fn Urn.moments(self, draws: Size) -> (F64, F64) {
  // The halves make this integral close to the sum over the draws.
  growth = (F64(draws) / (@whole + (@gain - 1.0) / 2.0)).log1p()
  exponent = @gain * growth
  mean = @weight * growth * if exponent == 0.0 { 1.0 } else { exponent.expm1() / exponent }
  (mean, mean * (1.0 - mean / F64(draws)) * exponent.exp())
}

// Draws from the geometric distribution. It returns none for more failures than a Size can count.
fn failures_before_success(chance: F64, edit rng: Rng) -> Size? {
  if chance >= 1.0 { return 0 }
  failures = (-rng.float()).log1p() / (-chance).log1p()
  Size.of(try failures.floor().to_int())
}
