// Counts the successes in a long run of draws, without visiting each one.

part urn_trail

import random { Rng }

// A draw succeeds by a chance of weight / whole. Each adds 1 to the whole, and each success adds
// the gain, which is from 0 to 1, to the weight.
pub data Urn { weight: F64, whole: F64, gain: F64 }

// If a stretch of draws should have this many successes and this many failures, the number of
// successes is close enough to normal.
const many = 100.0

pub fn Urn.successes(self, draws: Size, edit rng: Rng) -> Size {
  claim result <= draws

  var done = 0, total = 0
  while done < draws {
    decreases draws - done

    // A stretch at most doubles the whole, so the chance doesn't change much in it.
    now = @after(done, total)
    stretch = now.whole.to_int_clamped(1, draws - done)
    total += if min(now.chance(), 1.0 - now.chance()) * F64(stretch) >= many {
      now.leap(stretch, edit rng)
    } else {
      count_successes(stretch, edit rng, (made, won) => now.after(made, won).chance())
    }

    done += stretch
  }

  total
}

fn Urn.chance(self) -> F64 { @weight / @whole }

fn Urn.after(self, draws: Int, successes: Int) -> Urn {
  Urn { weight: @weight + @gain * F64(successes), whole: @whole + F64(draws), gain: @gain }
}

// Draws the number of successes from a normal distribution.
fn Urn.leap(self, draws: Size, edit rng: Rng) -> Size {
  claim result <= draws

  (mean, variance) = @moments(draws)
  (mean + variance.sqrt() * rng.normal()).round().to_int_clamped(0, draws)
}

// The mean and the variance of the successes in a stretch of draws.
fn Urn.moments(self, draws: Size) -> (F64, F64) {
  // The halves make this integral close to the sum over the draws.
  growth = (F64(draws) / (@whole + (@gain - 1.0) / 2.0)).log1p()
  exponent = @gain * growth
  mean = @weight * growth * if exponent == 0.0 { 1.0 } else { exponent.expm1() / exponent }
  (mean, mean * (1.0 - mean / F64(draws)) * exponent.exp())
}

// Counts successes exactly, where `chance` gives the next draw's from the draws and successes so
// far. It may only fall until a success. So this skips ahead as if the chance had stayed the same,
// and then keeps that success by the share of the chance that's left.
pub fn count_successes(draws: Size, edit rng: Rng, chance: pure fn(Size, Size) -> F64) -> Size {
  claim result <= draws

  var done = 0, successes = 0
  loop {
    invariant 0 <= successes <= done <= draws
    decreases draws - done

    highest = chance(done, successes)
    skipped = failures_before_success(highest, edit rng) else return successes
    if skipped >= draws - done { return successes }
    done += skipped
    successes += Int(rng.chance(chance(done, successes) / highest))
    done += 1
  }
}

// Draws from the geometric distribution. It returns none for more failures than a Size can count.
fn failures_before_success(chance: F64, edit rng: Rng) -> Size? {
  if chance >= 1.0 { return 0 }
  failures = (-rng.float()).log1p() / (-chance).log1p()
  Size.of(try failures.floor().to_int())
}
