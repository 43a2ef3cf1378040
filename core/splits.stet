// Proposes how to split a cluster in two, and gives the odds by which to accept that.

import random { Rng }
import ./clusters { Positive }

// A power of 0 would leave no piece to propose. Any other is valid, and only affects the speed.
const lowest_power = 0.05

// Up to this size, multiplying out a cohesion is quicker than its formula.
const largest_multiplied = 30

// Chooses how many of a cluster's uses to split off. It follows a power law that's close to that of
// the clusters' own sizes, so that most splits are accepted.
pub fn propose_piece(whole: Positive, discount: F64, edit rng: Rng) -> Positive {
  proved require whole >= 2
  claim result < whole

  tail = 1.0 - rng.float() * (1.0 - chance_above(whole - 1, discount))
  size = (tail.pow(-1.0 / max(discount, lowest_power)) - 1.0) * (1.0 - discount)
  size.ceil().to_int_clamped(1, whole - 1)
}

// The power law's chance of a piece above this size, if the cluster set no limit.
fn chance_above(size: Int, discount: F64) -> F64 {
  (1.0 + F64(size) / (1.0 - discount)).pow(-max(discount, lowest_power))
}

// The Metropolis-Hastings ratio of a split, for a pull of 1, in a category that has these uses and
// clusters before it. A split picks its cluster by size. The merge that undoes it picks the piece
// from all the clusters alike, and then the rest by size.
pub fn odds(whole: Positive, piece: Positive, uses: Int, clusters: Int, discount: F64) -> F64 {
  weights = cohesion(piece, discount) * cohesion(whole - piece, discount)
    / (cohesion(whole, discount) * F64(piece))
  picks = F64(uses) / ((F64(uses) - F64(piece)) * (F64(clusters) + 1.0))
  proposed = (chance_above(piece - 1, discount) - chance_above(piece, discount))
    / (1.0 - chance_above(whole - 1, discount))
  weights * picks / proposed
}

// The product of 1 - discount / n, for each n in 1..size.
fn cohesion(size: Int, discount: F64) -> F64 {
  if size > largest_multiplied {
    uses = F64(size)
    return ((uses - discount).ln_gamma() - uses.ln_gamma() - (1.0 - discount).ln_gamma()).exp()
  }

  var product = 1.0
  for n in 1..size { product *= 1.0 - discount / F64(n) }
  product
}
