// Helpers for tests of how often something random happens.

// Expects an event that has this chance to have happened about as often as it should. The margin is
// five standard deviations, and is 0 for an event that's certain or impossible.
pub fn expect_frequency(times: Int, trials: Int, chance: F64) {
  mean = F64(trials) * chance
  expect F64(times).is_near(mean, 5.0 * (mean * (1.0 - chance)).sqrt())
}

// Expects two samples of one size to have about as many outcomes up to any value. The margin is in
// units of the square root of that size. Samples of one distribution differ by more than the usual
// one about once in 10,000 times.
pub fn expect_same_distribution(first: [Int], second: [Int], margin: F64 = 3.16) {
  expect first.size == second.size
  (a, b) = (first.sorted(), second.sorted())
  for most in Set.of(a + b) {
    gap = a.partition_point(n => n <= most) - b.partition_point(n => n <= most)
    expect F64(gap.abs()) <= margin * F64(a.size).sqrt()
  }
}
