// A helper for tests of how often something random happens.

// Expects an event that has this chance to have happened about as often as it should. The margin is
// five standard deviations, and is 0 for an event that's certain or impossible.
pub fn expect_frequency(times: Int, trials: Int, chance: F64) {
  mean = F64(trials) * chance
  expect F64(times).is_near(mean, 5.0 * (mean * (1.0 - chance)).sqrt())
}
