fn expect_close(actual: F64, expected: F64) { expect actual.is_near(expected, expected * 1e-11) }

// The chance of opening is linear in the clusters, so their mean can be followed draw by draw.
fn stepwise(discount: F64, concentration: F64, uses: Int, clusters: Int, draws: Int) -> F64 {
  var opened = 0.0
  for n in uses..uses + draws {
    pull = concentration + discount * (F64(clusters) + opened)
    opened += if n == 0 { 1.0 } else { pull / (concentration + F64(n)) }
  }

  opened
}

test "it agrees with following the mean one draw at a time" {
  discount = each(0.0, 1e-300, 1e-9, 0.3, 0.999)
  concentration = each(1e-6 - discount, 2.0, 1e9, 1e300)
  (uses, clusters) = each((0, 0), (1, 1), (1000, 40))
  draws = each(0, 1, 2, 500, 501, 502, 20_000)
  expect_close(
    expected_openings(Settings.new(discount, concentration), uses, clusters, draws),
    stepwise(discount, concentration, uses, clusters, draws),
  )
}

// These values are from Pitman's closed form, worked out to 400 digits with mpmath.
test "it stays accurate at sizes that are too large to step through" {
  (discount, concentration, uses, clusters, draws, expected) = each(
    (0.5, 1.0, 1, 1, 1_000_000, 2253.760308853739),
    (0.0, 10.0, 100, 25, 1_000_000_000_000, 229.3509309178651),
    (1e-12, 10.0, 100, 25, 1_000_000_000_000, 229.3509309210685),
    (0.9, -0.5, 1_000_000_000_000, 10_000_000_000, 1000, 8.99999999905495),
    (0.25, 1e15, 3, 3, 1_000_000, 999999.9996249981),
    (0.75, 2.0, 5, 3, 1 << 56, 5868237531998.051),
  )
  settings = Settings.new(discount, concentration)
  expect_close(expected_openings(settings, uses, clusters, draws), expected)
}
