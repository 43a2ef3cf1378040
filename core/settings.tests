test "a discount is from 0 up to 1" {
  expect Settings.new(each(0.0, 0.5, 0.999), 1.0) succeeds
  expect Settings.new(each(-0.1, 1.0, F64.nan()), 1.0) fails :discount
}

test "a concentration is finite, and more than minus the discount" {
  expect Settings.new(0.5, each(-0.49, 0.0, F64.max_value())) succeeds
  expect Settings.new(0.5, each(-0.5, F64.infinity(), F64.nan())) fails :concentration
  expect Settings.new(0.0, 0.0) fails :concentration
}

test "settings that are refused say why, and a bad discount comes first" {
  (discount, concentration, reason) = each(
    (1.0, -5.0, "the discount must be at least 0 and less than 1"),
    (0.5, -0.5, "the concentration must be finite, and more than minus the discount"),
  )
  expect Settings.new(discount, concentration) fails _
  _ = Settings.new(discount, concentration) catch refusal { expect "{refusal}" == reason }
}

test "the first draw always opens a cluster" {
  expect Settings.new(0.5, each(-0.25, 0.0, 3.0)).opening_chance(0, 0) == 1.0
}

test "a draw either opens a cluster or joins one" {
  settings = Settings.new(0.5, 2.0)
  expect settings.opening_chance(6, 2) == 3.0 / 8.0
  expect settings.weight(6, 2) == 5.0
}
