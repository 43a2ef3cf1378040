fn spread_of(clusters: fn(Int) -> Size) -> Spread {
  settings = Settings.new(0.5, 1.0)
  states = List.filled_by(scenarios, at => State { settings, uses: 1000, clusters: clusters(at) })
  Spread { fitted: states[0], states }
}

test "requests that keep rising or falling have drifted, and those that stay or jitter haven't" {
  spreads: Spreads = Map.of_pairs([
    (0, spread_of(_ => 333)),
    (1, spread_of(at => 500 + at % 7)),
    (2, spread_of(at => 500 + at % 7 + at / 10)),
    (3, spread_of(at => 500 - at)),
  ])

  expect not has_drifted(spreads, [each(0, 1)])
  expect has_drifted(spreads, [0, each(2, 3)])
}
