import random
import ./tally { Category }

fn spread_of(clusters: fn(Int) -> Size) -> Spread {
  settings = Settings.new(0.5, 1.0)
  states = List.filled_by(scenarios, at => State { settings, uses: 1000, clusters: clusters(at) })
  Spread { fitted: states[0], states }
}

test "requests that keep rising or falling have drifted, and those that stay or jitter haven't" {
  spreads: Spreads = Map.of_pairs([
    (0, spread_of(_ => 333)),
    (1, spread_of(at => 500 + at % 7)),
    (2, spread_of(at => 500 + at % 7 + at / 10)),
    (3, spread_of(at => 500 - at)),
  ])

  expect not has_drifted(spreads, [each(0, 1)])
  expect has_drifted(spreads, [0, each(2, 3)])
}

test "a scenario's totals grow and shrink with the group's, but always cover its categories" {
  (usual, other) = (Settings.new(0.5, 1.0), Settings.new(0.1, 2.0))
  fitted = State { settings: usual, uses: 40, clusters: 20 }
  states = List.filled(scenarios, State { settings: other, uses: 60, clusters: 10 })
  spreads: Spreads = Map.of_pairs([(0, Spread { fitted, states })])

  // Every other use opens a cluster, in one of two categories.
  (now, uses, clusters) = each((40, 60, 10), (80, 120, 20), (4, 6, 2), (0, 0, 0))
  var rng = random.new(1), group = Tally.new(0, usual)
  for n in 0..now {
    _ = group.add(Category { id: n / 2 % 2 }, :observation, n % 2 == 1, edit rng)
  }

  expect state_of([group], spreads, 0, 7) == State { settings: other, uses, clusters }
  expect state_of([group], Map(), 0, 7) == State.of(group)
}
