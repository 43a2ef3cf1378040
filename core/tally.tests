import random
import ./frequencies { expect_frequency }

const ant = Category { id: 7 }
const bee = Category { id: 8 }
const cat = Category { id: 9 }

test "a category's first use opens a cluster, and its last one closes it" {
  var rng = random.new(1), tally = Tally.new(none, Settings.new(0.5, 1.0))
  expect tally.add(ant, :request, true, edit rng)
  expect not tally.add(ant, :observation, true, edit rng)
  expect (tally.observations_of(ant), tally.uses_of(ant), tally.clusters_of(ant)) == (1, 2, 1)

  expect not tally.remove(ant, :request, edit rng)
  expect tally.remove(ant, :observation, edit rng)
  expect not tally.has(ant) and (tally.observations, tally.uses, tally.clusters) == (0, 0, 0)
}

test "a category is chosen by its uses less its discounts, even after another has gone" {
  var rng = random.new(2), tally = Tally.new(none, Settings.new(0.75, 1.0))
  _ = tally.add(ant, :observation, true, edit rng)
  for _ in 0..3 { _ = tally.add(bee, :observation, false, edit rng) }
  for _ in 0..4 { _ = tally.add(cat, :observation, true, edit rng) }
  _ = tally.remove(ant, :observation, edit rng)

  expect tally.joining_chance(ant) == 0.0
  expect tally.joining_chance(bee) == 0.75 / 8.0
  expect tally.joining_chance(cat) == 3.25 / 8.0
  expect tally.opening_chance() == 4.0 / 8.0

  var chosen = Map<Category, Int>()
  for _ in 0..20_000 { chosen.increment(tally.choose(edit rng)) }
  expect chosen.size == 2
  expect_frequency(chosen[bee], 20_000, 0.75 / 4.0)
}
