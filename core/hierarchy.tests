import random
import ./frequencies { expect_frequency }

const ant = Category { id: 0 }

// A root, with one child that has two children of its own.
fn family() -> List<Tally> {
  settings = Settings.new(0.5, 1.0)
  var groups: List<Tally> = [Tally.new(none, settings)]
  for parent in [0, 1, 1] { add_group(edit groups, parent, settings) }
  groups
}

fn uses(groups: [Tally]) -> List<Int> { groups.map(group => group.uses_of(ant)) }

test "a request goes up as far as the group that it joins" {
  var rng = random.new(1), groups = family()
  add_use(edit groups, 2, ant, :observation, 0, edit rng)
  expect uses(groups) == [1, 1, 1, 0]
  add_use(edit groups, 2, ant, :observation, 2, edit rng)
  expect uses(groups) == [1, 1, 2, 0]
  add_use(edit groups, 3, ant, :observation, 1, edit rng)
  expect uses(groups) == [1, 2, 2, 1]
  add_use(edit groups, 3, ant, :observation, 0, edit rng)
  expect uses(groups) == [2, 3, 2, 2]
}

test "a request is taken back when its cluster closes" {
  var rng = random.new(1), groups = family()
  add_use(edit groups, 2, ant, :observation, 0, edit rng)
  add_use(edit groups, 2, ant, :observation, 2, edit rng)
  remove_use(edit groups, 2, ant, :observation, edit rng)
  expect uses(groups) == [1, 1, 1, 0]
  remove_use(edit groups, 2, ant, :observation, edit rng)
  expect groups.all(group => not group.has(ant))
}

test "a group that only has requests is resampled too" {
  var rng = random.new(1), groups = family(), times_joined = 0
  for town in [2, 3] { add_use(edit groups, town, ant, :observation, 0, edit rng) }
  for _ in 0..20_000 {
    resample(edit groups, edit rng)
    times_joined += Int(groups[1].clusters == 1)
  }

  // The second request joins the first by a chance of 1/4, or goes on to join it at the root by a
  // chance of 3/4 * 1/4.
  expect_frequency(times_joined, 20_000, 4.0 / 7.0)
}
