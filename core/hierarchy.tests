import random

const ant = Category { id: 0 }

// A root, with one child that has two children of its own.
fn family() -> List<Tally> {
  settings = Settings.new(0.5, 1.0)
  var groups: List<Tally> = [Tally.new(none, settings)]
  for parent in [0, 1, 1] { add_group(edit groups, parent, settings) }
  groups
}

fn uses(groups: [Tally]) -> List<Int> { groups.map(group => group.uses_of(ant)) }

test "a request goes up as far as the group that it joins" {
  var rng = random.new(1), groups = family()
  add_use(edit groups, 2, ant, :observation, 0, edit rng)
  expect uses(groups) == [1, 1, 1, 0]
  add_use(edit groups, 2, ant, :observation, 2, edit rng)
  expect uses(groups) == [1, 1, 2, 0]
  add_use(edit groups, 3, ant, :observation, 1, edit rng)
  expect uses(groups) == [1, 2, 2, 1]
  add_use(edit groups, 3, ant, :observation, 0, edit rng)
  expect uses(groups) == [2, 3, 2, 2]
}

test "a request is taken back when its cluster closes" {
  var rng = random.new(1), groups = family()
  add_use(edit groups, 2, ant, :observation, 0, edit rng)
  add_use(edit groups, 2, ant, :observation, 2, edit rng)
  remove_use(edit groups, 2, ant, :observation, edit rng)
  expect uses(groups) == [1, 1, 1, 0]
  remove_use(edit groups, 2, ant, :observation, edit rng)
  expect groups.all(group => not group.has(ant))
}
