import random
import ../tests/model { ModelGroup }
import ./frequencies { expect_frequency }

const ant = Category { id: 0 }

// A root, with one child that has two children of its own.
fn family() -> List<Tally> {
  settings = Settings.new(0.5, 1.0)
  var groups: List<Tally> = [Tally.new(none, settings)]
  for parent in [0, 1, 1] { add_group(edit groups, parent, settings) }
  groups
}

fn uses(groups: [Tally]) -> List<Int> { groups.map(group => group.uses_of(ant)) }

test "a request goes up as far as the group that it joins" {
  var rng = random.new(1), groups = family()
  add_use(edit groups, 2, ant, :observation, 0, edit rng)
  expect uses(groups) == [1, 1, 1, 0]
  add_use(edit groups, 2, ant, :observation, 2, edit rng)
  expect uses(groups) == [1, 1, 2, 0]
  add_use(edit groups, 3, ant, :observation, 1, edit rng)
  expect uses(groups) == [1, 2, 2, 1]
  add_use(edit groups, 3, ant, :observation, 0, edit rng)
  expect uses(groups) == [2, 3, 2, 2]
}

test "a request is taken back when its cluster closes" {
  var rng = random.new(1), groups = family()
  add_use(edit groups, 2, ant, :observation, 0, edit rng)
  add_use(edit groups, 2, ant, :observation, 2, edit rng)
  remove_use(edit groups, 2, ant, :observation, edit rng)
  expect uses(groups) == [1, 1, 1, 0]
  remove_use(edit groups, 2, ant, :observation, edit rng)
  expect groups.all(group => not group.has(ant))
}

test "a group that only has requests is resampled too" {
  var rng = random.new(1), groups = family(), times_joined = 0
  for town in [2, 3] { add_use(edit groups, town, ant, :observation, 0, edit rng) }
  for _ in 0..20_000 {
    resample(edit groups, edit rng)
    times_joined += Int(groups[1].clusters == 1)
  }

  // The second request joins the first by a chance of 1/4, or goes on to join it at the root by a
  // chance of 3/4 * 1/4.
  expect_frequency(times_joined, 20_000, 4.0 / 7.0)
}

test "splits and merges give the requests their exact chances, given what was observed" {
  drawn: List<Int> = each([0, 0, 0, 0, 0], [0, 0, 1, 0, 1])
  schedule = [2, 2, 3, 2, 1]
  modeled = [
    ModelGroup { parent: none, discount: 0.3, concentration: 1.0 },
    ModelGroup { parent: 0, discount: 0.6, concentration: -0.1 },
    ModelGroup { parent: 1, discount: 0.5, concentration: 0.5 },
    ModelGroup { parent: 1, discount: 0.0, concentration: 2.0 },
  ]

  var chances = Map<List<Int>, F64>(), total = 0.0
  for world in model.worlds_after(modeled, schedule).filter(world => world.drawn == drawn) {
    requests = List.filled_by(4, group => world.clusters.count(each => each.group == group))
    chances.get_or_insert(requests, 0.0) += world.chance
    total += world.chance
  }

  var rng = random.new(1), groups = family(), seen = Map<List<Int>, Int>()
  for at, group in modeled {
    groups[at].settings = Settings.new(group.discount, group.concentration)
  }

  for at, id in drawn {
    add_use(edit groups, schedule[at], Category { id }, :observation, 0, edit rng)
  }

  for _ in 0..10_000 {
    for _ in 0..100 {
      (group, category) = (1 + rng.below(3), Category { id: rng.below(2) })
      if rng.chance(0.5) {
        try_split(edit groups, group, category, edit rng)
      } else {
        try_merge(edit groups, group, category, edit rng)
      }
    }

    seen.increment(groups.map(group => group.clusters))
  }

  for requests, chance in chances {
    expect_frequency(seen.get(requests) else 0, 10_000, chance / total)
  }
}

test "reclustering agrees with resampling, for common and rare categories together" {
  var rng = random.new(1), groups = family(), totals = [0.0; 4], expected = [0.0; 4]
  for n in 0..200 {
    add_use(edit groups, 2 + n % 2, Category { id: n / 180 }, :observation, 0, edit rng)
  }

  var resampled = copy groups
  for _ in 0..30_000 {
    recluster(edit groups, edit rng)
    resample(edit resampled, edit rng)
    for at in 0..4 {
      totals[at] += F64(groups[at].clusters)
      expected[at] += F64(resampled[at].clusters)
    }
  }

  for at in 0..4 { expect totals[at].is_near(expected[at], 0.03 * expected[at]) }
}

test "merging everything leaves one request for each category, at every level" {
  var rng = random.new(1), groups = family()
  for n in 0..50 {
    add_use(edit groups, 2 + n % 2, ant, :observation, 0, edit rng)
  }

  for group in reverse 1..4 { merge_all(edit groups, group, edit rng) }
  expect uses(groups) == [1, 2, 25, 25]
}
