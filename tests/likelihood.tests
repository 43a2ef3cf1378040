// Judges fits by the exact likelihood of the observations, for a root with two children. A fit only
// samples the ways that they could be clustered, and this adds up all of them.

import pitmanyor { Settings, Sharing, root }
import random
import ./helpers { usual }
import ./model { ModelGroup }
import ./trials { Trial }

// How often each of the two children observed one category.
data Seen { north: Int, south: Int }

// The strength is the concentration plus the discount, so any above 0 is valid.
data Guess { discount: F64, strength: F64 }

// The root's guess comes first. The children have one each, or share the second.
fn likelihood(seen: [Seen], guesses: [Guess]) -> F64 {
  (supply, north, south) = (guesses[0], guesses[1], guesses[guesses.size - 1])

  // The weight of all the ways in which the two children make these numbers of requests.
  var ways = Map.of_pairs([((0, 0), 1.0)])
  for category in seen {
    var extended = Map<(Int, Int), F64>()
    for i, in_north in splits(category.north, north.discount) {
      for j, in_south in splits(category.south, south.discount) {
        weight = in_north * in_south * rising(1.0 - supply.discount, 1.0, i + j - 1)
        if weight == 0.0 { continue }
        for (m, n), so_far in ways {
          extended.get_or_insert((m + i, n + j), 0.0) += so_far * weight
        }
      }
    }

    ways = extended
  }

  var total = 0.0
  for (m, n), weight in ways {
    total += weight * north.scale(seen.sum(category => category.north), m)
      * south.scale(seen.sum(category => category.south), n) * supply.scale(m + n, seen.size)
  }

  total
}

// The weight of all the ways to split these uses into each number of clusters, from 0 up.
fn splits(uses: Int, discount: F64) -> List<F64> {
  var ways: List<F64> = [1.0]
  for before in 0..uses {
    ways = List.filled_by(before + 2, clusters => {
      opened = ways.get(clusters - 1) else 0.0
      opened + (ways.get(clusters) else 0.0) * (F64(before) - discount * F64(clusters))
    })
  }

  ways
}

// The part of a clustering's chance that only depends on the group's totals.
fn Guess.scale(self, uses: Int, clusters: Int) -> F64 {
  rising(@strength, @discount, clusters - 1) / rising(@strength + 1.0 - @discount, 1.0, uses - 1)
}

fn rising(start: F64, step: F64, factors: Int) -> F64 {
  var product = 1.0
  for n in 0..factors { product *= start + step * F64(n) }
  product
}

// What a fit is meant to make highest, which is the likelihood times the prior.
fn score(seen: [Seen], guesses: [Guess]) -> F64 {
  var product = likelihood(seen, guesses)
  for guess in guesses {
    second_opens = guess.strength / (guess.strength + 1.0 - guess.discount)
    product *= second_opens * (1.0 - second_opens) * (1.0 - guess.discount)
  }

  product
}

// The score at the top of the hill that these guesses are on.
fn summit(seen: [Seen], guesses: [Guess]) -> F64 {
  var best = copy guesses, best_score = score(seen, guesses), has_climbed = true
  while has_climbed {
    has_climbed = false
    for at in 0..best.size {
      for (longer, stronger) in [(1, 0), (-1, 0), (0, 1), (0, -1), (1, -1), (-1, 1)] {
        var trial = copy best
        trial[at].discount = (trial[at].discount + 0.05 * F64(longer)).clamp(0.0, 0.99)
        trial[at].strength *= (0.15 * F64(stronger)).exp()
        trial_score = score(seen, trial)
        if trial_score > best_score { (best, best_score, has_climbed) = (trial, trial_score, true) }
      }
    }
  }

  best_score
}

test "the likelihood agrees with the plain model" {
  family = [
    ModelGroup { parent: none, discount: 0.25, concentration: 1.0 },
    ModelGroup { parent: 0, discount: 0.5, concentration: -0.25 },
    ModelGroup { parent: 0, discount: 0.0, concentration: 2.0 },
  ]

  var chance = 0.0
  for world in model.worlds_after(family, [1, 1, 1, 1, 2, 2]) {
    if world.drawn == [0, 0, 1, 0, 0, 0] { chance += world.chance }
  }

  guesses = family.map(group => {
    Guess { discount: group.discount, strength: group.concentration + group.discount }
  })

  seen = [Seen { north: 3, south: 2 }, Seen { north: 1, south: 0 }]
  expect likelihood(seen, guesses).is_near(chance, 1e-15)
}

test "a fit ends near a peak of the exact likelihood" {
  set_time_limit(120s)
  var rng = random.new(each(1..=8))
  sharing = each(Sharing.all)
  made_by = List.filled_by(3, _ => Settings.new(0.8 * rng.float(), 1.0 + 10.0 * rng.float()))
  var process = Trial.with_children(made_by[0], made_by[1..], usual(), 25, edit rng).process
  process.fit(edit rng, sharing)

  groups = process.all_groups()
  seen = process.categories(root).map(category => Seen {
    north: process.counts(groups[1], category).observations,
    south: process.counts(groups[2], category).observations,
  })

  fitted = groups.first_items(if sharing is :separate { 3 } else { 2 }).map(group => {
    settings = process.settings(group)
    Guess { discount: settings.discount, strength: settings.concentration + settings.discount }
  })

  // The fit samples, so it can't be expected to end on the very top.
  expect score(seen, fitted) / summit(seen, fitted) >= 0.8
}
