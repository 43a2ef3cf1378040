// Checks the chances in runs that are far too long for the exact model to follow.

import pitmanyor { Group, Process, Settings, root }
import random

// Returns a tree of three levels, and its two lowest groups.
fn family() -> (Process<Text>, List<Group>) {
  var process = Process<Text>.new(Settings.new(0.7, 30.0))
  region = process.add_group(root, Settings.new(0.6, 20.0))
  towns = [0.6, 0.3].map(discount => process.add_group(region, Settings.new(discount, 20.0)))
  (process, towns)
}

// How much more often something has happened than its chances said, as those changed.
data Excess { times: F64 = 0.0, variance: F64 = 0.0 }

fn Excess.record(edit self, has_happened: Bool, chance: F64) {
  @times += F64(Int(has_happened)) - chance
  @variance += chance * (1.0 - chance)
}

fn Excess.is_by_chance(self) -> Bool { @times.abs() <= 5.0 * @variance.sqrt() }

test "draws come as often as their chances say, while others are withdrawn" {
  var rng = random.new(1)
  var (process, towns) = family()
  watched = List.filled_by(20, n => process.observe(towns[n % 2], "word {n}", edit rng))
  var fresh = Excess {}, repeats = List.filled(watched.size, Excess {})
  var drawn = List<(Group, pitmanyor.Category)>()
  for n in 0..60_000 {
    town = towns[n % 2]
    novelty = process.novelty(town)
    chances = watched.map(category => process.probability(town, category))
    known = process.category_count(root)

    category = process.draw(town, edit rng)
    fresh.record(process.category_count(root) > known, novelty)
    for at, edit excess in repeats { excess.record(category == watched[at], chances[at]) }

    drawn.push((town, category))
    if n % 3 == 2 {
      (place, unwanted) = drawn.swap_remove(rng.below(drawn.size))
      process.withdraw_category(place, unwanted, edit rng)
    }
  }

  expect fresh.is_by_chance() and repeats.all(excess => excess.is_by_chance())
}

test "withdrawing many draws takes back about the requests that they made" {
  var rng = random.new(1)
  var (process, towns) = family()
  for n in 0..20_000 { _ = process.draw(towns[n % 2], edit rng) }
  before = process.all_groups().map(group => F64(process.totals(group).requests))

  extras = List.filled_by(40_000, n => process.draw(towns[n % 2], edit rng))
  for n, category in extras { process.withdraw_category(towns[n % 2], category, edit rng) }

  // Which clusters close is random, so the counts needn't come back exactly.
  for at, group in process.all_groups() {
    expect F64(process.totals(group).requests).is_near(before[at], 5.0 * before[at].sqrt())
  }
}
