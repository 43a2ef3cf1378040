import random
import ./frequencies { expect_frequency }
import ./tally { Category }

type ClusterSize = Int where 1 <= it <= 40
type Sizes = List<ClusterSize> where it.size <= 12
type Sample = List<Sizes> where it.size <= 4

fn evidence_of(sample: [Sizes], times: Positive = 1) -> Evidence {
  var rng = random.new(1), evidence = Evidence.new(times)
  for sizes in sample {
    var group = Tally.new(none, Settings.new(0.5, 1.0))
    for id, size in sizes {
      for _ in 0..size { _ = group.add(Category { id }, :observation, true, edit rng) }
    }

    for _ in 0..times { evidence.add(group) }
  }

  evidence
}

// Multiplies the prior by the chance of each draw in turn, as logarithms.
fn plain_score(sample: [Sizes], discount: F64, concentration: F64) -> F64 {
  second_opens = (concentration + discount) / (concentration + 1.0)
  var score = (second_opens * (1.0 - second_opens) * (1.0 - discount)).ln()
  for sizes in sample {
    var uses = 0
    for clusters, size in sizes {
      for joined in 0..size {
        pull = if joined == 0 {
          concentration + discount * F64(clusters)
        } else {
          F64(joined) - discount
        }

        if uses > 0 { score += (pull / (concentration + F64(uses))).ln() }
        uses += 1
      }
    }
  }

  score
}

fn expect_best(sample: [Sizes]) {
  found = evidence_of(sample).best_settings()
  expect (found is none) == sample.all(sizes => sizes.sum(size => size) < 2)
  best = found else return

  score = plain_score(sample, best.discount, best.concentration)
  for tenths in 0..10 {
    discount = F64(tenths) / 10.0
    for power in -12..16 {
      expect plain_score(sample, discount, F64(power).exp2() - discount) <= score + 1e-6
    }
  }

  for nudge in [0.999, 1.001] {
    strength = best.concentration + best.discount
    discount = best.discount * nudge
    expect plain_score(sample, best.discount, strength * nudge - best.discount) <= score + 1e-9
    expect plain_score(sample, discount, strength - discount) <= score + 1e-9
  }
}

test "no other settings explain the clusters better" (sample: Sample) { expect_best(sample) }

test "of two peaks in the likelihood, the higher is found" {
  // They're at discounts of 0 and about 0.53.
  expect_best([[3], [2, 1, 1, 1, 2, 2, 2, 1, 2, 1, 2, 1]])
}

test "sampling the same clusters again doesn't make them count for more against the prior" {
  sample: Sample = [[6, 1, 1, 1], [2, 1]]
  once = evidence_of(sample).best_settings() else panic("there is evidence")
  often = evidence_of(sample, 50).best_settings() else panic("there is evidence")
  expect often.discount.is_near(once.discount, 1e-5)
  expect often.concentration.is_near(once.concentration, 1e-5)
}

test "there are best settings for no repeats, and for nothing but repeats" {
  expect_best([List<ClusterSize>.filled(each(2, 12), 1)])
  expect_best([[each(2, 40)]])
}

test "redrawn settings come up in proportion to their likelihood times the prior" {
  sample: Sample = each([], [[6, 1, 1, 1], [2, 1]], [[30, 9, 4, 2, 2, 1, 1, 1, 1, 1, 1]])
  evidence = evidence_of(sample)
  var rng = random.new(1), current = Settings.new(0.5, 1.0), drawn = List<Settings>()
  for _ in 0..4000 {
    for _ in 0..5 { current = evidence.redraw(current, edit rng) }
    drawn.push(current)
  }

  // This adds up the density over a grid, for the regions on either side of a few lines.
  var masses = Map<(Bool, Bool, Bool), F64>(), total = 0.0
  for hundredths in 0..100 {
    for tenths in -150..150 {
      discount = (F64(hundredths) + 0.5) / 100.0
      point = Settings.new(discount, ((F64(tenths) + 0.5) / 10.0).exp() - discount)
      mass = plain_score(sample, discount, point.concentration).exp()
      masses.get_or_insert(region_of(point), 0.0) += mass
      total += mass
    }
  }

  for region, mass in masses {
    expect_frequency(drawn.count(point => region_of(point) == region), drawn.size, mass / total)
  }
}

fn region_of(point: Settings) -> (Bool, Bool, Bool) {
  ln_strength = (point.concentration + point.discount).ln()
  (point.discount < 0.3, ln_strength < 0.0, ln_strength < 1.0)
}

// How many of these groups have each pattern of clusters, if they're drawn with these settings.
fn draw_patterns(groups: Int, uses: Int, made_by: Settings, edit rng: Rng) -> Map<Sizes, Int> {
  var patterns = Map<Sizes, Int>()
  for _ in 0..groups {
    var sizes = List<ClusterSize>()
    for made in 0..uses {
      if rng.chance(made_by.opening_chance(made, sizes.size)) {
        sizes.push(1)
      } else {
        weights = sizes.map(size => F64(size) - made_by.discount)
        sizes[rng.weighted(weights) else panic("there is a cluster")] += 1
      }
    }

    patterns.increment(sizes.sorted())
  }

  patterns
}

// The chance that the discount is in each of 50 equal ranges, added up over a fine grid.
fn discount_chances(patterns: Map<Sizes, Int>) -> List<F64> {
  scores = List.filled_by(50, cell => List.filled_by(1500, step => {
    discount = (F64(cell) + 0.5) / 50.0
    concentration = (F64(step) / 125.0 - 6.0).exp() - discount
    prior = plain_score([], discount, concentration)
    var score = prior
    for sizes, times in patterns {
      score += F64(times) * (plain_score([sizes], discount, concentration) - prior)
    }

    score
  }))

  var top = -F64.infinity(), masses = List.filled(50, 0.0), total = 0.0
  for row in scores {
    for score in row { top = max(top, score) }
  }

  for cell, row in scores {
    for score in row { masses[cell] += (score - top).exp() }
    total += masses[cell]
  }

  masses.map(mass => mass / total)
}

// The right distribution in the long run isn't enough, since a fit only has a few hundred redraws.
test "a few hundred redraws cover every likely discount, however many small groups there are" {
  set_time_limit(120s)
  var rng = random.new(each(1..=3))
  (groups, uses) = (each(300, 30_000), each(2, 3, 5))
  made_by = Settings.new(0.9 * rng.float(), F64(10).pow(2.0 * rng.float()))
  patterns = draw_patterns(groups, uses, made_by, edit rng)
  evidence =
    evidence_of(patterns.entry_list().flat_map(entry => List.filled(entry.value, entry.key)))

  var current = evidence.best_settings() else panic("there is evidence")
  drawn = List.filled_by(400, _ => {
    current = evidence.redraw(current, edit rng)
    current.discount
  })

  var chance_below = 0.0
  for cell, chance in discount_chances(patterns) {
    chance_below += chance
    below = drawn.count(discount => discount < F64(cell + 1) / 50.0)
    expect (F64(below) / 400.0).is_near(chance_below, 0.15)
  }
}

test "a rising product agrees with its factors" {
  start = each(1e-12, 0.5, 99.0, 100.0, 1e9, 1e30)
  step = each(0.0, 1e-9, 0.5, 1.0)
  factors = each(0, 1, 7, 1000)
  var expected = 0.0
  for i in 0..factors { expected += (start + F64(i) * step).ln() }
  expect ln_rising(start, step, factors).is_near(expected, 1e-12 * (1.0 + expected.abs()))
}

// These values were worked out to 400 digits with mpmath.
test "a rising product stays accurate with a billion factors or more" {
  expect ln_rising(1.5, 0.5, 1_000_000_000).is_near(19030118708.420422, 1e-4)
  expect ln_rising(1e6, 1e-9, 1_000_000_000).is_near(13815511057.964107, 1e-4)
  expect ln_rising(1e-9, 1.0, 1_000_000_000_000).is_near(26631021115894.928, 0.1)
}
