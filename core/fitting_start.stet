// Decides where a fit starts. From a guess that's far off, the settings and the clusters hold each
// other in place, and can take thousands of rounds to get away. So such a guess is dropped, along
// with the clusters that were seeded under it.

part of fitting

// How far a guess's score may be below the best, for it to be kept. The settings that really made
// the clusters fall this far short about once in e^10 times.
const tolerated_shortfall = 10.0

// A pool carries on from an earlier fit, settled or not, if that saw at least half of its uses.
// Otherwise its settings are only a guess about the data that it has now.
fn carries_on(groups: [Tally], earlier: Spreads, pool: [Size]) -> Bool {
  proved require every group in pool { group < groups.size }

  var seen = 0.0, uses = 0.0
  for group in pool {
    if earlier.get(group) is some(spread) and not spread.is_emptied {
      seen += F64(spread.fitted.uses)
    }

    uses += F64(groups[group].uses)
  }

  seen >= uses / 2.0
}

// One bad guess distorts the clusters of the groups around it, so all these pools restart together.
fn drop_bad_guesses(edit groups: [Tally], pools: [List<Size>], edit rng: Rng) {
  proved require hierarchy.is_balanced(groups) and are_among(pools, groups.size)
  claim hierarchy.is_balanced(groups) and hierarchy.same_observations(groups, old groups)

  if pools.all(pool => explains_clusters(groups, pool)) { return }

  // Merging every category's clusters leaves no trace of the guess.
  for pool in reverse pools {
    invariant hierarchy.is_balanced(groups) and hierarchy.same_observations(groups, old groups)

    set_pool(edit groups, pool, neutral)
    for group in pool { hierarchy.merge_all(edit groups, group, edit rng) }
  }
}

// Whether each group's settings explain the pool's clusters nearly as well as any others would.
fn explains_clusters(groups: [Tally], pool: [Size]) -> Bool {
  proved require every group in pool { group < groups.size }

  evidence = evidence_of(groups, pool)
  best = evidence.best_settings() else return false
  enough = evidence.score(best) - tolerated_shortfall
  pool.all(group => evidence.score(groups[group].settings) >= enough)
}
