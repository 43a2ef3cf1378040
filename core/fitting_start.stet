// Decides where a fit starts. From settings that are far off, they and the clusters hold each other
// in place, and can take thousands of rounds to get away. So such settings are dropped, along with
// the clusters that were seeded under them.
//
// A pool either carries on from the last fit, or its settings are only a guess. A guess has to pass
// two tests. It has to explain the clusters as they stand, which is quick to check. But those were
// seeded under that very guess, so it also has to predict the observations when they're replayed.

part of fitting

// How far some settings' score may be below their rival's, for them to be kept. The settings that
// really made the data fall this far short about once in e^10 times.
const tolerated_shortfall = 10.0

// Merged clusters have grown back after about this many resamples, even if half the uses open one.
const resamples_to_regrow = 10

// `earlier` and `turnover` are for the last fit, which this one carries on from where it can.
fn choose_start(
  edit groups: [Tally],
  earlier: Spreads,
  turnover: Turnover,
  pools: [List<Size>],
  edit rng: Rng,
) {
  proved require hierarchy.is_balanced(groups) and are_among(pools, groups.size)
  claim hierarchy.is_balanced(groups) and hierarchy.same_observations(groups, old groups)

  if has_fixed_clusters(groups) { return }
  guessed = carry_on(edit groups, pools, mark_up_to_date(groups, earlier, turnover), edit rng)

  // One bad guess distorts the clusters of the groups around it, so all the guesses go together.
  if not guessed.all(pool => explains_clusters(groups, pool)) {
    restart(edit groups, guessed, edit rng)
  }

  // Even a little data that's gone may have decided the last fit, so then no pool is spared this.
  doubted = if turnover.has_lost_any(groups) { pools } else { guessed }
  restart(edit groups, worse_than_neutral(groups, doubted, edit rng), edit rng)
}

// For each group, whether it has a fit that isn't out of date.
fn mark_up_to_date(groups: [Tally], earlier: Spreads, turnover: Turnover) -> List<Bool> {
  proved require hierarchy.is_tree(groups)
  claim result.size == groups.size

  is_outgrown = turnover.mark_outgrown(groups)
  List.filled_by(groups.size, group => earlier.has(group) and not is_outgrown[group])
}

// A pool carries on, settled or not, if the groups whose fit is up to date have half of its data.
// Its other groups then take the largest one's settings. This returns the pools that don't.
fn carry_on(
  edit groups: [Tally],
  pools: [List<Size>],
  is_up_to_date: [Bool],
  edit rng: Rng,
) -> List<List<Size>> {
  proved require hierarchy.is_balanced(groups) and are_among(pools, groups.size)
  proved require is_up_to_date.size == groups.size
  claim hierarchy.is_balanced(groups) and hierarchy.same_observations(groups, old groups)
  claim are_among(result, groups.size)

  sizes = subtree_sizes(groups)
  var guessed = List<List<Size>>()
  for pool in pools {
    fitted = pool.filter(group => is_up_to_date[group])
    others = pool.filter(group => not is_up_to_date[group])
    if fitted.max_by(group => sizes[group]) is some(largest)
        and sum_over(fitted, sizes) >= sum_over(others, sizes) {
      // Clusters that were left merged would drag the pool's settings away from what was found.
      reset(edit groups, others, groups[largest].settings, resamples_to_regrow, edit rng)
    } else {
      guessed.push(pool)
    }
  }

  guessed
}

// Drops these pools' settings for the neutral ones. There's nothing in them to keep, so their
// clusters are left merged, and the fit's first climb grows them back.
fn restart(edit groups: [Tally], pools: [List<Size>], edit rng: Rng) {
  proved require hierarchy.is_balanced(groups) and are_among(pools, groups.size)
  claim hierarchy.is_balanced(groups) and hierarchy.same_observations(groups, old groups)

  for pool in reverse pools { reset(edit groups, pool, neutral, resamples: 0, edit rng) }
}

// Gives these groups some settings, and merges each category's clusters, which leaves no trace of
// the settings that they had. Then it resamples each group this many times.
fn reset(edit groups: [Tally], members: [Size], chosen: Settings, resamples: Size, edit rng: Rng) {
  proved require hierarchy.is_balanced(groups) and every group in members { group < groups.size }
  claim hierarchy.is_balanced(groups) and hierarchy.same_observations(groups, old groups)

  set_pool(edit groups, members, chosen)
  for group in members {
    hierarchy.merge_all(edit groups, group, edit rng)
    for _ in 0..resamples { hierarchy.resample_group(edit groups, group, edit rng) }
  }
}

// Whether each group's settings explain the pool's clusters nearly as well as any others would.
fn explains_clusters(groups: [Tally], pool: [Size]) -> Bool {
  proved require every group in pool { group < groups.size }

  evidence = evidence_of(groups, pool)
  best = evidence.best_settings() else return false
  enough = evidence.score(best) - tolerated_shortfall
  pool.all(group => evidence.score(groups[group].settings) >= enough)
}

// Those of these pools whose observations would be predicted much better if they all restarted.
fn worse_than_neutral(groups: [Tally], pools: [List<Size>], edit rng: Rng) -> List<List<Size>> {
  proved require hierarchy.is_balanced(groups) and are_among(pools, groups.size)
  claim are_among(result, groups.size)

  current = groups.map(group => group.settings)
  var restarted = copy current
  for pool in pools {
    for group in pool { restarted[group] = neutral }
  }

  if restarted == current { return [] }
  replay = Replay.of(groups, edit rng)
  (kept, dropped) = (replay.scores(current), replay.scores(restarted))
  pools.filter(pool => sum_over(pool, kept) < sum_over(pool, dropped) - tolerated_shortfall)
}

// Adds up these groups' numbers.
fn sum_over(members: [Size], numbers: [F64]) -> F64 {
  proved require every group in members { group < numbers.size }

  var total = 0.0
  for group in members { total += numbers[group] }
  total
}
