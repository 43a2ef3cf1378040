// Decides where a fit starts. From settings that are far off, they and the clusters hold each other
// in place, and can take thousands of rounds to get away. So such settings are dropped, along with
// the clusters that were seeded under them.

part of fitting

// How far some settings' score may be below their rival's, for them to be kept. The settings that
// really made the data fall this far short about once in e^10 times.
const tolerated_shortfall = 10.0

// Merged clusters have grown back after about this many resamples, even if half the uses open one.
const resamples_to_regrow = 10

// `earlier` and `turnover` are for the last fit, which this one carries on from where it can.
fn choose_start(
  edit groups: [Tally],
  earlier: Spreads,
  turnover: Turnover,
  pools: [List<Size>],
  edit rng: Rng,
) {
  proved require hierarchy.is_balanced(groups) and are_among(pools, groups.size)
  claim hierarchy.is_balanced(groups) and hierarchy.same_observations(groups, old groups)

  if has_fixed_clusters(groups) { return }
  observed = observed_within(groups)
  is_outgrown = turnover.mark_outgrown(groups)
  is_fitted = List.filled_by(groups.size, at => earlier.has(at) and not is_outgrown[at])

  // A pool carries on, settled or not, if groups whose fit is up to date have half of its data.
  var guessed = List<List<Size>>()
  for pool in pools {
    (fitted, others) = (pool.filter(at => is_fitted[at]), pool.filter(at => not is_fitted[at]))
    if fitted.max_by(at => observed[at]) is some(largest)
        and total_of(fitted, observed) >= total_of(others, observed) {
      reseed(edit groups, others, groups[largest].settings, edit rng)
    } else {
      guessed.push(pool)
    }
  }

  // One bad guess distorts the clusters of the groups around it, so all the guesses go together.
  if not guessed.all(pool => explains_clusters(groups, pool)) {
    restart(edit groups, guessed, edit rng)
  }

  // Even a little data that's gone may have decided the last fit.
  doubted = if turnover.has_lost_any(groups) { pools } else { guessed }
  restart(edit groups, worse_than_neutral(groups, doubted, edit rng), edit rng)
}

// Gives these groups some settings, and clusters that owe nothing to those that they had.
fn reseed(edit groups: [Tally], members: [Size], chosen: Settings, edit rng: Rng) {
  proved require hierarchy.is_balanced(groups) and every group in members { group < groups.size }
  claim hierarchy.is_balanced(groups) and hierarchy.same_observations(groups, old groups)

  set_pool(edit groups, members, chosen)
  for group in members {
    hierarchy.merge_all(edit groups, group, edit rng)
    for _ in 0..resamples_to_regrow { hierarchy.resample_group(edit groups, group, edit rng) }
  }
}

fn restart(edit groups: [Tally], pools: [List<Size>], edit rng: Rng) {
  proved require hierarchy.is_balanced(groups) and are_among(pools, groups.size)
  claim hierarchy.is_balanced(groups) and hierarchy.same_observations(groups, old groups)

  // Merging every category's clusters leaves no trace of the old settings.
  for pool in reverse pools {
    invariant hierarchy.is_balanced(groups) and hierarchy.same_observations(groups, old groups)

    set_pool(edit groups, pool, neutral)
    for group in pool { hierarchy.merge_all(edit groups, group, edit rng) }
  }
}

// Whether each group's settings explain the pool's clusters nearly as well as any others would.
fn explains_clusters(groups: [Tally], pool: [Size]) -> Bool {
  proved require every group in pool { group < groups.size }

  evidence = evidence_of(groups, pool)
  best = evidence.best_settings() else return false
  enough = evidence.score(best) - tolerated_shortfall
  pool.all(group => evidence.score(groups[group].settings) >= enough)
}

// Those of these pools whose observations would be predicted much better if they all restarted.
fn worse_than_neutral(groups: [Tally], pools: [List<Size>], edit rng: Rng) -> List<List<Size>> {
  proved require hierarchy.is_balanced(groups) and are_among(pools, groups.size)
  claim are_among(result, groups.size)

  current = groups.map(group => group.settings)
  var restarted = copy current
  for pool in pools {
    for group in pool { restarted[group] = neutral }
  }

  if restarted == current { return [] }
  replay = Replay.of(groups, edit rng)
  (kept, dropped) = (replay.scores(current), replay.scores(restarted))
  pools.filter(pool => total_of(pool, kept) < total_of(pool, dropped) - tolerated_shortfall)
}

// Adds up these groups' numbers.
fn total_of(members: [Size], numbers: [F64]) -> F64 {
  proved require every group in members { group < numbers.size }

  var total = 0.0
  for group in members { total += numbers[group] }
  total
}
