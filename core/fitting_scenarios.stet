// Walks at random among the settings and the clusters that could explain the observations, visiting
// each as often as it's likely. That's Markov chain Monte Carlo.

part of fitting

// With nothing to recluster, the settings are redrawn this often between scenarios.
const redraws_without_sweeps = 5

// The scenarios are spread over this many times the sweeps that lead up to them.
const scenario_stages = 3

// Walks for these sweeps, to get away from the start. Then it walks on, and returns every group's
// state in each scenario.
fn draw_scenarios(
  edit groups: [Tally],
  pools: [List<Size>],
  sweeps: Size,
  edit rng: Rng,
) -> List<List<State>> {
  proved require hierarchy.is_balanced(groups) and are_among(pools, groups.size)
  claim hierarchy.is_balanced(groups) and hierarchy.same_observations(groups, old groups)
  claim result.size == plausible.scenarios and result.all(states => states.size == groups.size)

  var evidence = pools.map(pool => evidence_of(groups, pool)), drawn = List<List<State>>(), owed = 0
  walk(edit groups, pools, edit evidence, sweeps, edit rng)
  for scenario in 0..plausible.scenarios {
    invariant hierarchy.is_balanced(groups) and hierarchy.same_observations(groups, old groups)
    invariant drawn.size == scenario and drawn.all(states => states.size == groups.size)

    // A short fit has fewer sweeps than scenarios, so some only differ in their settings.
    owed += scenario_stages * sweeps
    walk(edit groups, pools, edit evidence, owed / plausible.scenarios, edit rng)
    owed %= plausible.scenarios
    for _ in 0..if sweeps == 0 { redraws_without_sweeps } else { 1 } {
      redraw_settings(edit groups, pools, evidence, edit rng)
    }

    drawn.push(groups.map(group => State.of(group)))
  }

  drawn
}

// Takes turns to redraw the settings and the clusters, and keeps each pool's evidence up to date.
fn walk(
  edit groups: [Tally],
  pools: [List<Size>],
  edit evidence: List<Evidence>,
  sweeps: Int,
  edit rng: Rng,
) {
  proved require hierarchy.is_balanced(groups) and are_among(pools, groups.size)
  proved require evidence.size == pools.size
  claim hierarchy.is_balanced(groups) and hierarchy.same_observations(groups, old groups)
  claim evidence.size == pools.size

  for _ in 0..sweeps {
    redraw_settings(edit groups, pools, evidence, edit rng)
    hierarchy.recluster(edit groups, edit rng)
    evidence = pools.map(pool => evidence_of(groups, pool))
  }
}

fn redraw_settings(edit groups: [Tally], pools: [List<Size>], evidence: [Evidence], edit rng: Rng) {
  proved require hierarchy.is_balanced(groups) and are_among(pools, groups.size)
  proved require evidence.size == pools.size
  claim hierarchy.is_balanced(groups) and hierarchy.same_observations(groups, old groups)

  for at, pool in pools {
    first = pool.first() else continue
    set_pool(edit groups, pool, evidence[at].redraw(groups[first].settings, edit rng))
  }
}
