// Forecasts that allow for the error in fitted settings. Each run takes one of the fit's scenarios.
//
// A scenario with a long tail can make thousands of times as many requests as the fitted settings
// do. So these runs don't follow each request. They count all of one group's, and then go up.

part of forecast

// If no fitted settings bear on the group, it's the same as `simulate_draws`, seed for seed.
pub fn simulate_scenarios(
  groups: [Tally],
  spreads: Spreads,
  group: Size,
  draws: Size,
  runs: Runs,
  edit rng: Rng,
) -> Forecast {
  proved require hierarchy.is_tree(groups) and group < groups.size
  claim result.new_to_group.is_at_most(draws) and result.fresh.is_at_most(draws)

  ancestors = ancestors_of(groups, group)
  if not (spreads.has(group) or ancestors.any(level => spreads.has(level.group))) {
    return simulate_draws(groups, group, draws, runs, edit rng)
  }

  var new_to_group = List<Int>(), fresh = List<Int>()
  for _ in 0..runs {
    scenario: Scenario = rng.below(plausible.scenarios)
    own = plausible.state_of(groups, spreads, group, scenario)
    var requests = share_out(own, draws, edit rng).opened, borrowed = Set<Category>()
    for level in ancestors {
      invariant borrowed.size + requests <= draws

      if requests == 0 { break }
      lender = groups[level.group]
      state = plausible.state_of(groups, spreads, level.group, scenario)
      shares = share_out(state, requests, edit rng)
      requests = shares.opened
      if lender.uses == 0 { continue }

      // Some of those that joined an old cluster only followed an earlier one of the run's there.
      weight = state.settings.weight(state.uses, state.clusters)
      choices = Urn { weight, whole: weight, gain: 0.0 }.successes(shares.joined_old, edit rng)
      for chosen in 0..choices {
        invariant borrowed.size + requests + choices - chosen <= draws

        category = lender.choose_by(F64(state.uses - state.clusters) / weight, edit rng)
        if not groups[group].has(category) { borrowed.add(category) }
      }
    }

    new_to_group.push(borrowed.size + requests)
    fresh.push(requests)
  }

  Forecast {
    new_to_group: Estimate { sorted: new_to_group.sorted() },
    fresh: Estimate { sorted: fresh.sorted() },
  }
}

// How many draws joined a cluster that was there at the start, and how many opened one. The rest
// joined one that had just been opened.
type Shares { joined_old: Size, opened: Size }

// The old clusters and the new ones compete as the two colors of an urn do. Then the draws that go
// to the new ones are like those of an empty group with a higher concentration.
fn share_out(state: State, draws: Size, edit rng: Rng) -> Shares {
  claim result.joined_old + result.opened <= draws

  (discount, concentration) = (state.settings.discount, state.settings.concentration)
  pull = concentration + discount * F64(state.clusters)
  competing = Urn { weight: pull, whole: concentration + F64(state.uses), gain: 1.0 }
  to_new = if state.uses == 0 { draws } else { competing.successes(draws, edit rng) }
  if to_new == 0 { return Shares { joined_old: draws, opened: 0 } }

  // The first of them is certain to open a cluster.
  opening = Urn { weight: pull + discount, whole: pull + 1.0, gain: discount }
  Shares { joined_old: draws - to_new, opened: 1 + opening.successes(to_new - 1, edit rng) }
}
