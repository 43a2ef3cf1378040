// Fits every group's settings. Below the root, the observations don't say how they're clustered,
// and the likely clusters depend on the settings. So a fit first walks at random among the likely
// ones of both, and keeps scenarios from along the way. Then it climbs to the best settings nearby.
//
// A pool is a set of groups that share their settings.

part fitting_scenarios, fitting_start

import random { Rng }
import ./clusters { Positive }
import ./evidence { Evidence }
import ./hierarchy
import ./plausible { Spread, Spreads, State }
import ./settings { Settings, neutral }
import ./replay { Replay }
import ./tally { Tally }
import ./turnover { Turnover }

// Which groups are given the same settings.
pub type Sharing =
  // None are, which suits groups that each have hundreds of observations or more.
  | separate
  // All the groups that are equally far from the root are, which suits many small ones.
  | by_depth

pub type Rounds = Int where it >= 1

// A fit that hasn't settled may not have found the settings yet, and needs more rounds.
pub type Progress = settled | unsettled

// A stage of fewer sweeps is too short to show a drift.
const fewest_sweeps_to_settle = 15

// One sample of a few clusters says too little, so settings that followed it would wander and never
// settle. A round takes samples until they hold about this many uses for each pool. More would be
// steadier, but slower.
const sampled_uses = 10_000.0

// `spreads` holds what the last fit left, and is replaced by what this one does. `turnover` says
// how the observations have changed since then.
pub fn fit(
  edit groups: [Tally],
  edit spreads: Spreads,
  turnover: Turnover,
  sharing: Sharing,
  rounds: Rounds,
  edit rng: Rng,
) -> Progress {
  proved require hierarchy.is_balanced(groups)
  claim hierarchy.is_balanced(groups) and hierarchy.same_observations(groups, old groups)

  pools = pools_to_fit(groups, sharing)
  choose_start(edit groups, spreads, turnover, pools, edit rng)

  // The walk takes small steps, so one turn of climbing first brings the settings to the clusters.
  // It's a long one, since a restart's merged clusters would mislead it until they've grown back.
  sweeps = sweeps_for(groups, pools, rounds)
  climb(edit groups, pools, 1, sweeps.ceil_div(5), edit rng)
  scenarios = draw_scenarios(edit groups, pools, sweeps, edit rng)
  center_settings(edit groups, pools, scenarios)
  climb(edit groups, pools, rounds, sweeps, edit rng)

  spreads = Map()
  for pool in pools {
    for group in pool {
      states = scenarios.map(scenario => scenario[group])
      spreads[group] = Spread { fitted: State.of(groups[group]), states }
    }
  }

  is_too_short = 0 < sweeps < fewest_sweeps_to_settle
  has_drifted = pools.any(pool => plausible.has_drifted(spreads, pool))
  if is_too_short or has_drifted { :unsettled } else { :settled }
}

// Takes turns to recluster and to fit the settings, and so ends near a peak of the likelihood.
// That's Monte Carlo expectation-maximization.
fn climb(edit groups: [Tally], pools: [List<Size>], rounds: Rounds, sweeps: Size, edit rng: Rng) {
  proved require hierarchy.is_balanced(groups) and are_among(pools, groups.size)
  claim hierarchy.is_balanced(groups) and hierarchy.same_observations(groups, old groups)

  turns = sweeps.clamp(1, rounds)
  var late = List<List<State>>()
  for turn in 0..turns {
    invariant hierarchy.is_balanced(groups) and hierarchy.same_observations(groups, old groups)

    evidence = sample_evidence(edit groups, pools, max(sweeps / turns, 1), edit rng)
    for at, pool in pools {
      if evidence[at].best_settings() is some(best) { set_pool(edit groups, pool, best) }
    }

    if turns - turn <= min(turns / 2, plausible.scenarios) { late.push(groups.map(State.of)) }
  }

  // The turns keep wandering around the peak, so the middle of the last ones is closer to it.
  center_settings(edit groups, pools, late)
}

// Gives each pool the mean of its settings in these snapshots of all the groups, if there are any.
fn center_settings(edit groups: [Tally], pools: [List<Size>], snapshots: [List<State>]) {
  proved require hierarchy.is_balanced(groups) and are_among(pools, groups.size)
  proved require snapshots.all(states => states.size == groups.size)
  claim hierarchy.is_balanced(groups) and hierarchy.same_observations(groups, old groups)

  for pool in pools {
    first = pool.first() else continue
    mean = settings.mean_of(snapshots.map(states => states[first].settings)) else continue
    set_pool(edit groups, pool, mean)
  }
}

// How many sweeps of reclustering make one stage of a fit. The walk takes four stages, and the
// climb takes one. For each round, a stage is about as much work as resampling every use, once for
// each sample that's needed. It's 0 if the clusters can only be as they are.
fn sweeps_for(groups: [Tally], pools: [List<Size>], rounds: Rounds) -> Size {
  proved require hierarchy.is_tree(groups) and are_among(pools, groups.size)

  if has_fixed_clusters(groups) { return 0 }

  // Either kind of sweep is followed by a visit to every group, and to the root's categories.
  visits = F64(groups.size) + F64(groups[0].category_count())
  var resampling = visits, reclustering = visits
  for group in groups[1..] {
    resampling += F64(group.uses)
    for category in group.categories() {
      reclustering += hierarchy.reclustering_cost(group.uses_of(category))
    }
  }

  // Someone who asks for few rounds wants a quick fit, so those take fewer samples.
  samples = min(samples_needed(groups, pools), rounds / 2 + 1)
  sweeps = F64(rounds) * F64(samples) * resampling / reclustering
  sweeps.ceil().to_int_clamped(1, 1 << 56)
}

// Whether the clusters can only be as they are, since no group below the root has a repeat.
fn has_fixed_clusters(groups: [Tally]) -> Bool {
  proved require hierarchy.is_tree(groups)

  groups[1..].all(group => group.uses == group.category_count())
}

// Pools with nothing to fit don't call for samples, though their groups add to the cost of each.
fn samples_needed(groups: [Tally], pools: [List<Size>]) -> Positive {
  proved require are_among(pools, groups.size)

  var wanted = 0.0, uses = 0.0
  for pool in pools {
    if pool.any(group => groups[group].uses >= 2) { wanted += sampled_uses }
  }

  for group in groups { uses += F64(max(group.uses, 1)) }
  (wanted / uses).ceil().to_int_clamped(1, Int.max_value())
}

// Redraws the clusters this many times, and returns what they said about each pool's settings.
fn sample_evidence(
  edit groups: [Tally],
  pools: [List<Size>],
  samples: Positive,
  edit rng: Rng,
) -> List<Evidence> {
  proved require hierarchy.is_balanced(groups) and are_among(pools, groups.size)
  claim hierarchy.is_balanced(groups) and hierarchy.same_observations(groups, old groups)
  claim result.size == pools.size

  var evidence = List.filled(pools.size, Evidence.new(samples))
  for _ in 0..samples {
    hierarchy.recluster(edit groups, edit rng)
    for at, pool in pools {
      for group in pool { evidence[at].add(groups[group]) }
    }
  }

  evidence
}

// A first draw is the same under any settings. So a pool is only fitted if one of its groups has at
// least two observations, counting those of the groups below it.
fn pools_to_fit(groups: [Tally], sharing: Sharing) -> List<List<Size>> {
  proved require hierarchy.is_tree(groups)
  claim are_among(result, groups.size)

  sizes = subtree_sizes(groups)
  pools_of(groups, sharing).filter(pool => pool.any(group => sizes[group] >= 2.0))
}

// The observations in and below each group.
fn subtree_sizes(groups: [Tally]) -> List<F64> {
  proved require hierarchy.is_tree(groups)
  claim result.size == groups.size

  hierarchy.add_up(groups, groups.map(group => F64(group.observations)))
}

// Lists each set of groups that share their settings.
fn pools_of(groups: [Tally], sharing: Sharing) -> List<List<Size>> {
  proved require hierarchy.is_tree(groups)
  claim are_among(result, groups.size)

  match sharing {
    :separate => List.filled_by(groups.size, group => [Size(group)])
    :by_depth => {
      var depths = List<Int>(), pools = Map<Int, List<Size>>()
      for index, group in groups {
        invariant depths.size == index and every depth in depths { 0 <= depth < index }
        invariant every _, pool in pools {
          every member in pool { member < groups.size }
        }

        depth = if group.parent is some(parent) { depths[parent] + 1 } else { 0 }
        depths.push(depth)
        pools.get_or_insert(depth, []).push(index)
      }

      pools.values()
    }
  }
}

// What a pool's clusters say about its settings, as they stand.
fn evidence_of(groups: [Tally], pool: [Size]) -> Evidence {
  proved require every group in pool { group < groups.size }

  var evidence = Evidence.new(1)
  for group in pool { evidence.add(groups[group]) }
  evidence
}

fn set_pool(edit groups: [Tally], pool: [Size], chosen: Settings) {
  proved require every group in pool { group < groups.size }
  proved require hierarchy.is_balanced(groups)
  claim hierarchy.is_balanced(groups) and hierarchy.same_observations(groups, old groups)

  for group in pool {
    invariant hierarchy.is_balanced(groups) and hierarchy.same_observations(groups, old groups)

    groups[group].settings = chosen
  }
}

// Every member of these pools is one of this many groups.
spec fn are_among(pools: [List<Size>], groups: Int) -> Bool {
  every pool in pools {
    every group in pool { group < groups }
  }
}
