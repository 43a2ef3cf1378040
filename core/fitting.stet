// Fits every group's settings. Below the root, the observations don't say how they're clustered,
// and the likely clusters depend on the settings. So it takes turns to resample the clusters and to
// fit the settings to them, which is Monte Carlo expectation-maximization.

part fitting_start

import random { Rng }
import ./clusters { Positive }
import ./evidence { Evidence }
import ./hierarchy
import ./settings { Settings, neutral }
import ./tally { Tally }

// Which groups are given the same settings.
pub type Sharing =
  // None are, which suits groups that each have hundreds of observations or more.
  | separate
  // All the groups that are equally far from the root are, which suits many small ones.
  | by_depth

pub type Rounds = Int where it >= 1

// One sample of a few clusters says too little, so settings that followed it would wander and never
// settle. A round takes samples until they hold about this many uses for each pool. More would be
// steadier, but slower.
const sampled_uses = 10_000.0

// Trying a split or a merge takes about as long as resampling this many uses.
const cost_of_a_try = 4.0

pub fn fit(edit groups: [Tally], sharing: Sharing, rounds: Rounds, edit rng: Rng) {
  proved require hierarchy.is_balanced(groups)
  claim hierarchy.is_balanced(groups) and hierarchy.same_observations(groups, old groups)

  pools = pools_to_fit(groups, sharing)
  drop_bad_guesses(edit groups, pools, edit rng)
  climb(edit groups, pools, rounds, sweeps_for(groups, pools, rounds), edit rng)
}

// Takes turns to recluster and to fit the settings, and so ends near a peak of the likelihood.
fn climb(edit groups: [Tally], pools: [List<Size>], rounds: Rounds, sweeps: Size, edit rng: Rng) {
  proved require hierarchy.is_balanced(groups) and are_among(pools, groups.size)
  claim hierarchy.is_balanced(groups) and hierarchy.same_observations(groups, old groups)

  turns = sweeps.clamp(1, rounds)
  for _ in 0..turns {
    invariant hierarchy.is_balanced(groups) and hierarchy.same_observations(groups, old groups)

    evidence = sample_evidence(edit groups, pools, max(sweeps / turns, 1), edit rng)
    for at, pool in pools {
      if evidence[at].best_settings() is some(best) { set_pool(edit groups, pool, best) }
    }
  }
}

// How many sweeps of reclustering these rounds come to. A round is about as much work as resampling
// every use, once for each sample that's needed. It's 0 if the clusters can only be as they are.
fn sweeps_for(groups: [Tally], pools: [List<Size>], rounds: Rounds) -> Size {
  proved require are_among(pools, groups.size)

  var categories = 0.0, repeats = 0.0, tries = 0.0
  for group in groups {
    categories += F64(max(group.category_count(), 1))
    if group.parent is none { continue }
    repeats += F64(group.uses - group.category_count())
    for category in group.categories() {
      tries += F64(hierarchy.tries_for(group.uses_of(category)))
    }
  }

  if tries == 0.0 { return 0 }

  // Someone who asks for few rounds wants a quick fit, so those take fewer samples.
  samples = min(samples_needed(groups, pools), rounds / 2 + 1)
  sweeps =
    F64(rounds) * F64(samples) * (categories + repeats) / (categories + cost_of_a_try * tries)
  sweeps.ceil().to_int_clamped(1, 1 << 56)
}

// Pools with nothing to fit don't call for samples, though their groups add to the cost of each.
fn samples_needed(groups: [Tally], pools: [List<Size>]) -> Positive {
  proved require are_among(pools, groups.size)

  var wanted = 0.0, uses = 0.0
  for pool in pools {
    if pool.any(group => groups[group].uses >= 2) { wanted += sampled_uses }
  }

  for group in groups { uses += F64(max(group.uses, 1)) }
  (wanted / uses).ceil().to_int_clamped(1, Int.max_value())
}

// Redraws the clusters this many times, and returns what they said about each pool's settings.
fn sample_evidence(
  edit groups: [Tally],
  pools: [List<Size>],
  samples: Positive,
  edit rng: Rng,
) -> List<Evidence> {
  proved require hierarchy.is_balanced(groups) and are_among(pools, groups.size)
  claim hierarchy.is_balanced(groups) and hierarchy.same_observations(groups, old groups)
  claim result.size == pools.size

  var evidence = List.filled(pools.size, Evidence.new(samples))
  for _ in 0..samples {
    hierarchy.recluster(edit groups, edit rng)
    for at, pool in pools {
      for group in pool { evidence[at].add(groups[group]) }
    }
  }

  evidence
}

// A first draw is the same under any settings. So a pool is only fitted if one of its groups has at
// least two observations, counting those of the groups below it.
fn pools_to_fit(groups: [Tally], sharing: Sharing) -> List<List<Size>> {
  proved require hierarchy.is_tree(groups)
  claim are_among(result, groups.size)

  var observed = groups.map(group => F64(group.observations))
  for index, group in reverse groups {
    if group.parent is some(parent) { observed[parent] += observed[index] }
  }

  pools_of(groups, sharing).filter(pool => pool.any(group => observed[group] >= 2.0))
}

// Lists each set of groups that share their settings.
fn pools_of(groups: [Tally], sharing: Sharing) -> List<List<Size>> {
  proved require hierarchy.is_tree(groups)
  claim are_among(result, groups.size)

  match sharing {
    :separate => List.filled_by(groups.size, group => [Size(group)])
    :by_depth => {
      var depths = List<Int>(), pools = Map<Int, List<Size>>()
      for index, group in groups {
        invariant depths.size == index and every depth in depths { 0 <= depth < index }
        invariant every _, pool in pools {
          every member in pool { member < groups.size }
        }

        depth = if group.parent is some(parent) { depths[parent] + 1 } else { 0 }
        depths.push(depth)
        pools.get_or_insert(depth, []).push(index)
      }

      pools.values()
    }
  }
}

// What a pool's clusters say about its settings, as they stand.
fn evidence_of(groups: [Tally], pool: [Size]) -> Evidence {
  proved require every group in pool { group < groups.size }

  var evidence = Evidence.new(1)
  for group in pool { evidence.add(groups[group]) }
  evidence
}

fn set_pool(edit groups: [Tally], pool: [Size], chosen: Settings) {
  proved require every group in pool { group < groups.size }
  proved require hierarchy.is_balanced(groups)
  claim hierarchy.is_balanced(groups) and hierarchy.same_observations(groups, old groups)

  for group in pool {
    invariant hierarchy.is_balanced(groups) and hierarchy.same_observations(groups, old groups)

    groups[group].settings = chosen
  }
}

// Every member of these pools is one of this many groups.
spec fn are_among(pools: [List<Size>], groups: Int) -> Bool {
  every pool in pools {
    every group in pool { group < groups }
  }
}
