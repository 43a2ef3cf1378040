// Fits every group's settings. Below the root, the observations don't say how they're clustered,
// and the likely clusters depend on the settings. So it takes turns to resample the clusters and to
// fit the settings to them, which is Monte Carlo expectation-maximization.

import random { Rng }
import ./clusters { Positive }
import ./evidence { Evidence }
import ./hierarchy
import ./tally { Tally }

// Which groups are given the same settings.
pub type Sharing =
  // None are, which suits groups that each have hundreds of observations or more.
  | separate
  // All the groups that are equally far from the root are, which suits many small ones.
  | by_depth

pub type Rounds = Int where it >= 1

// One sample of a few clusters says too little, so settings that followed it would wander and never
// settle. A round takes samples until they hold about this many uses for each pool. More would be
// steadier, but slower.
const sampled_uses = 10_000.0

pub fn fit(edit groups: [Tally], sharing: Sharing, rounds: Rounds, edit rng: Rng) {
  proved require hierarchy.is_balanced(groups)
  claim hierarchy.is_balanced(groups) and hierarchy.same_observations(groups, old groups)

  pools = pools_of(groups, sharing)
  enough = samples_needed(groups, pools)

  // A root that's alone has nothing to resample, so further rounds would give the same answer.
  for round in 0..if groups.size == 1 { 1 } else { rounds } {
    invariant hierarchy.is_balanced(groups) and hierarchy.same_observations(groups, old groups)

    // The early rounds only have to head the right way, so they take fewer.
    evidence = sample_evidence(edit groups, pools, min(round + 1, enough), edit rng)
    for at, pool in pools { fit_pool(edit groups, pool, evidence[at]) }
  }
}

// Pools with nothing to fit don't call for samples, though their groups add to the cost of each.
fn samples_needed(groups: [Tally], pools: [List<Size>]) -> Positive {
  proved require every pool in pools {
    every group in pool { group < groups.size }
  }

  var wanted = 0.0, uses = 0.0
  for pool in pools {
    if pool.any(group => groups[group].uses >= 2) { wanted += sampled_uses }
  }

  for group in groups { uses += F64(max(group.uses, 1)) }
  (wanted / uses).ceil().to_int_clamped(1, Int.max_value())
}

// Resamples the clusters this many times, and returns what they said about each pool's settings.
fn sample_evidence(
  edit groups: [Tally],
  pools: [List<Size>],
  samples: Positive,
  edit rng: Rng,
) -> List<Evidence> {
  proved require every pool in pools {
    every group in pool { group < groups.size }
  }

  proved require hierarchy.is_balanced(groups)
  claim hierarchy.is_balanced(groups) and hierarchy.same_observations(groups, old groups)
  claim result.size == pools.size

  var evidence = List.filled(pools.size, Evidence.new(samples))
  for _ in 0..samples {
    hierarchy.resample(edit groups, edit rng)
    for at, pool in pools {
      for group in pool { evidence[at].add(groups[group]) }
    }
  }

  evidence
}

// Lists each set of groups that share their settings.
fn pools_of(groups: [Tally], sharing: Sharing) -> List<List<Size>> {
  proved require hierarchy.is_tree(groups)
  claim every pool in result {
    every group in pool { group < groups.size }
  }

  match sharing {
    :separate => List.filled_by(groups.size, group => [Size(group)])
    :by_depth => {
      var depths = List<Int>(), pools = Map<Int, List<Size>>()
      for index, group in groups {
        invariant depths.size == index and every depth in depths { 0 <= depth < index }
        invariant every _, pool in pools {
          every member in pool { member < groups.size }
        }

        depth = if group.parent is some(parent) { depths[parent] + 1 } else { 0 }
        depths.push(depth)
        pools.get_or_insert(depth, []).push(index)
      }

      pools.values()
    }
  }
}

fn fit_pool(edit groups: [Tally], pool: [Size], evidence: Evidence) {
  proved require every group in pool { group < groups.size }
  proved require hierarchy.is_balanced(groups)
  claim hierarchy.is_balanced(groups) and hierarchy.same_observations(groups, old groups)

  best = evidence.best_settings() else return
  for group in pool {
    invariant hierarchy.is_balanced(groups) and hierarchy.same_observations(groups, old groups)

    groups[group].settings = best
  }
}
