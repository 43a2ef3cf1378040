// Fits every group's settings. Below the root, the observations don't say how they're clustered,
// and the likely clusters depend on the settings. So it takes turns to resample the clusters and to
// fit the settings to them, which is stochastic expectation-maximization.

import random { Rng }
import ./evidence { Evidence }
import ./hierarchy
import ./tally { Tally }

// Which groups are given the same settings.
pub type Sharing =
  // None are, which suits groups that each have hundreds of observations or more.
  | separate
  // All the groups that are equally far from the root are, which suits many small ones.
  | by_depth

pub type Rounds = Int where it >= 1

pub fn fit(edit groups: [Tally], sharing: Sharing, rounds: Rounds, edit rng: Rng) {
  proved require hierarchy.is_balanced(groups)
  claim hierarchy.is_balanced(groups) and hierarchy.same_observations(groups, old groups)

  pools = pools_of(groups, sharing)

  // A root that's alone has nothing to resample, so further rounds would give the same answer.
  for _ in 0..if groups.size == 1 { 1 } else { rounds } {
    invariant hierarchy.is_balanced(groups) and hierarchy.same_observations(groups, old groups)

    hierarchy.resample(edit groups, edit rng)
    for pool in pools { fit_pool(edit groups, pool) }
  }
}

// Lists each set of groups that share their settings.
fn pools_of(groups: [Tally], sharing: Sharing) -> List<List<Size>> {
  proved require hierarchy.is_tree(groups)
  claim every pool in result {
    every group in pool { group < groups.size }
  }

  match sharing {
    :separate => List.filled_by(groups.size, group => [Size(group)])
    :by_depth => {
      var depths = List<Int>(), pools = Map<Int, List<Size>>()
      for index, group in groups {
        invariant depths.size == index and every depth in depths { 0 <= depth < index }
        invariant every _, pool in pools {
          every member in pool { member < groups.size }
        }

        depth = if group.parent is some(parent) { depths[parent] + 1 } else { 0 }
        depths.push(depth)
        pools.get_or_insert(depth, []).push(index)
      }

      pools.values()
    }
  }
}

fn fit_pool(edit groups: [Tally], pool: [Size]) {
  proved require every group in pool { group < groups.size }
  proved require hierarchy.is_balanced(groups)
  claim hierarchy.is_balanced(groups) and hierarchy.same_observations(groups, old groups)

  var evidence = Evidence.new()
  for group in pool { evidence.add(groups[group]) }
  best = evidence.best_settings() else return
  for group in pool {
    invariant hierarchy.is_balanced(groups) and hierarchy.same_observations(groups, old groups)

    groups[group].settings = best
  }
}
