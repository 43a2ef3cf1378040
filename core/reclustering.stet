// Redraws the clusters by splitting and merging whole ones. It tends to the same distribution as
// `resample`, which moves one use at a time, and so can take hundreds of sweeps to undo a cluster.

part of hierarchy

// A category with fewer uses than this is redrawn more quickly by moving each use.
const fewest_to_split = 32

// Trying a split or a merge takes about as long as resampling this many uses.
const cost_of_a_try = 5.5

// One sweep, which redraws the clusters of each category of each group below the root.
pub fn recluster(edit groups: [Tally], edit rng: Rng) {
  proved require is_balanced(groups)
  claim is_balanced(groups) and same_observations(groups, old groups)

  for group in reverse 1..groups.size {
    for category in groups[group].categories() {
      uses = groups[group].uses_of(category)
      for _ in 0..moves_for(uses) {
        if uses < fewest_to_split {
          resample_use(edit groups, group, category, edit rng)
        } else if rng.chance(0.5) {
          try_split(edit groups, group, category, edit rng)
        } else {
          try_merge(edit groups, group, category, edit rng)
        }
      }
    }
  }
}

// How many moves a sweep makes, for a category that has these uses. The number mustn't depend on
// its clusters, or the sweep would favor the clusterings that get fewer moves.
fn moves_for(uses: Int) -> Int {
  if uses < fewest_to_split { uses } else { uses.isqrt() + uses / 32 }
}

// How many uses could be resampled in the time that a sweep takes over such a category.
pub fn reclustering_cost(uses: Int) -> F64 {
  F64(moves_for(uses)) * if uses < fewest_to_split { 1.0 } else { cost_of_a_try }
}

// Leaves a group with one cluster for each of its categories.
pub fn merge_all(edit groups: [Tally], group: Size, edit rng: Rng) {
  proved require is_balanced(groups) and group < groups.size
  claim is_balanced(groups) and same_observations(groups, old groups)

  for category in groups[group].categories() {
    for _ in 1..groups[group].clusters_of(category) {
      try_merge(edit groups, group, category, edit rng, is_forced: true)
    }
  }
}

fn try_split(edit groups: [Tally], group: Size, category: Category, edit rng: Rng) {
  proved require is_balanced(groups) and group < groups.size
  claim is_balanced(groups) and same_observations(groups, old groups)

  parent = groups[group].parent else return
  supply = probability(groups, parent, category)
  has_split = groups[group].try_split(category, supply, edit rng)
  proof requests_after_change(old groups, groups, group)
  if has_split { add_request(edit groups, parent, category, edit rng) }
}

fn try_merge(
  edit groups: [Tally],
  group: Size,
  category: Category,
  edit rng: Rng,
  is_forced: Bool = false,
) {
  proved require is_balanced(groups) and group < groups.size
  claim is_balanced(groups) and same_observations(groups, old groups)

  parent = groups[group].parent else return
  if groups[group].clusters_of(category) < 2 { return }

  // The request is taken back first, since its chance has to be judged without it.
  proof requests_cover_each_child(groups, parent, category)
  remove_use(edit groups, parent, category, :request, edit rng)
  supply = if is_forced { 0.0 } else { probability(groups, parent, category) }
  spec before = groups
  has_merged = groups[group].try_merge(category, supply, edit rng)
  proof requests_after_change(before, groups, group)
  if not has_merged { add_request(edit groups, parent, category, edit rng) }
}

fn add_request(edit groups: [Tally], group: Size, category: Category, edit rng: Rng) {
  proved require group < groups.size and is_balanced_but(groups, group, category, 1)
  claim is_balanced(groups) and same_observations(groups, old groups)

  joins_at = joining_group_for(groups, group, category, edit rng)
  add_use(edit groups, group, category, :request, joins_at, edit rng)
}
