// Judges settings by how well they'd have predicted each observation from those before it.
//
// A group's clusters can't show that its settings are wrong, since they were guessed under those
// very settings. So this makes the observations again, in a shuffled order, and guesses them
// afresh.

import random { Rng }
import ./hierarchy
import ./settings { Settings }
import ./tally { Category, Tally }

// `start` only has the root's own observations, which leave nothing to guess. `order` has the rest.
pub type Replay { pub readonly start: List<Tally>, order: List<(Size, Category)>, rng: Rng }
  claim hierarchy.is_balanced(@start) and @order.all(((group, _)) => group < @start.size)

pub fn Replay.of(groups: [Tally], edit rng: Rng) -> Replay {
  proved require hierarchy.is_balanced(groups)
  claim result.start.size == groups.size

  var start = copy groups, order = List<(Size, Category)>()
  for group in 1..groups.size {
    for category in groups[group].categories() {
      order.grow_by(groups[group].observations_of(category), (group, category))
    }

    _ = hierarchy.remove_observations(edit start, group, edit rng)
  }

  rng.shuffle(edit order)
  Replay { start, order, rng: random.new(rng.next()) }
}

// For each group, estimates the logarithm of the chance of the observations in and below it.
// `settings` gives each group's. The same settings always get the same scores.
pub fn Replay.scores(self, settings: [Settings]) -> List<F64> {
  proved require settings.size == @start.size
  claim result.size == @start.size

  var groups = copy @start, own = List.filled(@start.size, 0.0), rng = copy @rng
  for at, chosen in settings { groups[at].settings = chosen }
  for (group, category) in @order {
    known: Category? = if groups[0].has(category) { category } else { none }
    own[group] += hierarchy.probability(groups, group, known).ln()
    joins_at = hierarchy.joining_group_for(groups, group, category, edit rng)
    hierarchy.add_use(edit groups, group, category, :observation, joins_at, edit rng)
  }

  hierarchy.add_up(groups, own)
}
