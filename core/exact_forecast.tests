// A slow model of a forecast, which follows each request up the tree and approximates nothing.

import random { Rng }
import ./tally { Category, Tally }

// What one run's draws bring a group, as those that are new to it and those that are fresh.
pub fn run_exactly(groups: [Tally], group: Size, draws: Size, edit rng: Rng) -> (Int, Int) {
  var levels = List<Level>(), at = group
  while groups[at].parent is some(parent) {
    levels.push(Level {
      group: parent,
      uses: groups[parent].uses,
      clusters: groups[parent].clusters,
    })

    at = parent
  }

  var borrowed = Set<Category>(), fresh = 0
  for _ in 0..count_requests(groups[group], draws, edit rng) {
    match answer_request(groups, edit levels, edit rng) {
      :lent(category) => if not groups[group].has(category) { borrowed.add(category) }
      :met_in_run => {}
      :fresh => fresh += 1
    }
  }

  (borrowed.size + fresh, fresh)
}

// An ancestor's totals, as they grow during the run.
type Level { group: Size, uses: Int, clusters: Int }

type Answer = lent(Category) | met_in_run | fresh

fn answer_request(groups: [Tally], edit levels: [Level], edit rng: Rng) -> Answer {
  for edit level in levels {
    start = groups[level.group]
    opening_chance = start.settings.opening_chance(level.uses, level.clusters)
    weight = start.settings.weight(level.uses, level.clusters)
    level.uses += 1
    if not rng.chance(opening_chance) {
      is_old = rng.chance(start.settings.weight(start.uses, start.clusters) / weight)
      return if is_old { :lent(start.choose(edit rng)) } else { :met_in_run }
    }

    level.clusters += 1
  }

  :fresh
}

// How many of a group's next draws open a cluster. The chance only falls until one does. So this
// skips ahead as if it had stayed the same, and then keeps that one by the share that's left.
pub fn count_requests(tally: Tally, draws: Size, edit rng: Rng) -> Int {
  var done = 0, requests = 0
  loop {
    highest = tally.settings.opening_chance(tally.uses + done, tally.clusters + requests)
    skipped = if highest >= 1.0 { 0.0 } else { (-rng.float()).log1p() / (-highest).log1p() }
    if not skipped < F64(draws - done) { return requests }
    done += skipped.floor().to_int() else panic("it's fewer than the draws")
    chance = tally.settings.opening_chance(tally.uses + done, tally.clusters + requests)
    requests += Int(rng.chance(chance / highest))
    done += 1
  }
}
