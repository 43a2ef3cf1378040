// Counts the successes in a long run of an urn's draws, without visiting each one. An Urn says what
// the chances are, and a Trail is one run of its draws.

import random { Rng }

// A draw succeeds by a chance of weight / whole. Each adds 1 to the whole, and each success adds
// the gain, which is from 0 to 1, to the weight.
pub data Urn { weight: F64, whole: F64, gain: F64 }

fn Urn.chance(self) -> F64 { @weight / @whole }

fn Urn.after(self, draws: Int, successes: Int) -> Urn {
  Urn { weight: @weight + @gain * F64(successes), whole: @whole + F64(draws), gain: @gain }
}

// The mean and the variance of the successes in a stretch of draws.
fn Urn.moments(self, draws: Size) -> (F64, F64) {
  // The halves make this integral close to the sum over the draws.
  growth = (F64(draws) / (@whole + (@gain - 1.0) / 2.0)).log1p()
  exponent = @gain * growth
  mean = @weight * growth * if exponent == 0.0 { 1.0 } else { exponent.expm1() / exponent }
  (mean, mean * (1.0 - mean / F64(draws)) * exponent.exp())
}

// There were this many successes in this many draws.
data Mark { draws: Size, successes: Size } where successes <= draws

// One run of an urn's draws, which can be asked for its successes at any point, in any order. It's
// only drawn where it's asked about, and each answer is consistent with the earlier ones. So a
// search can overshoot and come back, and still be looking at the same run.
//
// If the draws between two marks were of both kinds, their order hasn't been decided yet.
pub type Trail { urn: Urn, marks: List<Mark> }
  claim @marks.size >= 1 and @marks[0].draws == 0
  claim every at in 1..@marks.size { @marks[at - 1].leads_to(@marks[at]) }

// A stretch adds at most this share to the whole, so that the chance is nearly steady in it.
const stretch_share = 0.125

// A stretch that should have about this many of its rarer kind of draw is counted in one leap.
const enough_to_leap = 50.0

// If the weight is the whole, the first draw succeeds, even where both are 0 or negative.
pub fn Trail.new(urn: Urn) -> Trail {
  var marks: List<Mark> = [Mark { draws: 0, successes: 0 }]
  if urn.weight == urn.whole { marks.push(Mark { draws: 1, successes: 1 }) }
  Trail { urn, marks }
}

// The successes among the run's first draws.
pub fn Trail.successes(edit self, draws: Size, edit rng: Rng) -> Size {
  claim result <= draws

  while @last().draws < draws {
    decreases draws - @last().draws

    @extend(draws - @last().draws, edit rng)
  }

  var at = @marks.partition_point(mark => mark.draws < draws)
  while @marks[at].draws > draws {
    invariant at == 0 or @marks[at - 1].draws < draws
    decreases @marks[at].draws - @marks[max(at - 1, 0)].draws

    (before, after) = (@marks[at - 1], @marks[at])
    gained = after.successes - before.successes
    if gained == 0 { return before.successes }
    if gained == after.draws - before.draws { return before.successes + (draws - before.draws) }
    middle = @urn.halfway(before, after, edit rng)
    @marks.insert(at, middle)
    if middle.draws < draws { at += 1 }
  }

  @marks[at].successes
}

fn Trail.last(self) -> Mark { @marks[@marks.size - 1] }

// Makes at least one more draw, and at most this many.
fn Trail.extend(edit self, most: Size, edit rng: Rng) {
  proved require 1 <= most and @last().draws + most <= 1 << 56
  claim @last().draws > (old self).last().draws

  now = @urn.after(@last().draws, @last().successes)
  stretch = (stretch_share * now.whole).to_int_clamped(1, most)

  // While the draws are all of the usual kind, the chance of the rare kind only moves one way.
  usual = Int(now.chance() > 0.5)
  highest = max(now.chance_of_change(0, usual), now.chance_of_change(stretch, usual))
  if highest * F64(stretch) >= enough_to_leap {
    @add(stretch, now.leap(stretch, edit rng))
    return
  }

  // This skips ahead by the highest chance, and keeps a rare draw by the real chance's share of it.
  skipped = min(failures_before_success(highest, edit rng) else stretch, stretch)
  if skipped > 0 { @add(skipped, skipped * usual) }
  if skipped == stretch { return }
  is_rare = rng.chance(now.chance_of_change(skipped, usual) / highest)
  @add(1, if is_rare { 1 - usual } else { usual })
}

fn Trail.add(edit self, draws: Size, successes: Size) {
  proved require 1 <= draws and successes <= draws and @last().draws + draws <= 1 << 56

  last = @last()
  @marks.push(Mark { draws: last.draws + draws, successes: last.successes + successes })
}

// The chance that a draw differs from this many before it, which each added `usual` successes.
fn Urn.chance_of_change(self, draws: Size, usual: Int) -> F64 {
  if usual == 0 { @after(draws, 0).chance() } else { 1.0 - @after(draws, draws).chance() }
}

// Draws from the geometric distribution. It returns none for more failures than a Size can count.
fn failures_before_success(chance: F64, edit rng: Rng) -> Size? {
  if chance >= 1.0 { return 0 }
  failures = (-rng.float()).log1p() / (-chance).log1p()
  Size.of(try failures.floor().to_int())
}

// Draws the number of successes from a normal distribution, with a term for a count's skew.
fn Urn.leap(self, draws: Size, edit rng: Rng) -> Size {
  claim result <= draws

  (mean, variance) = @moments(draws)
  normal = rng.normal()
  skew = (1.0 - 2.0 * mean / F64(draws)) * (normal * normal - 1.0) / 6.0
  (mean + variance.sqrt() * normal + skew).round().to_int_clamped(0, draws)
}

// Decides how many of a leap's successes came in each half. The rarer kind of draw is shared out as
// its means are. That's nearly evenly, so a normal distribution is close even for a few of them.
fn Urn.halfway(self, before: Mark, after: Mark, edit rng: Rng) -> Mark {
  proved require before.leads_to(after) and after.draws - before.draws >= 2
  claim before.leads_to(result) and result.leads_to(after)

  (draws, successes) = (after.draws - before.draws, after.successes - before.successes)
  (half, failures) = (draws / 2, draws - successes)
  now = @after(before.draws, before.successes)
  (early_mean, mean) = (now.moments(half).0, now.moments(draws).0)
  are_successes_rare = successes <= failures
  share = if are_successes_rare {
    early_mean / mean
  } else {
    (F64(half) - early_mean) / (F64(draws) - mean)
  }

  rare = min(successes, failures)
  variance = share * (1.0 - share) * F64(successes) * F64(failures) / F64(draws - 1)
  drawn = share * F64(rare) + variance.sqrt() * rng.normal()
  early_rare = drawn.round().to_int_clamped(0, rare)
  early = if are_successes_rare { early_rare } else { half - early_rare }
  Mark { draws: before.draws + half, successes: before.successes + early }
}

// The later mark has more draws, and no more than one more success for each.
spec fn Mark.leads_to(self, later: Mark) -> Bool {
  @draws < later.draws and 0 <= later.successes - @successes <= later.draws - @draws
}
