// Finds the settings that best explain some groups' clusters, and draws others that could.

import random { Rng }
import ./clusters { Positive }
import ./settings { Settings }
import ./tally { Tally }

// The search is over the discount and the logarithm of the strength, which is the concentration
// plus the discount. It first scans each at these intervals.
const discount_spacing = 0.05
const ln_strength_spacing = 0.5

// A lower strength could round to a concentration of minus the discount, which isn't valid.
const lowest_strength = 1e-15

// Each step narrows the range by the golden ratio, so this many leave a ten-millionth of it.
const search_steps = 34

// A redraw looks this far for a logarithm of the strength. Any width is valid.
const ln_strength_window = 6.0

// Each miss about halves a redraw's range, so after this many there's only its start left.
const most_misses = 100

// All that the likelihood depends on. Each map says how many times each number occurs. The
// clusters are counted in floats, since nothing bounds their total over many groups.
pub type Evidence {
  samples: Positive,
  group_uses: Map<Size, Int> = Map(),
  group_clusters: Map<Size, Int> = Map(),
  cluster_sizes: Map<Positive, F64> = Map(),
}

// Each group is to be added this many times, with its clusters resampled in between.
pub fn Evidence.new(samples: Positive) -> Evidence { Evidence { samples } }

pub fn Evidence.add(edit self, group: Tally) {
  // A first draw is the same under any settings.
  if group.uses < 2 { return }
  @group_uses.increment(group.uses)
  @group_clusters.increment(group.clusters)
  group.each_bin(bin => @cluster_sizes.get_or_insert(bin.size, 0.0) += F64(bin.number))
}

// The settings with the highest likelihood times prior, or none if there's no evidence.
pub fn Evidence.best_settings(self) -> Settings? {
  if @group_uses.is_empty() { return none }
  discount = highest_peak(0.0, 1.0, discount_spacing, trial => {
    @size_score(trial) + @strength_score(trial, @best_strength(trial))
  })

  Settings.new(discount, @best_strength(discount) - discount) catch _ {
    panic("the search only covers valid settings")
  }
}

// The logarithm of the likelihood times the prior.
pub fn Evidence.score(self, settings: Settings) -> F64 {
  strength = settings.concentration + settings.discount
  @size_score(settings.discount) + @strength_score(settings.discount, strength)
}

// Takes a random step from these settings. Over many steps, any settings come up in proportion to
// their likelihood times the prior, as a density of the discount and the strength's logarithm.
pub fn Evidence.redraw(self, current: Settings, edit rng: Rng) -> Settings {
  // Tiny groups say little more than how likely a second draw is to open a cluster, and many of
  // them say that precisely. So the discount can only move far if the strength keeps those odds.
  odds = (current.concentration + current.discount) / (1.0 - current.discount)
  discount = slice_step(current.discount, 0.0, 1.0, edit rng, trial => {
    @size_score(trial) + @strength_score(trial, odds * (1.0 - trial))
  })

  strength = odds * (1.0 - discount)
  from = strength.ln() - ln_strength_window * rng.float()
  ln_strength = slice_step(strength.ln(), from, from + ln_strength_window, edit rng, trial => {
    @strength_score(discount, trial.exp())
  })

  // A step is refused if its strength is so low that it rounds away.
  Settings.new(discount, ln_strength.exp() - discount) catch _ { current }
}

fn Evidence.best_strength(self, discount: F64) -> F64 {
  var draws = 2.0
  for uses, times in @group_uses { draws += F64(uses) * F64(times) }

  // The score only rises below this range, and only falls above it.
  from = max((1.0 - discount) / draws, lowest_strength).ln()
  to = 2.0 * draws.ln()
  highest_peak(from, to, ln_strength_spacing, trial => @strength_score(discount, trial.exp())).exp()
}

// The two scores add up to the logarithm of the likelihood times the prior. This one has the terms
// that don't depend on the strength, so that the inner search can leave them out. Each sample
// counts the data again, so it counts the prior again too.
//
// The prior is p (1 - p) (1 - discount), where p is the chance that a group's second draw opens a
// cluster. It counts for about as much as three draws. Without it, data with no repeats, or nothing
// but repeats, would be explained best by settings that aren't valid.
fn Evidence.size_score(self, discount: F64) -> F64 {
  var score = F64(@samples) * 2.0 * (-discount).log1p()
  alone = (1.0 - discount).ln_gamma()
  for size, times in @cluster_sizes { score += times * ((F64(size) - discount).ln_gamma() - alone) }

  score
}

fn Evidence.strength_score(self, discount: F64, strength: F64) -> F64 {
  second_draw = strength + (1.0 - discount)
  var score = F64(@samples) * (strength.ln() - 2.0 * second_draw.ln())
  for clusters, times in @group_clusters {
    score += F64(times) * ln_rising(strength, discount, clusters - 1)
  }

  for uses, times in @group_uses { score -= F64(times) * ln_rising(second_draw, 1.0, uses - 1) }
  score
}

// The logarithm of start * (start + step) * (start + 2 * step) * …, with this many factors.
fn ln_rising(start: F64, step: F64, factors: Int) -> F64 {
  n = F64(factors)
  x = start / step
  if not x.is_finite() { return n * start.ln() }
  if x < 100.0 { return n * step.ln() + (x + n).ln_gamma() - x.ln_gamma() }

  // Here the two ln_gammas could cancel, so Stirling's series is subtracted term by term.
  n * start.ln() + ((x + n - 0.5) * (n / x).log1p() - n) + stirling_tail(x + n) - stirling_tail(x)
}

fn stirling_tail(x: F64) -> F64 { (1.0 - 1.0 / (30.0 * x * x)) / (12.0 * x) }

// One step of slice sampling, in a range around `start`. The height is the density's logarithm.
fn slice_step(start: F64, from: F64, to: F64, edit rng: Rng, height: fn(F64) -> F64) -> F64 {
  level = height(start) + (-rng.float()).log1p()
  var low = from, high = to
  for _ in 0..most_misses {
    trial = low + (high - low) * rng.float()
    if height(trial) >= level { return trial }
    if trial < start { low = trial } else { high = trial }
  }

  start
}

// Finds where a function is highest, by scanning the range and climbing each peak that shows. There
// can be several, when groups that differ share their settings. It never tries `to` itself.
fn highest_peak(from: F64, to: F64, spacing: F64, height: fn(F64) -> F64) -> F64 {
  cells = ((to - from) / spacing).ceil().to_int(1) else panic("the range is finite and not empty")
  edges = List.filled_by(cells + 1, at => from + (to - from) * F64(at) / F64(cells))
  heights = edges[..cells].map(edge => height(edge))

  var best = from, best_height = heights[0]
  for at in 0..cells {
    if at > 0 and heights[at - 1] >= heights[at] { continue }
    if at + 1 < cells and heights[at + 1] > heights[at] { continue }
    top = peak(edges[max(at - 1, 0)], edges[at + 1], height)
    top_height = height(top)
    if top_height > best_height { (best, best_height) = (top, top_height) }
  }

  best
}

// Finds where a function with one peak is highest, by a golden-section search. It never tries the
// ends of the range.
fn peak(from: F64, to: F64, height: fn(F64) -> F64) -> F64 {
  ratio = (F64(5).sqrt() - 1.0) / 2.0
  var low = from, high = to
  var left = high - ratio * (high - low), right = low + ratio * (high - low)
  var left_height = height(left), right_height = height(right)
  for _ in 0..search_steps {
    if left_height >= right_height {
      (high, right, right_height) = (right, left, left_height)
      left = high - ratio * (high - low)
      left_height = height(left)
    } else {
      (low, left, left_height) = (left, right, right_height)
      right = low + ratio * (high - low)
      right_height = height(right)
    }
  }

  left
}
