// A list of whole-number weights, in which changing one and choosing one by its weight both take
// logarithmic time. It's a Fenwick tree.

part weights_lemmas

// sums[i] is the total of the span(i) weights that end at position i. The weights themselves, in
// `values`, are only there for proofs.
pub type Weights {
  sums: List<Int> = [],
  pub readonly values: ProofOnly<List<Int>> = proof_only([]),
}
  claim @sums.size == @values.size and are_valid(@values)
  claim every at in 0..@sums.size { @sums[at] == covered(@values, at) }

pub fn Weights.new() -> Weights {
  claim result.values.size == 0

  Weights {}
}

// Adds a position at the end, whose weight is 0.
pub fn Weights.push_zero(edit self) {
  claim @values == old @values + [0]

  @sums.push(@covered_before(@sums.size))
  @values = proof_only(@values + [0])
}

pub fn Weights.add(edit self, position: Size, amount: Int) {
  proved require position < @values.size and @values[position] + amount >= 0
  proved require @values.sum() + amount <= Int.max_value()
  claim @values == (old @values).with_item_at(position, old @values[position] + amount)

  proof totals_after_add(@values, position, amount)
  @values = proof_only(@values.with_item_at(position, @values[position] + amount))
  var at = position
  while at < @sums.size {
    invariant at >= @sums.size or first_covered(at) <= position
    invariant every index in 0..@sums.size {
      @sums[index] == if index < at { covered(@values, index) } else { (old @sums)[index] }
    }

    proof next_cover(at)
    proof totals_are_ordered(@values, first_covered(at), at + 1)
    @sums[at] += amount
    at += span(at)
  }
}

// Removes a position, and moves the last one into the gap, as a Map does with its entries.
pub fn Weights.swap_remove(edit self, position: Size) {
  require position < @sums.size
  claim @values == (old @values).swap_removed(position)

  last = @weight(@sums.size - 1)
  _ = @sums.pop()
  @values = proof_only(@values[..@sums.size])
  if position < @sums.size { @add(position, last - @weight(position)) }
}

// Lays the weights end to end from 0, and returns the position of the one that covers this offset.
pub fn Weights.position_at(self, offset: Int) -> Size {
  proved require 0 <= offset < @values.sum()
  claim result < @values.size
  claim total_before(@values, result) <= offset < total_before(@values, result + 1)

  var position: Size = 0, remaining = offset
  for level in reverse 0..@sums.size.bit_width() {
    // The position is a multiple of twice the step, so the sum at `end - 1` starts exactly there.
    invariant position <= @sums.size and is_aligned(position, level)
    invariant 0 <= remaining and remaining == offset - total_before(@values, position)
    invariant position + (1 << level) > @sums.size
      or offset < total_before(@values, position + (1 << level))

    proof cover_after_aligned(position, level)
    end = position + (1 << level)
    if end <= @sums.size and @sums[end - 1] <= remaining {
      remaining -= @sums[end - 1]
      position = end
    }
  }

  position
}

fn Weights.weight(self, position: Size) -> Int {
  proved require position < @sums.size
  claim result == @values[position]

  @sums[position] - @covered_before(position)
}

// The total of the weights that a position's sum covers, apart from its own.
fn Weights.covered_before(self, position: Size) -> Int {
  proved require position <= @sums.size
  claim result == total_before(@values, position) - total_before(@values, first_covered(position))

  var total = 0
  for level in 0..(position + 1).trailing_zeros() {
    invariant total
      == total_before(@values, position) - total_before(@values, position + 1 - (1 << level))

    proof cover_within(position, level)
    total += @sums[position - (1 << level)]
  }

  total
}

fn span(position: Size) -> Int {
  claim 1 <= result <= position + 1

  1 << (position + 1).trailing_zeros()
}

// The total of the weights that come before this position.
pub spec fn total_before(values: [Int], position: Int) -> Int {
  values[..position.clamp(0, values.size)].sum()
}

// No weight is negative, and their total fits in an Int.
spec fn are_valid(values: [Int]) -> Bool {
  values.all(value => value >= 0) and values.sum() <= Int.max_value()
}

// The first position whose weight is part of this one's sum.
spec fn first_covered(position: Size) -> Int {
  opaque

  claim 0 <= result <= position

  position + 1 - span(position)
}

// What this position's sum has to be.
spec fn covered(values: [Int], position: Size) -> Int {
  total_before(values, position + 1) - total_before(values, first_covered(position))
}
