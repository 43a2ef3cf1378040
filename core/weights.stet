// A list of whole-number weights, in which changing one and choosing one by its weight both take
// logarithmic time. It's a Fenwick tree.

// sums[i] is the total of the span(i) weights that end at position i.
pub type Weights { sums: List<Int> = [] }

pub fn Weights.new() -> Weights { Weights {} }

// Adds a position at the end, whose weight is 0.
pub fn Weights.push_zero(edit self) { @sums.push(@covered_before(@sums.size)) }

pub fn Weights.add(edit self, position: Size, amount: Int) {
  var at = position
  while at < @sums.size {
    @sums[at] += amount
    at += span(at)
  }
}

// Removes a position, and moves the last one into the gap, as a Map does with its entries.
pub fn Weights.swap_remove(edit self, position: Size) {
  require position < @sums.size

  @add(position, @weight(@sums.size - 1) - @weight(position))
  _ = @sums.pop()
}

// Lays the weights end to end from 0, and returns the position of the one that covers this offset.
pub fn Weights.position_at(self, offset: Int) -> Size {
  var position: Size = 0, remaining = offset
  for level in reverse 0..@sums.size.bit_width() {
    end = position + (1 << level)
    if end <= @sums.size and @sums[end - 1] <= remaining {
      remaining -= @sums[end - 1]
      position = end
    }
  }

  position
}

fn Weights.weight(self, position: Size) -> Int { @sums[position] - @covered_before(position) }

// The total of the weights that a position's sum covers, apart from its own.
fn Weights.covered_before(self, position: Size) -> Int {
  var total = 0
  for level in 0..(position + 1).trailing_zeros() { total += @sums[position - (1 << level)] }
  total
}

fn span(position: Size) -> Int { 1 << (position + 1).trailing_zeros() }
