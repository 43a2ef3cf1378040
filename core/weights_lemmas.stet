// Lemmas about which positions each sum of a Fenwick tree covers.

part of weights

// The position is a multiple of 2^level.
spec fn is_aligned(position: Size, level: Int) -> Bool {
  opaque
  0 <= level < 58 and position & ((1 << level) - 1) == 0
}

// The next sum that covers a position is one span further on, and it covers all that this one does.
proof fn next_cover(at: Size) {
  require at < 1 << 48
  claim first_covered(at + span(at)) <= first_covered(at)
  claim every between in at + 1..at + span(at) { first_covered(between) > at } by {
    skipped_cover(at, between)
  }
}

// The sums in between start after `at`, so they don't cover it.
proof fn skipped_cover(at: Size, between: Size) {
  require at < 1 << 48, at < between < at + span(at)
  claim between + 1 - span(between) > at by bits
}

// Going back from a position, the sums that its own covers have spans of 1, 2, 4 and so on.
proof fn cover_within(position: Size, level: Int) {
  require 0 <= level < (position + 1).trailing_zeros()
  claim level < 57 and 1 << (level + 1) <= position + 1 by bits
  claim (position - (1 << level) + 1).trailing_zeros() == level by { cases level }
  claim span(position - (1 << level)) == 1 << level
  claim first_covered(position - (1 << level)) == position + 1 - (1 << (level + 1))
}

// The sum that ends 2^level after a multiple of twice that starts at that multiple.
proof fn cover_after_aligned(position: Size, level: Int) {
  require 0 <= level < 50, position <= 1 << 48, is_aligned(position, level + 1)
  claim span(position + (1 << level) - 1) == 1 << level by bits
  claim first_covered(position + (1 << level) - 1) == position
  claim is_aligned(position, level) and is_aligned(position + (1 << level), level) by bits
}

// Adding to a weight adds as much to the totals that include it.
proof fn totals_after_add(values: [Int], position: Int, amount: Int) {
  require 0 <= position < values.size
  claim every end in 0..=values.size {
    total_before(values.with_item_at(position, values[position] + amount), end)
      == total_before(values, end) + if position < end { amount } else { 0 }
  }
}

// So no sum can overflow.
proof fn totals_are_ordered(values: [Int], start: Int, end: Int) {
  require are_valid(values) and 0 <= start <= end <= values.size
  claim 0 <= total_before(values, start) <= total_before(values, end) <= Int.max_value()
}
