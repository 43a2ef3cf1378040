// The two numbers that decide how quickly a group opens new clusters.

// A larger discount gives a longer tail: after n draws there are about n^discount categories, or
// about log n if it's 0. A larger concentration gives more categories from the start.
pub type Settings { pub readonly discount: F64, pub readonly concentration: F64 }
  where 0.0 <= discount < 1.0 and -discount < concentration <= F64.max_value()

pub Settings is Equal

// Middling settings, for a fit to start from when it has no better guess.
internal const neutral: Settings = Settings { discount: 0.5, concentration: 1.0 }

pub type InvalidSettings = discount | concentration

pub InvalidSettings is Shown {
  fn text(self) -> Text {
    match self {
      :discount => "the discount must be at least 0 and less than 1"
      :concentration => "the concentration must be finite, and more than minus the discount"
    }
  }
}

pub fn Settings.new(discount: F64, concentration: F64) -> Settings fails InvalidSettings {
  claim if succeeds {
    identical(result.discount, discount) and identical(result.concentration, concentration)
  }

  if not 0.0 <= discount < 1.0 { fail :discount }
  if not -discount < concentration <= F64.max_value() { fail :concentration }
  Settings { discount, concentration }
}

// The mean of the discounts, with the geometric mean of the strengths, since those can be orders of
// magnitude apart. A strength is a concentration plus its discount. It's none for an empty list.
internal fn mean_of(all: [Settings]) -> Settings? {
  if all.is_empty() { return none }
  var discount = 0.0, ln_strength = 0.0
  for each in all {
    discount += each.discount / F64(all.size)
    ln_strength += (each.concentration + each.discount).ln() / F64(all.size)
  }

  Settings.new(discount, ln_strength.exp() - discount) catch _ { return none }
}

// The chance that the next draw opens a cluster, in a group that has these uses and clusters.
internal fn Settings.opening_chance(self, uses: Int, clusters: Int) -> F64 {
  // The formula doesn't cover the first draw, since the concentration may be 0 or negative.
  if uses == 0 { return 1.0 }
  (@concentration + @discount * F64(clusters)) / (@concentration + F64(uses))
}

// How strongly these clusters attract the next draw, which is their uses less one discount each.
// It's written as a sum, so that it stays accurate when the discount is close to 1.
internal fn Settings.weight(self, uses: Int, clusters: Int) -> F64 {
  proved require 0 <= clusters <= uses

  F64(uses - clusters) + (1.0 - @discount) * F64(clusters)
}

// The share of that weight that comes from the uses that joined a cluster, and didn't open one.
internal fn Settings.joined_share(self, uses: Int, clusters: Int) -> F64 {
  proved require 0 <= clusters <= uses

  F64(uses - clusters) / @weight(uses, clusters)
}
