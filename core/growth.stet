// The exact mean of the number of clusters that more draws in one group will open.

import ./settings { Settings }

// Beyond this many draws, the series in `ln_gamma_slope_tail` is accurate to about 1e-13.
const exact_terms = 500

// Each draw multiplies the mean of (concentration + discount * clusters) by
// 1 + discount / (concentration + uses). The product is rearranged here so that it holds for a
// discount of 0 too, and loses no digits near it.
pub fn expected_openings(settings: Settings, uses: Size, clusters: Size, draws: Size) -> F64 {
  if draws == 0 { return 0.0 }

  // An empty group's first draw is certain to open a cluster.
  first = Int(uses == 0)
  discount = settings.discount
  growth = growth_rate(settings.concentration + F64(uses + first), discount, draws - first)
  exponent = discount * growth
  compounding = if exponent == 0.0 { 1.0 } else { exponent.expm1() / exponent }
  F64(first) + (settings.concentration + discount * F64(clusters + first)) * growth * compounding
}

// The sum of ln(1 + discount / (start + i)) / discount, for i in 0..terms.
fn growth_rate(start: F64, discount: F64, terms: Int) -> F64 {
  var total = 0.0
  for i in 0..min(terms, exact_terms) {
    base = start + F64(i)
    ratio = discount / base
    total += (if ratio == 0.0 { 1.0 } else { ratio.log1p() / ratio }) / base
  }

  if terms <= exact_terms { return total }
  from = start + F64(exact_terms)
  remaining = F64(terms - exact_terms)
  tails = ln_gamma_slope_tail(from + remaining, discount) - ln_gamma_slope_tail(from, discount)
  total + (remaining / from).log1p() + tails
}

// How far (ln Γ(x + step) - ln Γ(x)) / step is from ln x, by its asymptotic series.
fn ln_gamma_slope_tail(x: F64, step: F64) -> F64 {
  (step - 1.0) / x * (6.0 - (2.0 * step - 1.0 - step * (step - 1.0) / x) / x) / 12.0
}
