// Two services report errors from a shared supply of error types. How many kinds are still to come?

import pitmanyor { Group, Process, Settings, root }
import random { Rng }

const checkout_errors: List<(Text, Int)> = [
  ("timeout", 31),
  ("card declined", 14),
  ("bad request", 9),
  ("disk full", 4),
  ("deadlock", 2),
  ("out of memory", 2),
  ("broken pipe", 1),
  ("clock skew", 1),
  ("expired key", 1),
  ("bad address", 1),
]

const search_errors: List<(Text, Int)> = [
  ("timeout", 28),
  ("stale index", 12),
  ("bad request", 7),
  ("disk full", 3),
  ("out of memory", 2),
  ("deadlock", 1),
  ("broken pipe", 1),
  ("expired key", 1),
  ("lost shard", 1),
]

fn seed(edit errors: Process<Text>, service: Group, log: [(Text, Int)], edit rng: Rng) {
  for (kind, times) in log {
    for _ in 0..times { errors.observe(service, kind, edit rng) }
  }
}

fn percent(chance: F64) -> Text { "{(100.0 * chance).to_fixed(1)}%" }

fn main() {
  var rng = random.new(2027)
  start = Settings.new(discount: 0.5, concentration: 1.0)
  var errors = Process<Text>.new(start)
  checkout = errors.add_group(root, start)
  search = errors.add_group(root, start)
  seed(edit errors, checkout, checkout_errors, edit rng)
  seed(edit errors, search, search_errors, edit rng)

  // One report was a false alarm. It was the only one of its kind, so that kind disappears.
  Console.print("Kinds of error reported: {errors.category_count(root)}")
  errors.withdraw(checkout, "clock skew", edit rng)
  Console.print("After withdrawing a false alarm: {errors.category_count(root)}")

  errors.fit(edit rng, :by_depth)
  Console.print("\nCheckout's next error:")
  for category in errors.categories(checkout).first_items(3) {
    Console.print(
      "  {percent(errors.probability(checkout, category))} {errors.label(category) else "?"}"
    )
  }

  if errors.find("stale index") is some(category) {
    Console.print(
      "  {percent(errors.probability(checkout, category))} stale index, which only search has had"
    )
  }

  Console.print("  {percent(errors.novelty(checkout))} something that nobody has seen")

  forecast = errors.forecast(checkout, 1000, edit rng)
  Console.print("\nKinds of error in its next 1,000:")
  for (what, estimate) in [("checkout", forecast.new_to_group), ("everyone", forecast.fresh)] {
    range = "{estimate.quantile(0.05)} to {estimate.quantile(0.95)}"
    Console.print("  about {estimate.mean().round()} new to {what} (likely {range})")
  }

  Console.print("\nOne way that its next 30 could go:")
  var drawn = Map<Text, Int>()
  for _ in 0..30 {
    category = errors.draw(checkout, edit rng)
    drawn.increment(errors.label(category) else "unheard-of kind {category.id}")
  }

  for kind, times in drawn { Console.print("  {times} {kind}") }
}
