// A user's program that makes every call. Its groups, counts and settings come from its arguments,
// so that no proof can lean on their values.

import pitmanyor { Group, Process, Settings, root }
import random { Rng }

// slow/install.sh replaces these two lines, to try other types.
type Label = Text
fn label_for(n: Int) -> Label { "word {n}" }

fn seed(edit process: Process<Label>, group: Group, words: Int, edit rng: Rng) {
  for n in 0..words { process.observe(group, label_for(n.isqrt()), edit rng) }
  process.withdraw(group, label_for(0), edit rng)

  fresh = process.observe_new(group, edit rng)
  process.observe_category(group, fresh, edit rng)
  process.withdraw_category(group, fresh, edit rng)
  process.set_label(fresh, label_for(words)) catch refusal { Console.print("{refusal}") }
  Console.print("Drew {process.draw(group, edit rng)}")
}

fn describe(process: Process<Label>, group: Group) {
  Console.print("{process.has_group(group)} {process.parent(group) == root}")
  Console.print("{process.settings(group).discount} {process.novelty(group)}")
  Console.print("{process.category_count(group)} {process.totals(group)}")
  Console.print("{process.is_fit_out_of_date(group)}")
  for category in process.categories(group) {
    is_found = process.label(category) is some(label) and process.find(label) == category
    Console.print("{process.has(category)} {is_found} {process.counts(group, category)}")
    Console.print("{process.probability(group, category)}")
  }
}

fn main() {
  [discount, concentration, fraction] = Env.args().first_items(3).filter_map(arg => arg.to_float())
    else panic("three numbers come first")
  [groups, words, rounds, draws, runs] = Env.args().last_items(5).filter_map(arg => arg.to_int())
    else panic("five whole numbers come last")

  var rng = random.new(1)
  settings = Settings.new(discount, concentration)
  var process = Process<Label>.new(settings)
  for _ in 0..groups {
    parent = rng.choice(process.all_groups()) else root
    seed(edit process, process.add_group(parent, settings), words, edit rng)
  }

  process.resample(edit rng)
  Console.print("{process.fit(edit rng, :separate, rounds)}")
  Console.print("{process.fit(edit rng, :by_depth, rounds)}")
  process.set_settings(root, settings)
  Console.print("{process.expected_new(draws)}")

  for group in process.all_groups() {
    describe(process, group)
    plausible = process.forecast(group, draws, edit rng, runs)
    exact = process.forecast(group, draws, edit rng, runs, assuming: :exact_settings)
    Console.print("{plausible.fresh.mean()} {exact.new_to_group.quantile(fraction)}")
  }

  plan = process.all_groups().map(group => (group, draws))
  for group in process.all_groups() {
    Console.print("{process.forecast_plan(plan, group, edit rng, runs).quantile(fraction)}")
    wait = process.time_to_target(plan, group, words, rounds, edit rng, runs)
    Console.print("{wait.share_reached()} {wait.quantile(fraction) else -1}")
  }

  for group in process.all_groups() { Console.print("{process.empty_group(group, edit rng)}") }
}
