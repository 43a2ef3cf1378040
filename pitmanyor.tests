import random
import ./tests/helpers { picked, siblings, usual }

test "groups form a tree under the root, and each has its own settings" {
  var process = Process<Text>.new(usual())
  north = process.add_group(root, usual())
  town = process.add_group(north, Settings.new(0.25, 3.0))
  process.set_settings(north, Settings.new(0.0, 9.0))

  expect process.all_groups() == [root, north, town]
  expect process.all_groups().map(group => process.parent(group)) == [none, root, north]
  expect process.all_groups().map(group => process.settings(group).concentration) == [1.0, 9.0, 3.0]
}

test "a new category is requested all the way from the root" {
  var rng = random.new(1), process = Process<Text>.new(usual())
  north = process.add_group(root, usual())
  south = process.add_group(root, usual())
  category = process.observe_new(north, edit rng)

  expect process.counts(north, category) == Counts { observations: 1, uses: 1, requests: 1 }
  expect process.counts(root, category) == Counts { observations: 0, uses: 1, requests: 1 }
  expect process.totals(south) == Counts { observations: 0, uses: 0, requests: 0 }
}

test "a group can't withdraw its child's observation" {
  var rng = random.new(1), process = Process<Text>.new(usual())
  north = process.add_group(root, usual())
  category = process.observe_new(north, edit rng)
  expect process.withdraw_category(root, category, edit rng) fails :not_observed
  expect process.has(category)
}

test "a withdrawn category's identifier isn't used again" {
  var rng = random.new(1), process = Process<Text>.new(usual())
  first = process.observe_new(root, edit rng)
  process.withdraw_category(root, first, edit rng)
  expect process.category_count(root) == 0

  expect process.observe_new(root, edit rng) != first
  expect process.withdraw_category(root, first, edit rng) fails :unknown_category
}

test "probabilities follow the counts up the tree" {
  var rng = random.new(1), process = Process<Text>.new(usual())
  north = process.add_group(root, Settings.new(0.25, 3.0))
  south = process.add_group(root, usual())
  expect process.novelty(north) == 1.0

  ant = process.observe_new(north, edit rng)
  bee = process.observe_new(root, edit rng)
  process.observe_category(root, bee, edit rng)

  expect process.probability(root, ant) == 0.5 / 4.0
  expect process.probability(root, bee) == 1.5 / 4.0
  expect process.novelty(root) == 2.0 / 4.0
  expect process.probability(north, ant) == 0.75 / 4.0 + 3.25 / 4.0 * 0.5 / 4.0
  expect process.novelty(north) == 3.25 / 4.0 * 2.0 / 4.0
  expect process.probability(south, bee) == process.probability(root, bee)
  expect process.categories(root) == [bee, ant]
}

test "a parent's categories are listed by its uses, and not by its own observations" {
  var rng = random.new(1), process = Process<Text>.new(usual())
  rare = process.observe(root, "rare", edit rng)
  common = process.observe(process.add_group(root, usual()), "common", edit rng)
  process.observe(process.add_group(root, usual()), "common", edit rng)
  expect process.categories(root) == [common, rare]
}

test "categories that tie are listed oldest first, whatever order the group met them in" {
  var rng = random.new(1), process = Process<Text>.new(usual())
  north = process.add_group(root, usual())
  by_age = ["ant", "bee", "cat"].map(word => process.observe(root, word, edit rng))
  for word in ["bee", "cat", "ant"] { process.observe(north, word, edit rng) }
  expect process.categories(north) == by_age
}

test "the most extreme settings still draw, forecast and fit" {
  discount = each(0.0, 1e-300, 1.0 - F64.epsilon() / 2.0)
  extreme = Settings.new(discount, each((-discount).nextafter(1.0), F64.max_value()))
  var rng = random.new(1), process = Process<Text>.new(extreme)
  north = process.add_group(root, extreme)
  for _ in 0..50 {
    process.observe_category(north, process.draw(north, edit rng), edit rng)
  }

  expect process.totals(north).observations == 100
  expect total_probability(process, north).is_near(1.0, 1e-12)

  expect 0.0 <= process.expected_new(100) <= 100.0 + 1e-9
  forecast = process.forecast(north, 100, edit rng, runs: 10)
  expect forecast.fresh.mean() <= forecast.new_to_group.mean() <= 100.0

  // The fit's search has the only panics that aren't proved to be out of reach.
  process.fit(edit rng, each(:separate, :by_depth), rounds: 3)
  expect total_probability(process, north).is_near(1.0, 1e-12)

  process.set_settings(each(root, north), extreme)
  mixed = process.forecast(north, 100, edit rng, runs: 10)
  expect mixed.fresh.mean() <= mixed.new_to_group.mean() <= 100.0
}

fn total_probability(process: Process<Text>, group: Group) -> F64 {
  var total = process.novelty(group)
  for category in process.categories(root) { total += process.probability(group, category) }
  total
}

// With only a few, random steps often use the same word.
type Word = ant | bee | cat | dog

// A step's numbers pick a group, and one of the categories that there have ever been.
type Step =
  | add_group(u8, Settings)
  | draw(u8)
  | observe_new(u8)
  | observe(u8, u8)
  | withdraw(u8, u8)
  | observe_word(u8, Word)
  | withdraw_word(u8, Word)
  | empty_group(u8)
  | set_label(u8, Word)
  | set_settings(u8, Settings)
  | resample
  | fit(Sharing)

test "it agrees with a plain list of observations" (seed: u8, steps: List<Step>) {
  var rng = random.new(seed), process = Process<Text>.new(usual())
  var groups: List<Group> = [root], observed = List<(Group, Category)>()
  var issued: List<Category> = [process.observe_new(root, edit rng)]
  var named = Map<Word, Category>(), in_force: List<Settings> = [usual()]
  observed.push((root, issued[0]))
  for step in steps {
    match step {
      :add_group(parent, chosen) => {
        groups.push(process.add_group(picked(groups, parent), chosen))
        in_force.push(chosen)
      }
      :draw(pick) => {
        category = process.draw(picked(groups, pick), edit rng)
        if not is_observed(observed, category) {
          expect not issued.has(category)
          issued.push(category)
        }

        observed.push((picked(groups, pick), category))
      }
      :observe_new(pick) => {
        category = process.observe_new(picked(groups, pick), edit rng)
        expect not issued.has(category)
        issued.push(category)
        observed.push((picked(groups, pick), category))
      }
      :observe(pick, which) => {
        (group, category) = (picked(groups, pick), picked(issued, which))
        if is_observed(observed, category) {
          process.observe_category(group, category, edit rng)
          observed.push((group, category))
        } else {
          expect process.observe_category(group, category, edit rng) fails :unknown_category
        }
      }
      :observe_word(pick, word) => {
        category = process.observe(picked(groups, pick), word.name, edit rng)
        if not named.has(word) {
          expect not issued.has(category)
          issued.push(category)
          named[word] = category
        }

        expect category == named[word]
        observed.push((picked(groups, pick), category))
      }
      :withdraw_word(pick, word) => {
        group = picked(groups, pick)
        if not named.has(word) {
          expect process.withdraw(group, word.name, edit rng) fails :unknown_category
        } else if observed.find((group, named[word])) is some(at) {
          process.withdraw(group, word.name, edit rng)
          _ = observed.remove(at)
        } else {
          expect process.withdraw(group, word.name, edit rng) fails :not_observed
        }
      }
      :empty_group(pick) => {
        group = picked(groups, pick)
        expect process.empty_group(group, edit rng)
          == observed.count(((place, _)) => place == group)
        observed.retain(((place, _)) => place != group)
      }
      :set_label(which, word) => {
        category = picked(issued, which)
        if not is_observed(observed, category) {
          expect process.set_label(category, word.name) fails :unknown_category
        } else if named.has(word) and named[word] != category {
          expect process.set_label(category, word.name) fails :label_taken
        } else {
          process.set_label(category, word.name)
          named.retain((_, owner) => owner != category)
          named[word] = category
        }
      }
      :set_settings(pick, chosen) => {
        process.set_settings(picked(groups, pick), chosen)
        in_force[Int(pick) % groups.size] = chosen
      }
      :resample => process.resample(edit rng)
      :fit(sharing) => {
        process.fit(edit rng, sharing, rounds: 1)
        in_force = groups.map(group => process.settings(group))
      }
      :withdraw(pick, which) => {
        (group, category) = (picked(groups, pick), picked(issued, which))
        if observed.find((group, category)) is some(at) {
          process.withdraw_category(group, category, edit rng)
          _ = observed.remove(at)
        } else if is_observed(observed, category) {
          expect process.withdraw_category(group, category, edit rng) fails :not_observed
        } else {
          expect process.withdraw_category(group, category, edit rng) fails :unknown_category
        }
      }
    }

    expect issued.all(category => process.has(category) == is_observed(observed, category))
    for group in groups {
      expect_counts(process, group, observed)
      expect_order(process, group, issued)
    }

    named.retain((_, category) => is_observed(observed, category))
    expect_labels(process, issued, named)
    expect groups.map(group => process.settings(group)) == in_force
  }
}

fn is_observed(observed: [(Group, Category)], category: Category) -> Bool {
  observed.any(((_, seen)) => seen == category)
}

fn expect_counts(process: Process<Text>, group: Group, observed: [(Group, Category)]) {
  children = process.all_groups().filter(child => process.parent(child) == group)
  totals = process.totals(group)
  expect totals.observations == observed.count(((place, _)) => place == group)
  expect totals.uses == totals.observations + children.sum(child => process.totals(child).requests)
  expect process.totals(root).requests == process.category_count(root)
  expect total_probability(process, group).is_near(1.0, 1e-12)
  for category in process.categories(root) {
    counts = process.counts(group, category)
    expect counts.observations == observed.count(seen => seen == (group, category))
    expect counts.uses
      == counts.observations + children.sum(child => process.counts(child, category).requests)
  }
}

// `issued` has the oldest first, and the sort keeps that order among equals.
fn expect_order(process: Process<Text>, group: Group, issued: [Category]) {
  used = issued.filter(category => process.counts(group, category).uses > 0)
  expect process.categories(group)
    == used.sorted_by(category => -process.counts(group, category).uses)
}

fn expect_labels(process: Process<Text>, issued: [Category], named: Map<Word, Category>) {
  for word in Word.all {
    expect process.find(word.name) == named.get(word)
    if named.get(word) is some(category) { expect process.label(category) == word.name }
  }

  expect issued.count(category => process.label(category) is not none) == named.size
}

test "groups that observe the same label share its category" {
  var rng = random.new(1), process = Process<Text>.new(usual())
  north = process.add_group(root, usual())
  south = process.add_group(root, usual())
  smith = process.observe(north, "Smith", edit rng)

  expect process.observe(south, "Smith", edit rng) == smith
  expect process.observe(south, "Jones", edit rng) != smith
  expect process.find("Smith") == smith and process.label(smith) == "Smith"
  expect process.withdraw(north, "Jones", edit rng) fails :not_observed
  expect process.withdraw(north, "Patel", edit rng) fails :unknown_category
}

test "a label goes with its last use, and comes back as a fresh category" {
  var rng = random.new(1), process = Process<Text>.new(usual())
  north = process.add_group(root, usual())
  smith = process.observe(north, "Smith", edit rng)
  process.observe(root, "Smith", edit rng)

  process.withdraw(north, "Smith", edit rng)
  expect process.find("Smith") == smith
  process.withdraw_category(root, smith, edit rng)
  expect process.find("Smith") is none and process.label(smith) is none
  expect process.set_label(smith, "Smyth") fails :unknown_category
  expect process.observe(north, "Smith", edit rng) != smith
}

test "an invented category can be labeled, but not with another's label" {
  var rng = random.new(1), process = Process<Int>.new(usual())
  invented = process.draw(root, edit rng)
  process.observe(root, 404, edit rng)
  expect process.label(invented) is none
  expect process.set_label(invented, 404) fails :label_taken

  process.set_label(invented, 500)
  process.set_label(invented, 503)
  process.set_label(invented, 503)
  expect process.find(500) is none
  expect process.observe(root, 503, edit rng) == invented
}

test "the categories expected from one draw are its chance of being new" {
  var rng = random.new(1), process = Process<Text>.new(usual())
  for word in ["to", "be", "or", "not", "to", "be"] { process.observe(root, word, edit rng) }
  expect process.expected_new(0) == 0.0
  expect process.expected_new(1).is_near(process.novelty(root), 1e-15)
}

test "the categories expected of the root follow from its children's requests" (seed: u8) {
  var rng = random.new(seed)
  var (process, a, b) = siblings()
  for child in [a, b] { process.observe(child, "x", edit rng) }
  expect process.totals(root) == Counts { observations: 0, uses: 2, requests: 1 }
  expect process.expected_new(1).is_near(0.5, 1e-15)
  expect process.expected_new(2).is_near(0.9375, 1e-15)
}

test "changing a copy of a process leaves the original as it was" (seed: u8) {
  var rng = random.new(seed)
  var (original, a, b) = siblings()
  for child in [a, b] { original.observe(child, "x", edit rng) }
  y = original.observe(a, "y", edit rng)

  var changed = copy original
  changed.withdraw(a, "y", edit rng)
  expect changed.probability(a, y) == 0.0 and changed.probability(root, y) == 0.0
  expect changed.counts(a, y) == Counts { observations: 0, uses: 0, requests: 0 }
  expect original.has(y) and original.find("y") == y

  late = changed.add_group(root, usual())
  expect changed.has_group(late) and not original.has_group(late)
}

test "a refusal says why" {
  expect "{Refusal.unknown_category}" == "the category has disappeared, or never existed"
  expect "{Refusal.not_observed}" == "the group has no observation of that category"
  expect "{Refusal.label_taken}" == "another category has that label"
}
