import random

fn usual() -> Settings {
  Settings.new(0.5, 1.0) catch _ { panic("these settings are valid") }
}

test "groups form a tree under the root, and each has its own settings" {
  var process = Process.new(usual())
  north = process.add_group(root, usual())
  town = process.add_group(north, Settings.new(0.25, 3.0))
  process.set_settings(north, Settings.new(0.0, 9.0))

  expect process.all_groups() == [root, north, town]
  expect process.all_groups().map(group => process.parent(group)) == [none, root, north]
  expect process.all_groups().map(group => process.settings(group).concentration) == [1.0, 9.0, 3.0]
}

test "a new category is requested all the way from the root" {
  var rng = random.new(1), process = Process.new(usual())
  north = process.add_group(root, usual())
  south = process.add_group(root, usual())
  category = process.observe_new(north, edit rng)

  expect process.counts(north, category) == Counts { observations: 1, uses: 1, requests: 1 }
  expect process.counts(root, category) == Counts { observations: 0, uses: 1, requests: 1 }
  expect process.totals(south) == Counts { observations: 0, uses: 0, requests: 0 }
}

test "a group can't withdraw its child's observation" {
  var rng = random.new(1), process = Process.new(usual())
  north = process.add_group(root, usual())
  category = process.observe_new(north, edit rng)
  expect process.withdraw_category(root, category, edit rng) fails :not_observed
  expect process.has(category)
}

test "a withdrawn category's identifier isn't used again" {
  var rng = random.new(1), process = Process.new(usual())
  first = process.observe_new(root, edit rng)
  process.withdraw_category(root, first, edit rng)
  expect process.category_count(root) == 0

  expect process.observe_new(root, edit rng) != first
  expect process.withdraw_category(root, first, edit rng) fails :unknown_category
}
