// Data that was fitted and then taken out mustn't decide what the next fit finds.

import pitmanyor { Group, Process, Settings, Sharing, root }
import random { Rng }
import ./trials { Removal, Trial }

test "settings that were fitted to the wrong text don't hold back a fit once its group is emptied" {
  set_time_limit(120s)
  var rng = random.new(each(1..=3)), trial = Trial.usual()
  _ = trial.seed([2], 4000, edit rng)
  group = trial.add_child(trial.start)

  // No word of the wrong text comes twice, so the fitted settings make each draw a request.
  for n in 1..=4000 { trial.process.observe(group, -n, edit rng) }
  trial.process.fit(edit rng, rounds: 10)
  trial.process.empty_group(group, edit rng)
  trial.feed(group, 4000, edit rng)

  trial.process.fit(edit rng, rounds: 10)
  expect trial.has_found_growth(factor: 2)
}

test "settings that were fitted to a few odd observations are only a guess about many more" {
  set_time_limit(120s)
  var rng = random.new(1), trial = Trial.usual()
  first = trial.seed([3], 0, edit rng)
  trial.process = trial.source
  children = trial.process.all_groups()[1..]

  // The groups are so alike that they seem to pass every draw up.
  for n in 0..3000 {
    trial.process.observe(children[n % 3], -1 - n % 100, edit rng)
  }

  trial.process.fit(edit rng, :by_depth, rounds: 30)
  expect trial.process.settings(first).concentration > 10_000.0

  for n in 0..3000 {
    trial.process.withdraw(children[n % 3], -1 - n % 100, edit rng)
  }

  for child in children { trial.feed(child, 20_000, edit rng) }
  trial.process.fit(edit rng, :by_depth, rounds: 10)
  expect trial.process.settings(first).concentration.is_near(5.0, 3.0)
  expect trial.process.settings(first).discount.is_near(0.5, 0.1)
}

// slow/refits.stet has this at full size.
test "a wrong text that every group had doesn't spoil the next fit, however it's taken out" {
  set_time_limit(120s)
  var rng = random.new(1), trial = Trial.usual()
  first = trial.seed([3], 0, edit rng)
  sharing = each(Sharing.all)
  trial.fit_wrong_list(5000, sharing, edit rng, rounds: 10)
  trial.take_all_out(each(Removal.all), edit rng)

  for group in trial.process.all_groups()[1..] { trial.feed(group, 5000, edit rng) }
  trial.process.fit(edit rng, sharing, rounds: 10)
  expect trial.has_found_growth()
    and 1.0 / 1.5 < trial.ratio(first, 50_000, edit rng, runs: 200) < 1.5
}

// The groups all have one list, or a list each, or one list many times, or shares of another text.
type WrongText = same_list | own_lists | repeated_list | dealt_out

// Each of these groups' observations of a wrong text, whose labels are all negative.
fn wrong_text(text: WrongText, groups: [Group], size: Int, edit rng: Rng) -> List<(Group, Int)> {
  var other = Process<Int>.new(Settings.new(0.5, 10.0)), observed = List<(Group, Int)>()
  for at, group in groups {
    for n in 0..size {
      word = match text {
        :same_list => n
        :own_lists => at * size + n
        :repeated_list => n / 8
        :dealt_out => other.draw(root, edit rng).id
      }

      observed.push((group, -1 - word))
    }
  }

  observed
}

// The right text comes after the wrong one has gone, or else is there all along, buried in it.
type Mishap = every_group_replaced | one_group_replaced | buried

test "whatever was fitted and then taken out, the next fit finds the growth in what's left" {
  set_time_limit(120s)
  (text, mishap, sharing) = (each(WrongText.all), each(Mishap.all), each(Sharing.all))
  var rng = random.stream(1, 6 * Int(text) + 2 * Int(mishap) + Int(sharing)), trial = Trial.usual()
  _ = trial.seed([3], 0, edit rng)
  groups = trial.process.all_groups()[1..]
  spoiled = groups.first_items(if mishap is :one_group_replaced { 1 } else { 3 })
  replaced = if mishap is :buried { groups[..0] } else { spoiled }

  wrong = wrong_text(text, spoiled, if mishap is :buried { 20_000 } else { 3000 }, edit rng)
  for (group, label) in wrong { trial.process.observe(group, label, edit rng) }
  for group in groups[replaced.size..] { trial.feed(group, 3000, edit rng) }
  trial.process.fit(edit rng, sharing, rounds: 10)

  if mishap is :buried or rng.chance(0.5) {
    for (group, label) in wrong { trial.process.withdraw(group, label, edit rng) }
  } else {
    for group in spoiled { trial.process.empty_group(group, edit rng) }
  }

  for group in replaced { trial.feed(group, 3000, edit rng) }
  trial.process.fit(edit rng, sharing, rounds: 10)
  expect trial.has_found_growth()
}

test "a fit doesn't carry on from a wrong text that was only withdrawn, with nothing added" {
  set_time_limit(120s)
  var rng = random.new(each(1..=2)), trial = Trial.usual()
  first = trial.seed([3], 4000, edit rng)
  wrong = wrong_text(:repeated_list, trial.process.all_groups()[1..], 40_000, edit rng)
  for (group, label) in wrong { trial.process.observe(group, label, edit rng) }
  trial.process.fit(edit rng, :by_depth, rounds: 10)

  for (group, label) in wrong { trial.process.withdraw(group, label, edit rng) }
  trial.process.fit(edit rng, :by_depth, rounds: 5)
  expect trial.has_found_growth() and trial.ratio(first, 40_000, edit rng, runs: 200) < 1.5
}

test "a fit still carries on after some of the right text has come and gone" {
  set_time_limit(120s)
  var rng = random.new(1), trial = Trial.with_right_guess(edit rng)
  (sharing, first) = (each(Sharing.all), trial.process.all_groups()[1])
  trial.process.fit(edit rng, sharing, rounds: 2)

  extras = List.filled_by(each(1, 3000), _ => trial.process.draw(first, edit rng))
  for category in extras { trial.process.withdraw_category(first, category, edit rng) }
  trial.process.fit(edit rng, sharing, rounds: 2)
  expect trial.has_found_growth()
}
