// A user's first guess mustn't decide what a fit finds.

import pitmanyor { Group, Process, Settings, Sharing, root }
import random { Rng }
import ./trials { Removal, Trial }

// The discount is anywhere, and often close to 1. The concentration is up to 10^12.
fn wild_guess(edit rng: Rng) -> Settings {
  discount = if rng.chance(0.3) { 0.999 } else { rng.float() }
  Settings.new(discount, F64(10).pow(-3.0 + 15.0 * rng.float()) - discount)
}

test "from any guesses, a fit finds the growth that made the data" {
  set_time_limit(120s)
  seed = each(1..=8)
  sharing = Sharing.all[seed % 2]
  var rng = random.new(seed)
  made_by = List.filled_by(2, _ => Settings.new(0.3 + 0.3 * rng.float(), 5.0 + 20.0 * rng.float()))
  var trial = Trial.new(made_by[0], made_by[1], wild_guess(edit rng))
  for _ in 0..4 {
    child = trial.add_child(wild_guess(edit rng))
    trial.feed(child, 8000, edit rng)
  }

  trial.process.fit(edit rng, sharing)

  // A discount and a concentration can make up for each other, so they're judged by their effect.
  expect trial.has_found_growth(factor: 2)
  for group in trial.process.all_groups()[1..] {
    expect 0.6 < trial.process.novelty(group) / trial.source.novelty(group) < 1.6
  }
}

test "settings that were fitted to the wrong text don't hold back a fit once its group is emptied" {
  set_time_limit(120s)
  var rng = random.new(each(1..=3)), trial = Trial.usual()
  _ = trial.seed([2], 4000, edit rng)
  group = trial.add_child(trial.start)

  // No word of the wrong text comes twice, so the fitted settings make each draw a request.
  for n in 1..=4000 { trial.process.observe(group, -n, edit rng) }
  trial.process.fit(edit rng, rounds: 10)
  trial.process.empty_group(group, edit rng)
  trial.feed(group, 4000, edit rng)

  trial.process.fit(edit rng, rounds: 10)
  expect trial.has_found_growth(factor: 2)
}

// slow/refits.stet has this at full size.
test "a guess for a group that's added after a fit doesn't skew the next one" {
  set_time_limit(120s)
  var rng = random.new(each(1..=3)), trial = Trial.usual()
  _ = trial.seed([4], 3000, edit rng)
  trial.process.fit(edit rng, :by_depth, rounds: 10)

  late = trial.add_child(Settings.new(0.0, 100_000.0))
  trial.feed(late, 8000, edit rng)
  trial.process.fit(edit rng, :by_depth, rounds: 20)
  expect 1.0 / 1.35 < trial.ratio(late, 80_000, edit rng, runs: 200) < 1.35
}

type Occasion = before_any_fit | new_group | one_group_again | every_group_again

test "whenever a guess is given, and for whichever groups, a fit finds the growth in the data" {
  set_time_limit(120s)
  (occasion, sharing) = (each(Occasion.all), each(Sharing.all))
  var rng = random.stream(each(1..=3), 2 * Int(occasion) + Int(sharing)), trial = Trial.usual()
  guess = wild_guess(edit rng)
  if occasion is :before_any_fit { trial.start = guess }
  var group = trial.seed([3], 3000, edit rng)
  if occasion is not :before_any_fit { trial.process.fit(edit rng, sharing, rounds: 10) }
  match occasion {
    // The root's guess suits the requests that the others' led to, so each seems to be right.
    :before_any_fit => trial.process.set_settings(root, best_for_root(trial.process, edit rng))
    :new_group => group = trial.add_child(guess)
    :one_group_again => trial.process.set_settings(group, guess)
    :every_group_again => {
      for child in trial.process.all_groups()[1..] { trial.process.set_settings(child, guess) }
    }
  }

  trial.feed(group, 3000, edit rng)
  trial.process.fit(edit rng, sharing, rounds: 10)
  expect trial.has_found_growth()
}

// The settings that best explain the root's uses as they stand.
fn best_for_root(process: Process<Int>, edit rng: Rng) -> Settings {
  var alone = Process<Int>.new(process.settings(root))
  for category in process.categories(root) {
    for _ in 0..process.counts(root, category).uses { alone.observe(root, category.id, edit rng) }
  }

  alone.fit(edit rng)
  alone.settings(root)
}

// These groups pass most of their draws up, so a fit that restarted would take hundreds of rounds.
fn with_right_guess(edit rng: Rng) -> Trial {
  var trial = Trial.usual()
  trial.made_by = Settings.new(0.0, 10_000.0)
  trial.start = trial.made_by
  trial.process.set_settings(root, trial.source.settings(root))
  _ = trial.seed([3], 10_000, edit rng)
  trial
}

test "a late group takes up what the fit found for its level, and doesn't set that back" {
  set_time_limit(120s)
  var rng = random.new(1), trial = with_right_guess(edit rng)
  trial.process.fit(edit rng, :by_depth, rounds: 2)

  late = trial.add_child(each(trial.made_by, Settings.new(0.5, 1.0)))
  trial.feed(late, 10_000, edit rng)
  trial.process.fit(edit rng, :by_depth, rounds: 2)
  expect trial.process.settings(late).concentration.is_near(10_000.0, 1500.0)
}

test "a right guess is kept, however far it is from where a fit would restart" {
  var rng = random.new(each(1..=3)), trial = with_right_guess(edit rng)
  trial.process.fit(edit rng, each(Sharing.all), rounds: 2)
  expect trial.has_found_growth()
}

// slow/refits.stet has this at full size.
test "a wrong text that every group had doesn't spoil the next fit, however it's taken out" {
  set_time_limit(120s)
  var rng = random.new(1), trial = Trial.usual()
  first = trial.seed([3], 0, edit rng)
  sharing = each(Sharing.all)
  trial.fit_wrong_list(5000, sharing, edit rng, rounds: 10)
  trial.take_all_out(each(Removal.all), edit rng)

  for group in trial.process.all_groups()[1..] { trial.feed(group, 5000, edit rng) }
  trial.process.fit(edit rng, sharing, rounds: 10)
  expect trial.has_found_growth()
    and 1.0 / 1.5 < trial.ratio(first, 50_000, edit rng, runs: 200) < 1.5
}

// The groups all have one list, or a list each, or one list many times, or shares of another text.
type WrongText = same_list | own_lists | repeated_list | dealt_out

// Each of these groups' observations of a wrong text, whose labels are all negative.
fn wrong_text(text: WrongText, groups: [Group], size: Int, edit rng: Rng) -> List<(Group, Int)> {
  var other = Process<Int>.new(Settings.new(0.5, 10.0)), observed = List<(Group, Int)>()
  for at, group in groups {
    for n in 0..size {
      word = match text {
        :same_list => n
        :own_lists => at * size + n
        :repeated_list => n / 8
        :dealt_out => other.draw(root, edit rng).id
      }

      observed.push((group, -1 - word))
    }
  }

  observed
}

// The right text comes after the wrong one has gone, or else is there all along, buried in it.
type Mishap = every_group_replaced | one_group_replaced | buried

test "whatever was fitted and then taken out, the next fit finds the growth in what's left" {
  set_time_limit(120s)
  (text, mishap, sharing) = (each(WrongText.all), each(Mishap.all), each(Sharing.all))
  var rng = random.stream(1, 6 * Int(text) + 2 * Int(mishap) + Int(sharing)), trial = Trial.usual()
  _ = trial.seed([3], 0, edit rng)
  groups = trial.process.all_groups()[1..]
  spoiled = groups.first_items(if mishap is :one_group_replaced { 1 } else { 3 })
  replaced = if mishap is :buried { groups[..0] } else { spoiled }

  wrong = wrong_text(text, spoiled, if mishap is :buried { 20_000 } else { 3000 }, edit rng)
  for (group, label) in wrong { trial.process.observe(group, label, edit rng) }
  for group in groups[replaced.size..] { trial.feed(group, 3000, edit rng) }
  trial.process.fit(edit rng, sharing, rounds: 10)

  if mishap is :buried or rng.chance(0.5) {
    for (group, label) in wrong { trial.process.withdraw(group, label, edit rng) }
  } else {
    for group in spoiled { trial.process.empty_group(group, edit rng) }
  }

  for group in replaced { trial.feed(group, 3000, edit rng) }
  trial.process.fit(edit rng, sharing, rounds: 10)
  expect trial.has_found_growth()
}

test "a fit doesn't carry on from a wrong text that was only withdrawn, with nothing added" {
  set_time_limit(120s)
  var rng = random.new(each(1..=2)), trial = Trial.usual()
  first = trial.seed([3], 4000, edit rng)
  wrong = wrong_text(:repeated_list, trial.process.all_groups()[1..], 40_000, edit rng)
  for (group, label) in wrong { trial.process.observe(group, label, edit rng) }
  trial.process.fit(edit rng, :by_depth, rounds: 10)

  for (group, label) in wrong { trial.process.withdraw(group, label, edit rng) }
  trial.process.fit(edit rng, :by_depth, rounds: 5)
  expect trial.has_found_growth() and trial.ratio(first, 40_000, edit rng, runs: 200) < 1.5
}

test "a fit still carries on after some of the right text has come and gone" {
  set_time_limit(120s)
  var rng = random.new(1), trial = with_right_guess(edit rng)
  (sharing, first) = (each(Sharing.all), trial.process.all_groups()[1])
  trial.process.fit(edit rng, sharing, rounds: 2)

  extras = List.filled_by(each(1, 3000), _ => trial.process.draw(first, edit rng))
  for category in extras { trial.process.withdraw_category(first, category, edit rng) }
  trial.process.fit(edit rng, sharing, rounds: 2)
  expect trial.has_found_growth()
}
