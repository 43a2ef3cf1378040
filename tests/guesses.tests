// A user's guess at the settings mustn't decide what a fit finds, and a right one should be kept.

import pitmanyor { Process, Settings, Sharing, root }
import random { Rng }
import ./helpers { usual }
import ./trials { Trial }

// The discount is anywhere, and often close to 1. The concentration is up to 10^12.
fn wild_guess(edit rng: Rng) -> Settings {
  discount = if rng.chance(0.3) { 0.999 } else { rng.float() }
  Settings.new(discount, F64(10).pow(-3.0 + 15.0 * rng.float()) - discount)
}

test "from any guesses, a fit finds the growth that made the data" {
  set_time_limit(120s)
  seed = each(1..=8)
  sharing = Sharing.all[seed % 2]
  var rng = random.new(seed)
  made_by = List.filled_by(2, _ => Settings.new(0.3 + 0.3 * rng.float(), 5.0 + 20.0 * rng.float()))
  var trial = Trial.new(made_by[0], made_by[1], wild_guess(edit rng))
  for _ in 0..4 {
    child = trial.add_child(wild_guess(edit rng))
    trial.feed(child, 8000, edit rng)
  }

  trial.process.fit(edit rng, sharing)

  // A discount and a concentration can make up for each other, so they're judged by their effect.
  expect trial.has_found_growth(factor: 2)
  for group in trial.process.all_groups()[1..] {
    expect 0.6 < trial.process.novelty(group) / trial.source.novelty(group) < 1.6
  }
}

test "large groups are fitted well from a concentration that's far too high" {
  set_time_limit(120s)
  var rng = random.new(1), trial = Trial.usual()
  trial.start = Settings.new(0.0, 100_000.0)
  trial.process.set_settings(root, trial.start)
  child = trial.seed([5], 20_000, edit rng)
  var process = trial.process

  var hurried = copy process
  expect hurried.fit(edit rng, :by_depth, rounds: 1) == :unsettled

  expect process.fit(edit rng, :by_depth) == :settled
  fitted = process.settings(child)
  expect fitted.discount.is_near(0.5, 0.08) and fitted.concentration.is_near(5.0, 3.0)
}

// slow/refits.stet has this at full size.
test "a guess for a group that's added after a fit doesn't skew the next one" {
  set_time_limit(120s)
  var rng = random.new(each(1..=3)), trial = Trial.usual()
  _ = trial.seed([4], 3000, edit rng)
  trial.process.fit(edit rng, :by_depth, rounds: 10)

  late = trial.add_child(Settings.new(0.0, 100_000.0))
  trial.feed(late, 8000, edit rng)
  trial.process.fit(edit rng, :by_depth, rounds: 20)
  expect 1.0 / 1.35 < trial.ratio(late, 80_000, edit rng, runs: 200) < 1.35
}

type Occasion = before_any_fit | new_group | one_group_again | every_group_again

test "whenever a guess is given, and for whichever groups, a fit finds the growth in the data" {
  set_time_limit(120s)
  (occasion, sharing) = (each(Occasion.all), each(Sharing.all))
  var rng = random.stream(each(1..=3), 2 * Int(occasion) + Int(sharing)), trial = Trial.usual()
  guess = wild_guess(edit rng)
  if occasion is :before_any_fit { trial.start = guess }
  var group = trial.seed([3], 3000, edit rng)
  if occasion is not :before_any_fit { trial.process.fit(edit rng, sharing, rounds: 10) }
  match occasion {
    // The root's guess suits the requests that the others' led to, so each seems to be right.
    :before_any_fit => trial.process.set_settings(root, best_for_root(trial.process, edit rng))
    :new_group => group = trial.add_child(guess)
    :one_group_again => trial.process.set_settings(group, guess)
    :every_group_again => {
      for child in trial.process.all_groups()[1..] { trial.process.set_settings(child, guess) }
    }
  }

  trial.feed(group, 3000, edit rng)
  trial.process.fit(edit rng, sharing, rounds: 10)
  expect trial.has_found_growth()
}

// The settings that best explain the root's uses as they stand.
fn best_for_root(process: Process<Int>, edit rng: Rng) -> Settings {
  var alone = Process<Int>.new(process.settings(root))
  for category in process.categories(root) {
    for _ in 0..process.counts(root, category).uses { alone.observe(root, category.id, edit rng) }
  }

  alone.fit(edit rng)
  alone.settings(root)
}

test "a late group takes up what the fit found for its level, and doesn't set that back" {
  set_time_limit(120s)
  var rng = random.new(1), trial = Trial.with_right_guess(edit rng)
  trial.process.fit(edit rng, :by_depth, rounds: 2)

  late = trial.add_child(each(trial.made_by, Settings.new(0.5, 1.0)))
  trial.feed(late, 10_000, edit rng)
  trial.process.fit(edit rng, :by_depth, rounds: 2)
  expect trial.process.settings(late).concentration.is_near(10_000.0, 1500.0)
}

test "a right guess is kept, however far it is from where a fit would restart" {
  var rng = random.new(each(1..=3)), trial = Trial.with_right_guess(edit rng)
  trial.process.fit(edit rng, each(Sharing.all), rounds: 2)
  expect trial.has_found_growth()
}

// A restart leaves the root with one use of each category, as if it never repeated any.
test "a lone child with a long tail doesn't leave the root stuck where a restart put it" {
  set_time_limit(120s)
  var rng = random.new(each(1..=8))
  var trial = Trial.new(Settings.new(0.9, 100.0), Settings.new(0.9, 50.0), usual())
  _ = trial.seed([1], 20_000, edit rng)

  trial.process.fit(edit rng)
  expect trial.process.settings(root).concentration < 2000.0
}
