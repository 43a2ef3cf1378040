// Seeds a process with the draws of a source whose settings are known, and judges its fits and
// forecasts by that source. It's shared by the tests, test/scale.stet and the measurements in
// slow/.

import pitmanyor { Estimate, Forecast, Group, Process, Settings, Sharing, Wait, root }
import random { Rng }

// A source that draws data, and a process of the same shape that's seeded with it.
pub data Trial { source: Process<Int>, process: Process<Int>, made_by: Settings, start: Settings }

// The source's root has the `supply` settings, and its other groups have `made_by`.
pub fn Trial.new(supply: Settings, made_by: Settings, start: Settings) -> Trial {
  Trial { source: Process.new(supply), process: Process.new(start), made_by, start }
}

// The settings that most of MEASUREMENTS.md uses.
pub fn Trial.usual() -> Trial {
  Trial.new(Settings.new(0.5, 10.0), Settings.new(0.5, 5.0), Settings.new(0.5, 1.0))
}

// A root whose children differ. Each has one of these settings, and gets these observations.
pub fn Trial.with_children(
  supply: Settings,
  children: [Settings],
  start: Settings,
  observations: Int,
  edit rng: Rng,
) -> Trial {
  var trial = Trial.new(supply, children[0], start)
  for made_by in children {
    child = trial.add_group(root, made_by, start)
    trial.feed(child, observations, edit rng)
  }

  trial
}

// Three seeded children, in a process whose guesses are the source's settings. They pass most of
// their draws up, so a fit that restarted would take hundreds of rounds.
pub fn Trial.with_right_guess(edit rng: Rng) -> Trial {
  var trial = Trial.usual()
  trial.made_by = Settings.new(0.0, 10_000.0)
  trial.start = trial.made_by
  trial.process.set_settings(root, trial.source.settings(root))
  _ = trial.seed([3], 10_000, edit rng)
  trial
}

// Adds levels below `top`, with this many children for each group above. Each lowest group gets
// these observations, and the first of those groups is returned.
pub fn Trial.seed(
  edit self,
  children: [Int],
  observations: Int,
  edit rng: Rng,
  top: Group = root,
) -> Group {
  var lowest: List<Group> = [top]
  for count in children {
    lowest =
      lowest.flat_map(parent => List.filled_by(count, _ => @add_group(parent, @made_by, @start)))
  }

  for group in lowest { @feed(group, observations, edit rng) }
  lowest[0]
}

// Adds a group to the source with the settings that make its data, and to the process with a guess.
pub fn Trial.add_group(edit self, parent: Group, made_by: Settings, guess: Settings) -> Group {
  _ = @source.add_group(parent, made_by)
  @process.add_group(parent, guess)
}

// The same for a child of the root that's like the others.
pub fn Trial.add_child(edit self, guess: Settings) -> Group { @add_group(root, @made_by, guess) }

// Has a group observe this many more of the source's draws.
pub fn Trial.feed(edit self, group: Group, observations: Int, edit rng: Rng) {
  for _ in 0..observations {
    @process.observe(group, @source.draw(group, edit rng).id, edit rng)
  }
}

// Has each group below the root observe the same labels once each, and fits the process to those.
pub fn Trial.fit_wrong_list(
  edit self,
  labels: Int,
  sharing: Sharing,
  edit rng: Rng,
  rounds: Int = 100,
) {
  for group in @process.all_groups()[1..] {
    for n in 1..=labels { @process.observe(group, -n, edit rng) }
  }

  @process.fit(edit rng, sharing, rounds)
}

pub type Removal = emptied | withdrawn | withdrawn_then_emptied

// Takes every observation out of the process.
pub fn Trial.take_all_out(edit self, removal: Removal, edit rng: Rng) {
  for group in @process.all_groups() {
    if removal is not :emptied {
      for category in @process.categories(group) {
        for _ in 0..@process.counts(group, category).observations {
          @process.withdraw_category(group, category, edit rng)
        }
      }
    }

    if removal is not :withdrawn { @process.empty_group(group, edit rng) }
  }
}

// Whether each group below the root makes about as many requests as the source's does. With a few
// thousand observations, even a long fit in a new process can be out by a factor of 2.
pub fn Trial.has_found_growth(self, factor: Int = 3) -> Bool {
  @process.all_groups()[1..].all(group => {
    (found, real) = (@process.totals(group).requests, @source.totals(group).requests)
    found < factor * real and real < factor * found
  })
}

// The process's mean for what these draws would bring a group, over the source's own.
pub fn Trial.ratio(self, group: Group, draws: Int, edit rng: Rng, runs: Int = 1000) -> F64 {
  found = @process.forecast_plan([(group, draws)], group, edit rng, runs)
  found.mean() / @source.forecast_plan([(group, draws)], group, edit rng, runs).mean()
}

// How many outcomes were within their range from 0.05 to 0.95.
pub data Held { new_to_group: Int = 0, fresh: Int = 0 }

// Has the source really make the draws that were forecast.
pub fn Trial.judge(
  edit self,
  forecast: Forecast,
  group: Group,
  draws: Int,
  edit held: Held,
  edit rng: Rng,
) {
  (in_group, in_all) = (@source.category_count(group), @source.category_count(root))
  for _ in 0..draws { _ = @source.draw(group, edit rng) }
  held.new_to_group += Int(holds(forecast.new_to_group, @source.category_count(group) - in_group))
  held.fresh += Int(holds(forecast.fresh, @source.category_count(root) - in_all))
}

// A plan of this many draws in each group that was seeded.
pub fn Trial.plan(self, draws: Int) -> List<(Group, Int)> {
  seeded = @process.all_groups().filter(group => @process.totals(group).observations > 0)
  seeded.map(group => (group, draws))
}

// Whether the range holds what a copy of the source really gains from the plan, in its root.
pub fn Trial.holds_plan(self, estimate: Estimate, plan: [(Group, Int)], edit rng: Rng) -> Bool {
  var future = copy @source
  make_draws(edit future, plan, edit rng)
  holds(estimate, future.category_count(root) - @source.category_count(root))
}

// The same for the periods that a target takes. Never reaching it ranks just above the limit.
pub fn Trial.holds_wait(
  self,
  wait: Wait,
  plan: [(Group, Int)],
  target: Int,
  limit: Int,
  edit rng: Rng,
) -> Bool {
  var future = copy @source, periods = 0
  while periods <= limit and future.category_count(root) - @source.category_count(root) < target {
    make_draws(edit future, plan, edit rng)
    periods += 1
  }

  (wait.quantile(0.05) else limit + 1) <= periods <= (wait.quantile(0.95) else limit + 1)
}

fn make_draws(edit process: Process<Int>, plan: [(Group, Int)], edit rng: Rng) {
  for (group, draws) in plan {
    for _ in 0..draws { _ = process.draw(group, edit rng) }
  }
}

fn holds(estimate: Estimate, outcome: Int) -> Bool {
  estimate.quantile(0.05) <= outcome <= estimate.quantile(0.95)
}
