// Compares how often each outcome of a few draws happens with the model's exact chances.

import pitmanyor { Category, Group, Process, Settings }
import random { Rng }
import ../core/frequencies { expect_frequency }
import ./model { ModelGroup }

const trials = 20_000

// Three levels, with a negative concentration and a discount of 0 among their settings.
const family: List<ModelGroup> = [
  ModelGroup { parent: none, discount: 0.3, concentration: 1.0 },
  ModelGroup { parent: 0, discount: 0.6, concentration: -0.1 },
  ModelGroup { parent: 1, discount: 0.5, concentration: 0.5 },
  ModelGroup { parent: 1, discount: 0.0, concentration: 2.0 },
]

// The groups that draw, in order.
const schedule: List<Int> = [2, 2, 3, 2, 1]

// What can be seen of a run: which draws were alike, and how many requests each group made.
data Outcome { pattern: List<Int>, requests: List<Int> }

fn exact_chances() -> Map<Outcome, F64> {
  var chances = Map<Outcome, F64>()
  for world in model.worlds_after(family, schedule) {
    requests =
      List.filled_by(family.size, group => world.clusters.count(each => each.group == group))
    chances.get_or_insert(Outcome { pattern: world.drawn, requests }, 0.0) += world.chance
  }

  chances
}

fn empty_process() -> Process<Text> {
  var process = Process<Text>.new(Settings.new(family[0].discount, family[0].concentration))
  for group in family {
    parent = group.parent else continue
    settings = Settings.new(group.discount, group.concentration)
    _ = process.add_group(process.all_groups()[parent], settings)
  }

  process
}

fn outcome_of(process: Process<Text>, drawn: [Category]) -> Outcome {
  var numbers = Map<Category, Int>()
  for category in drawn { _ = numbers.get_or_insert(category, numbers.size) }
  Outcome {
    pattern: drawn.map(category => numbers[category]),
    requests: process.all_groups()[..family.size].map(group => process.totals(group).requests),
  }
}

// `run` is given an empty process and the schedule's groups, and returns a category for each.
fn expect_chances(
  chances: Map<Outcome, F64>,
  run: fn(edit Process<Text>, [Group], edit Rng) -> List<Category> fails pitmanyor.Refusal,
) {
  empty = empty_process()
  groups = schedule.map(index => empty.all_groups()[index])
  var rng = random.new(1), seen = Map<Outcome, Int>()
  for _ in 0..trials {
    var process = copy empty
    drawn = run(edit process, groups, edit rng)
    seen.increment(outcome_of(process, drawn))
  }

  expect seen.all((outcome, _) => chances.has(outcome))
  for outcome, chance in chances { expect_frequency(seen.get(outcome) else 0, trials, chance) }
}

test "draws have the exact chances" {
  expect_chances(exact_chances(), (edit process, groups, edit rng) => {
    groups.map(group => process.draw(group, edit rng))
  })
}

test "draws that were withdrawn leave no trace" {
  expect_chances(exact_chances(), (edit process, groups, edit rng) => {
    extras = groups.map(group => process.draw(group, edit rng))
    drawn = groups.map(group => process.draw(group, edit rng))
    for at, group in groups { process.withdraw_category(group, extras[at], edit rng) }
    drawn
  })
}

test "groups that were emptied leave no trace" {
  expect_chances(exact_chances(), (edit process, groups, edit rng) => {
    // The region is emptied while it has requests from its towns, and from one more child.
    region = groups[4]
    visitor = process.add_group(region, process.settings(region))
    for group in [visitor, region, visitor, region, visitor] { _ = process.draw(group, edit rng) }
    drawn = groups[..4].map(group => process.draw(group, edit rng))
    for group in [region, visitor] { process.empty_group(group, edit rng) }
    drawn + [process.draw(region, edit rng)]
  })
}

test "observing a category has the same effect as having drawn it" {
  expect_chances(exact_chances(), (edit process, groups, edit rng) => {
    var drawn = List<Category>()
    for group in groups {
      var preview = copy process
      category = preview.draw(group, edit rng)
      if process.has(category) {
        process.observe_category(group, category, edit rng)
        drawn.push(category)
      } else {
        drawn.push(process.observe_new(group, edit rng))
      }
    }

    drawn
  })
}

test "resampling gives the requests their exact chances, given what was observed" {
  pattern = each([0, 0, 0, 0, 0], [0, 0, 1, 0, 1])
  var chances = exact_chances().filter((outcome, _) => outcome.pattern == pattern), total = 0.0
  for _, chance in chances { total += chance }
  for _, edit chance in chances { chance /= total }

  expect_chances(chances, (edit process, groups, edit rng) => {
    var observed = List<Category>()
    for at, group in groups {
      observed.push(process.observe(group, "{pattern[at]}", edit rng))
    }

    for _ in 0..10 { process.resample(edit rng) }
    observed
  })
}
