// Forecasts for a plan of draws in several groups. With no spreads, the settings count as exact.

part of forecast

pub fn simulate_plan(
  groups: [Tally],
  spreads: Spreads,
  plan: [Line],
  group: Size,
  runs: Runs,
  edit rng: Rng,
) -> Estimate {
  proved require hierarchy.is_tree(groups) and group < groups.size

  branch = Branch.of(groups, plan, group)
  var outcomes = List<Int>()
  for _ in 0..runs {
    var future = Future.new(groups, spreads, branch, edit rng)
    outcomes.push(future.brings(groups, spreads, branch, 1, edit rng))
  }

  Estimate { sorted: outcomes.sorted() }
}
