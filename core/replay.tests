import random

// A root and two children, with these observations of each group and category.
fn seeded(observed: [(Size, Int)], edit rng: Rng) -> List<Tally> {
  var groups: List<Tally> = [Tally.new(none, Settings.new(0.9, 100.0))]
  for _ in 0..2 { hierarchy.add_group(edit groups, 0, Settings.new(0.0, 1e9)) }
  for (group, id) in observed {
    hierarchy.add_use(edit groups, group, Category { id }, :observation, 0, edit rng)
  }

  groups
}

test "a replay gives the observations' chance under the settings that it's asked about" {
  var rng = random.new(1)
  groups = seeded([(0, 7), (1, 7), (1, 7)], edit rng)
  scores = Replay.of(groups, edit rng).scores(List.filled(3, Settings.new(0.5, 1.0)))

  // The first request joins the root's one observation. The second use repeats it, or asks again.
  chance = 0.25 * (0.25 + 0.75 * 0.5)
  expect scores[1].exp().is_near(chance, 1e-12) and scores[0] == scores[1] and scores[2] == 0.0
}

test "a fresh category counts by the chance of any, and the same settings score the same" {
  var rng = random.new(1)
  usual = List.filled(3, Settings.new(0.5, 1.0))
  expect Replay.of(seeded([(1, 0), (2, 1)], edit rng), edit rng).scores(usual)[0] == F64(0.75).ln()

  replay = Replay.of(seeded(List.filled_by(90, n => (Size(1 + n % 2), n % 7)), edit rng), edit rng)
  expect replay.scores(usual) == replay.scores(usual)
}
