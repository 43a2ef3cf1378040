import random
import ./settings { Settings }
import ./tally { Category }

test "groups with nothing in them don't make a fit take more samples" {
  settings = Settings.new(0.5, 1.0)
  var rng = random.new(1), groups: List<Tally> = [Tally.new(none, settings)]
  expect samples_needed(groups, pools_of(groups, :separate)) == 1

  for id in 0..1000 {
    hierarchy.add_use(edit groups, 0, Category { id }, :observation, 0, edit rng)
  }

  expect samples_needed(groups, pools_of(groups, :separate)) == 10

  for _ in 0..1000 { hierarchy.add_group(edit groups, 0, settings) }
  expect samples_needed(groups, pools_of(groups, each(Sharing.all))) == 5
}
