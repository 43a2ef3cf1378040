import random
import ./frequencies { expect_frequency }

const trials = 20_000

fn of_sizes(sizes: [Positive]) -> Clusters {
  var bins = List<Bin>()
  for size in sizes { add_cluster(edit bins, size) }
  Clusters { bins, uses: sizes.sum(size => size), number: sizes.size }
}

fn Clusters.sizes(self) -> List<Int> {
  @bins.flat_map(bin => List<Int>.filled(bin.number, bin.size))
}

test "clusters of one size share a bin" {
  var clusters = of_sizes([3, 1, 3])
  clusters.open()
  expect clusters.bins == [Bin { size: 1, number: 2 }, Bin { size: 3, number: 2 }]
}

test "a cluster is joined in proportion to its size less the discount" {
  var rng = random.new(1), outcomes = Map<List<Int>, Int>()
  for _ in 0..trials {
    var clusters = of_sizes([1, 1, 2, 5])
    clusters.join(Settings.new(0.75, 1.0), edit rng)
    outcomes.increment(clusters.sizes())
  }

  expect outcomes.size == 3
  expect_frequency(outcomes[[1, 2, 2, 5]], trials, 0.5 / 6.0)
  expect_frequency(outcomes[[1, 1, 3, 5]], trials, 1.25 / 6.0)
  expect_frequency(outcomes[[1, 1, 2, 6]], trials, 4.25 / 6.0)
}

test "a cluster is left in proportion to its size" {
  var rng = random.new(2), outcomes = Map<List<Int>, Int>()
  for _ in 0..trials {
    var clusters = of_sizes([1, 1, 2, 5])
    has_closed = clusters.leave(edit rng)
    expect has_closed == (clusters.sizes().size == 3)
    outcomes.increment(clusters.sizes())
  }

  expect outcomes.size == 3
  expect_frequency(outcomes[[1, 2, 5]], trials, 2.0 / 9.0)
  expect_frequency(outcomes[[1, 1, 1, 5]], trials, 2.0 / 9.0)
  expect_frequency(outcomes[[1, 1, 2, 4]], trials, 5.0 / 9.0)
}

test "splits and merges give each number of clusters its exact chance" {
  discount = each(0.0, 0.4, 0.9)
  (uses, pull, runs) = (60, 3.0, 2000)

  // The weight of all the ways to have each number of clusters, as the uses are added in turn.
  var weights: List<F64> = [1.0], total = 0.0
  for before in 0..uses {
    weights = List.filled_by(before + 2, number => {
      opened = (weights.get(number - 1) else 0.0) * pull
      opened + (weights.get(number) else 0.0) * (F64(before) - discount * F64(number))
    })
  }

  for weight in weights { total += weight }

  var rng = random.new(3), clusters = of_sizes([uses]), seen = List<Int>()
  for _ in 0..runs {
    for _ in 0..300 {
      _ = if rng.chance(0.5) {
        clusters.try_split(discount, pull, edit rng)
      } else {
        clusters.number >= 2 and clusters.try_merge(discount, pull, edit rng)
      }
    }

    seen.push(clusters.number)
  }

  var so_far = 0.0
  for most, weight in weights {
    so_far += weight
    expect_frequency(seen.count(number => number <= most), runs, so_far / total)
  }
}
