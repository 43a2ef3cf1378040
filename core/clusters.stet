// How one category's uses in one group are split into clusters. A cluster starts with a request to
// the group's parent, and grows by the draws that repeat it. The literature calls it a table.
//
// Clusters of the same size behave alike, so only the number of each size is kept. That takes
// memory in proportion to the square root of the uses, at worst.

import random { Rng }
import ./settings { Settings }
import ./splits

pub type Positive = Int where it >= 1

// There are `number` clusters that each have `size` uses.
pub data Bin { size: Positive, number: Positive }

// The bins are in order of size, and no two have the same.
pub type Clusters { pub readonly bins: List<Bin>, pub readonly uses: Int, pub readonly number: Int }
  claim @uses == @bins.sum(bin => bin.size * bin.number)
  claim @number == @bins.sum(bin => bin.number)
  claim 0 <= @number <= @uses and (@number == 0) == (@uses == 0)

pub fn Clusters.new() -> Clusters {
  claim result.uses == 0

  Clusters { bins: [], uses: 0, number: 0 }
}

// Adds a use in a cluster of its own.
pub fn Clusters.open(edit self) {
  proved require @uses < Int.max_value()
  claim @uses == old @uses + 1 and @number == old @number + 1

  add_cluster(edit @bins, 1)
  @uses += 1
  @number += 1
}

// Adds a use to a cluster, which is chosen by its size less the discount.
pub fn Clusters.join(edit self, settings: Settings, edit rng: Rng) {
  require @uses > 0
  proved require @uses < Int.max_value()
  claim @uses == old @uses + 1 and @number == old @number

  offset = rng.float() * settings.weight(@uses, @number)
  at = bin_at(@bins, offset, bin => settings.weight(bin.size * bin.number, bin.number))
  size = remove_cluster(edit @bins, at)
  add_cluster(edit @bins, size + 1)
  @uses += 1
}

// Removes a use, each as likely as any other. Returns true if that closed its cluster.
pub fn Clusters.leave(edit self, edit rng: Rng) -> Bool {
  require @uses > 0
  claim @uses == old @uses - 1 and @number == old @number - Int(result)

  at = bin_at(@bins, F64(rng.below(@uses)), bin => F64(bin.size * bin.number))
  size = remove_cluster(edit @bins, at)
  if size > 1 { add_cluster(edit @bins, size - 1) } else { @number -= 1 }
  @uses -= 1
  size == 1
}

// Proposes to split a piece off a cluster, and accepts by the Metropolis-Hastings rule. `pull` is
// how strongly a new cluster attracts a use, on the scale of `Settings.weight`.
pub fn Clusters.try_split(edit self, discount: F64, pull: F64, edit rng: Rng) -> Bool {
  require @uses > 0
  claim @uses == old @uses and @number == old @number + Int(result)

  at = bin_at(@bins, F64(rng.below(@uses)), bin => F64(bin.size * bin.number))
  whole = @bins[at].size
  if whole == 1 { return false }
  piece = splits.propose_piece(whole, discount, edit rng)
  if not rng.chance(pull * splits.odds(whole, piece, @uses, @number, discount)) { return false }
  _ = remove_cluster(edit @bins, at)
  add_cluster(edit @bins, whole - piece)
  add_cluster(edit @bins, piece)
  @number += 1
  true
}

// The reverse of `try_split`. With a pull of 0, it always merges.
pub fn Clusters.try_merge(edit self, discount: F64, pull: F64, edit rng: Rng) -> Bool {
  require @number >= 2
  claim @uses == old @uses and @number == old @number - Int(result)

  first = bin_at(@bins, F64(rng.below(@number)), bin => F64(bin.number))
  piece = remove_cluster(edit @bins, first)
  second = bin_at(@bins, rng.float() * F64(@uses - piece), bin => F64(bin.size * bin.number))
  rest = remove_cluster(edit @bins, second)
  if pull > 0.0
      and rng.float() * pull * splits.odds(rest + piece, piece, @uses, @number - 1, discount)
        >= 1.0 {
    add_cluster(edit @bins, rest)
    add_cluster(edit @bins, piece)
    return false
  }

  add_cluster(edit @bins, rest + piece)
  @number -= 1
  true
}

// Lays the bins' weights end to end, and returns the position of the bin that covers this offset.
// It starts from the largest clusters, which usually have most of the weight.
fn bin_at(bins: [Bin], offset: F64, weight: pure fn(Bin) -> F64) -> Size {
  claim result < max(bins.size, 1)

  var remaining = offset
  for at in reverse 1..bins.size {
    remaining -= weight(bins[at])
    if remaining < 0.0 { return at }
  }

  0
}

fn add_cluster(edit bins: List<Bin>, size: Positive) {
  proved require bins.sum(bin => bin.number) < Int.max_value()
  claim bins.sum(bin => bin.size * bin.number)
    == (old bins).sum(bin => bin.size * bin.number) + size
  claim bins.sum(bin => bin.number) == (old bins).sum(bin => bin.number) + 1

  at = bins.partition_point(bin => bin.size < size)
  if at < bins.size and bins[at].size == size {
    bins[at].number += 1
  } else {
    bins.insert(at, Bin { size, number: 1 })
  }
}

// Removes one cluster from the bin at this position, and returns its size.
fn remove_cluster(edit bins: List<Bin>, at: Size) -> Positive {
  proved require at < bins.size
  claim bins.sum(bin => bin.size * bin.number)
    == (old bins).sum(bin => bin.size * bin.number) - result
  claim bins.sum(bin => bin.number) == (old bins).sum(bin => bin.number) - 1

  size = bins[at].size
  if bins[at].number > 1 { bins[at].number -= 1 } else { _ = bins.remove(at) }
  size
}
