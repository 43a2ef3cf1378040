// One way that a plan could go, if it were repeated period after period. It can be asked what any
// number of periods would bring, and its answers are those of a single run.

import random { Rng }
import ./hierarchy
import ./plans { Branch }
import ./plausible { Scenario, Spreads, State }
import ./tally { Category, Tally }
import ./urn { Trail, Urn }

// `requests` has a trail for each of the branch's members. `lenders` starts with the counted
// group's parent, and only goes as far up as a request has.
pub type Future {
  groups: [Tally],
  spreads: read Spreads,
  pub readonly branch: read Branch,
  scenario: Scenario,
  requests: List<Trail>,
  lenders: List<Lender> = [],
}
  claim hierarchy.is_tree(@groups) and @branch.is_among(@groups.size)
  claim @requests.size == @branch.members.size

// An ancestor of the counted group. Its old clusters and its new ones compete for requests as the
// two colors of an urn do. Those that go to the new ones are like the draws of an empty group with
// a higher concentration. Only an old cluster can lend a category that the counted group hasn't
// met.
type Lender {
  state: State,
  // Of the requests that it gets, those that don't join a cluster that was there at the start.
  to_new: Trail,
  // Of those, the ones that open a cluster, and so are passed on.
  opened: Trail,
  // Of the others, the ones that choose an old cluster, and don't just follow an earlier request.
  choices: Trail,
  // The categories that were new to the counted group, each with the first choice that found it.
  lent: Map<Category, Size> = Map(),
  chosen: Size = 0,
}

// The categories that a group has gained, from its ancestors and from nobody.
pub data Gains { borrowed: Size, fresh: Size }

pub fn Gains.total(self) -> Int { @borrowed + @fresh }

// Takes one of the fit's scenarios. With no spreads, they're all the process as it stands.
pub fn Future.new(groups: [Tally], spreads: Spreads, branch: Branch, edit rng: Rng) -> Future {
  proved require hierarchy.is_tree(groups) and branch.is_among(groups.size)
  claim result.branch.draws == branch.draws

  scenario: Scenario = rng.below(plausible.scenarios)
  requests = branch.members.map(member => {
    state = plausible.state_of(groups, spreads, member.group, scenario)
    Trail.new(opening_urn(state))
  })

  Future { groups, spreads, branch, scenario, requests }
}

// What the counted group would have gained after this many periods.
pub fn Future.brings(edit self, periods: Size, edit rng: Rng) -> Gains {
  proved require @branch.draws * periods <= 1 << 56
  claim result.total() <= @branch.draws * periods

  counted = @branch.members[0].group
  var requests = @count_requests(periods, edit rng), borrowed = Set<Category>()
  var at = counted, level = 0
  while requests > 0 {
    // A request either borrows at most one category, or is passed on.
    invariant borrowed.size + requests <= @branch.draws * periods
    decreases at

    at = @groups[at].parent else break
    if level == @lenders.size {
      @lenders.push(Lender.new(plausible.state_of(@groups, @spreads, at, @scenario)))
    }

    requests =
      @lenders[level].answer(@groups[at], @groups[counted], requests, edit borrowed, edit rng)
    level += 1
  }

  // Whatever the root passed on was answered by a fresh category.
  Gains { borrowed: borrowed.size, fresh: requests }
}

// The fewest periods that bring the target, if they're within the limit. This doubles its guess and
// then halves the gap. A guess may pass the limit, so that a run that reaches its target takes the
// same steps under any limit.
pub fn Future.periods_until(edit self, target: Int, limit: Int, edit rng: Rng) -> Size? {
  proved require @branch.draws >= 1 and limit >= 1 and @branch.draws * limit <= 1 << 56
  claim if result is some(periods) { periods <= limit and target <= @branch.draws * periods }

  most = (1 << 56) / @branch.draws
  var too_few = 0, enough = 1
  while @brings(enough, edit rng).total() < target {
    decreases most - enough

    if enough >= limit { return none }
    (too_few, enough) = (enough, min(2 * enough, most))
  }

  while enough - too_few > 1 {
    invariant 0 <= too_few < enough <= most
    decreases enough - too_few

    guess = too_few + (enough - too_few) / 2
    if @brings(guess, edit rng).total() < target { too_few = guess } else { enough = guess }
  }

  if enough <= limit { enough } else { none }
}

// How many requests the counted group would have passed up after this many periods.
fn Future.count_requests(edit self, periods: Size, edit rng: Rng) -> Size {
  proved require @branch.draws * periods <= 1 << 56
  claim result <= @branch.draws * periods

  var uses = @branch.members.map(member => member.draws * periods)
  for at in reverse 1..uses.size {
    invariant uses.all(count => count >= 0) and uses[..at].sum() <= @branch.draws * periods

    uses[@branch.members[at].parent] += @requests[at].successes(uses[at], edit rng)
  }

  @requests[0].successes(uses[0], edit rng)
}

// Its successes are the draws that open a cluster.
fn opening_urn(state: State) -> Urn {
  (discount, concentration) = (state.settings.discount, state.settings.concentration)
  pull = concentration + discount * F64(state.clusters)
  Urn { weight: pull, whole: concentration + F64(state.uses), gain: discount }
}

fn Lender.new(state: State) -> Lender {
  opening = opening_urn(state)
  old_weight = state.settings.weight(state.uses, state.clusters)
  Lender {
    state,
    to_new: Trail.new(Urn { ..opening, gain: 1.0 }),
    opened: Trail.new(Urn { ..opening, whole: opening.weight }),
    choices: Trail.new(Urn { weight: old_weight, whole: old_weight, gain: 0.0 }),
  }
}

// Adds what the run's first requests would borrow here, and returns how many are passed on.
fn Lender.answer(
  edit self,
  own: Tally,
  borrower: Tally,
  requests: Size,
  edit borrowed: Set<Category>,
  edit rng: Rng,
) -> Size {
  claim borrowed.size + result <= old borrowed.size + requests

  if own.uses == 0 { return @opened.successes(requests, edit rng) }
  to_new = @to_new.successes(requests, edit rng)
  choices = @choices.successes(requests - to_new, edit rng)
  joined_share = @state.settings.joined_share(@state.uses, @state.clusters)
  while @chosen < choices {
    category = own.choose_by(joined_share, edit rng)
    if not borrower.has(category) { _ = @lent.get_or_insert(category, @chosen) }
    @chosen += 1
  }

  // They're in the order that they were found, and each took a choice of its own.
  for at in 0..min(@lent.size, choices) {
    invariant borrowed.size <= old borrowed.size + at

    if @lent.value_at(at) >= choices { break }
    borrowed.add(@lent.key_at(at))
  }

  @opened.successes(to_new, edit rng)
}
