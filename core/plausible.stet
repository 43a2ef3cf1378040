// What else a fit found plausible, besides the settings that it chose.

import ./settings { Settings }
import ./tally { Tally }

// A fit keeps this many scenarios. Each is one way that the whole process could plausibly be, so a
// group's state in one only goes with the other groups' states in the same one.
pub const scenarios = 200

pub type Scenario = Int where 0 <= it < scenarios

// All that a group's growth depends on. Other settings explain the same observations by other
// numbers of requests, so the totals have to be kept with them.
pub data State { settings: Settings, uses: Size, clusters: Size } where clusters <= uses

pub fn State.of(group: Tally) -> State {
  State { settings: group.settings, uses: group.uses, clusters: group.clusters }
}

// A group's state as a fit left it, and in each scenario.
pub data Spread { fitted: State, states: List<State> } where states.size == scenarios

// The spread of each group whose settings were fitted. Any other group's settings count as exact.
pub type Spreads = Map<Size, Spread>

// A group's state in a scenario, grown or shrunk as its own totals have been since the fit.
pub fn state_of(groups: [Tally], spreads: Spreads, group: Size, scenario: Scenario) -> State {
  proved require group < groups.size

  now = groups[group]
  Spread { fitted, states } = spreads.get(group) else return State.of(now)
  sampled = states[scenario]

  // Each category takes at least one cluster, and each cluster at least one use.
  least = now.category_count()
  uses = scaled(now.uses, sampled.uses, fitted.uses).to_int_clamped(least, 1 << 56)
  clusters = scaled(now.clusters, sampled.clusters, fitted.clusters).to_int_clamped(least, uses)
  State { settings: sampled.settings, uses, clusters }
}

// A group that was empty at the fit was empty in every scenario.
fn scaled(now: Int, sampled: Int, fitted: Int) -> F64 {
  if fitted == 0 { F64(now) } else { (F64(now) * F64(sampled) / F64(fitted)).round() }
}

// Whether these groups' requests were still on their way up or down as the scenarios were drawn.
pub fn has_drifted(spreads: Spreads, groups: [Size]) -> Bool {
  var requests = List.filled(scenarios, 0.0)
  for group in groups {
    spread = spreads.get(group) else continue
    for at, edit total in requests { total += F64(spread.states[at].clusters) }
  }

  (early, early_variance) = mean_and_variance(requests[..scenarios / 2])
  (late, late_variance) = mean_and_variance(requests[scenarios / 2..])
  (late - early).abs() > tolerated_drift * ((early_variance + late_variance) / 2.0).sqrt()
}

// How many standard deviations apart the two halves' means may be. A steady drift gives 3.5.
const tolerated_drift = 1.5

fn mean_and_variance(values: [F64]) -> (F64, F64) {
  var total = 0.0, squares = 0.0
  for value in values { total += value }
  mean = total / F64(values.size)
  for value in values { squares += (value - mean) * (value - mean) }
  (mean, squares / F64(values.size))
}
