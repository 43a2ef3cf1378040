// A rule about many calls. This file is only here for its proof, and can't be imported. It also has
// the claims of the methods that it calls proved for labels of Text.

import random { Rng }
import ./pitmanyor { Category, Group, Process, Settings }

pub type Change =
  | add_group(Group, Settings)
  | set_settings(Group, Settings)
  | draw(Group)
  | observe(Group, Text)
  | withdraw(Group, Text)
  | empty_group(Group)
  | set_label(Category, Text)
  | resample
  | fit

// Whatever happens after a category has been in use, no fresh one gets its identifier.
pub fn fresh_after_changes(
  edit process: Process<Text>,
  earlier: Category,
  changes: [Change],
  group: Group,
  edit rng: Rng,
) -> Category {
  require process.has(earlier)
  claim result != earlier

  for change in changes {
    // The category may disappear, but its identifier stays issued.
    invariant process.has_issued(earlier)

    match change {
      :add_group(parent, settings) => _ = process.add_group(parent, settings)
      :set_settings(place, settings) => process.set_settings(place, settings)
      :draw(place) => _ = process.draw(place, edit rng)
      :observe(place, label) => process.observe(place, label, edit rng)
      :withdraw(place, label) => process.withdraw(place, label, edit rng) catch _ { continue }
      :empty_group(place) => process.empty_group(place, edit rng)
      :set_label(category, label) => process.set_label(category, label) catch _ { continue }
      :resample => process.resample(edit rng)
      :fit => process.fit(edit rng)
    }
  }

  process.observe_new(group, edit rng)
}
