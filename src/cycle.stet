// Says when a cycle of reactions of order 0 is idling, which is running on next to nothing.
//
// Such a cycle keeps its full pace however little it holds. So what passes through it then hangs on
// just when a species counts as gone, which a recipe can't settle.

import ./dosing { Portion }
import ./kinetics { Kinetics, last_trace }

// This is in mol/L for what a cycle holds, and in mol/(L s) for what it's supplied.
pub const next_to_nothing = 1e-20

// Any cycle idles for a moment as it fills or empties. That's harmless if it's too small a share of
// a reaction's extent for a report's six digits, or next to none in mol/L.
const harmless_share = 1e-6
const harmless_extent = 1e-12

// `idled` is the part of `extent` that passed while the reaction was idling.
pub fn has_idled_too_much(idled: F64, extent: F64) -> Bool {
  idled > max(harmless_share * extent, harmless_extent)
}

// Returns the reactions that are running on a cycle's species which have next to nothing but each
// other to draw on. `feed` is what flows into each liter in a second.
pub fn idle_reactions(
  kinetics: Kinetics,
  concentrations: [F64],
  kelvin: F64,
  feed: Portion,
) -> Set<Size> {
  // This lists the reactions that need each starved species, and counts those that each one lacks.
  var starved = Map<Size, List<Size>>(), lacking = List.filled(kinetics.changes.size, 0)
  for need in kinetics.needs {
    most = max(concentrations[need.species], feed.moles.get(need.species) else 0.0)
    if kinetics.cyclic.has(need.species) and most < next_to_nothing {
      starved.get_or_insert(need.species, []).push(need.reaction)
      lacking[need.reaction] += 1
    }
  }

  if starved.is_empty() { return Set() }
  scarce = kinetics.scarce_in(concentrations, last_trace)
  rates = kinetics.rationed(scarce).net_rates(concentrations, kelvin)
  reactions: List<Size> = List.filled_by(rates.size, reaction => reaction)

  // A species that any other reaction supplies isn't starved, and may supply more in its turn.
  var suppliers = reactions.filter(reaction => lacking[reaction] == 0)
  while suppliers.pop() is some(supplier) {
    for change in kinetics.changes[supplier] {
      if change.moles * rates[supplier] < next_to_nothing { continue }
      users = starved.swap_remove(change.species) else continue
      for user in users {
        lacking[user] -= 1
        if lacking[user] == 0 { suppliers.push(user) }
      }
    }
  }

  Set.of(reactions.filter(reaction => lacking[reaction] > 0 and rates[reaction] >= next_to_nothing))
}
