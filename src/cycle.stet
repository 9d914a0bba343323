// Says when a cycle of reactions of order 0 is idling, which is running on next to nothing.
//
// Such a cycle keeps its full pace however little it holds. So what passes through it then hangs on
// just when a species counts as gone, which a recipe can't settle.

import ./dosing { FeedRates }
import ./kinetics { Change, Kinetics, last_trace }

// This is in mol/L for what a cycle holds, and in mol/(L s) for what it's supplied.
pub const next_to_nothing = 1e-20

// Any cycle idles for a moment as it fills or empties. That's harmless if it's too small a share of
// a reaction's extent for a report's six digits, or next to none in mol/L.
const harmless_share = 1e-6
const harmless_extent = 1e-12

// `idled` is the part of `extent` that passed while the reaction was idling.
pub fn has_idled_too_much(idled: F64, extent: F64) -> Bool {
  idled > max(harmless_share * extent, harmless_extent)
}

// Returns the reactions that are running on a cycle's starved species.
pub fn idle_reactions(
  kinetics: Kinetics,
  concentrations: [F64],
  kelvin: F64,
  feed: FeedRates,
) -> Set<Size> {
  var idle = Set<Size>()
  if kinetics.cyclic.all(species => concentrations[species] >= next_to_nothing) { return idle }

  scarce = kinetics.scarce_in(concentrations, last_trace)
  rates = kinetics.rationed(scarce).net_rates(concentrations, kelvin)
  is_starved = find_starved(kinetics, concentrations, rates, feed)
  for need in kinetics.needs {
    is_running = rates[need.reaction] >= next_to_nothing
    if is_running and is_starved[need.species] and kinetics.cyclic.has(need.species) {
      idle.add(need.reaction)
    }
  }

  idle
}

// A species is starved if there's next to nothing of it, and next to none is fed or made from
// species that aren't starved. So traces that only turn into each other are all starved.
fn find_starved(
  kinetics: Kinetics,
  concentrations: [F64],
  rates: [F64],
  feed: FeedRates,
) -> List<Bool> {
  var is_starved = List.filled_by(
    concentrations.size,
    species => max(concentrations[species], feed.for_species(species)) < next_to_nothing,
  )

  // `lacking` counts each reaction's starved reactants.
  var users = List.filled(concentrations.size, List<Size>()), lacking = List.filled(rates.size, 0)
  var suppliers = List<Size>()
  for reaction, rate in rates {
    for change in kinetics.changes[reaction] {
      if is_starved[change.species] and change.moles * rate < 0.0 {
        users[change.species].push(reaction)
        lacking[reaction] += 1
      }
    }

    if lacking[reaction] == 0 { suppliers.push(reaction) }
  }

  while suppliers.pop() is some(supplier) {
    for Change { species, moles } in kinetics.changes[supplier] {
      if not (is_starved[species] and moles * rates[supplier] >= next_to_nothing) { continue }
      is_starved[species] = false
      for user in users[species] {
        lacking[user] -= 1
        if lacking[user] == 0 { suppliers.push(user) }
      }
    }
  }

  is_starved
}
