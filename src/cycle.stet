// The whole of the rule that no result rests on a cycle of order 0 that's running on next to
// nothing.
//
// Such a cycle keeps its full pace however little it holds. So what passes through it then hangs on
// just when a species counts as gone, which a recipe can't settle.
//
// There are two thresholds, and four words:
// - A reactant of order 0 is *scarce* at or below `last_trace`, 1e-30 mol/L, and the reactions that
//   use it are then *rationed* to what arrives. That's only the rate law of kinetics.stet, and is
//   no fault.
// - Any species is *starved* if there's less of it than `next_to_nothing`, 1e-20 mol/L, and less
//   than that a second is fed, or made from species that aren't starved. So a scarce reactant with
//   a real supply isn't starved, and traces that only turn into each other are.
// - A reaction is *idling* while it runs, at order 0, on a starved species of a cycle. This is what
//   README.md calls running on next to nothing.
//
// The solver has `Cycles` record each step that it keeps. It gives up if `has_idled_too_much` at
// the end of the batch, and if it stalls, `is_idling` says whether a cycle is to blame.

import graph
import ./dosing { FeedRates }
import ./kinetics { Change, Kinetics, last_trace }
import ./state { State, Step }

// This is in mol/L for what a cycle holds, and in mol/(L s) for what it's supplied.
const next_to_nothing = 1e-20

// Any cycle idles for a moment as it fills or empties. That's harmless if it's too small a share of
// a reaction's extent for a report's six digits, or next to none in mol/L.
const harmless_share = 1e-6
const harmless_extent = 1e-12

// A batch's cycles of order 0, and what they've done so far.
pub type Cycles {
  members: Set<Size>,             // the species that are on a cycle
  idled: Map<Size, F64> = Map(),  // how much of each reaction's extent passed while it idled
}

// A cycle is a ring of reactions in which each uses, at order 0, what the one before it made.
pub fn Cycles.new(kinetics: Kinetics) -> Cycles {
  var links = List<(Size, Size)>()
  for need in kinetics.needs {
    for change in kinetics.changes[need.reaction] {
      if change.moles > 0.0 { links.push((need.species, change.species)) }
    }
  }

  var members = Set<Size>()
  reactants = kinetics.needs.map(need => need.species)
  for group in graph.strongly_connected_components(reactants, links) {
    if group.size > 1 { members.extend(group) }
  }

  Cycles { members }
}

// Returns the concentration down to which the solver has to follow a species. One on a cycle
// matters until it's next to nothing, whatever the absolute tolerance is.
pub fn Cycles.least_that_matters(self, species: Size, absolute_tolerance: F64) -> F64 {
  if @members.has(species) { min(absolute_tolerance, next_to_nothing) } else { absolute_tolerance }
}

// Counts what a step passed through the reactions that were idling at both its ends.
pub fn Cycles.record(edit self, kinetics: Kinetics, step: Step, start: State, end: State) {
  if @members.is_empty() { return }
  @dilute(step.end_liters())

  feed = step.inflow.feed_rates(step.seconds)
  at_start = @idling_reactions(kinetics, start, step.ramp.start_kelvin, feed)
  at_end = @idling_reactions(kinetics, end, step.end_kelvin(), feed)
  for reaction in at_start.intersection(at_end) {
    passed = end.extents[reaction] - start.extents[reaction] / step.end_liters()
    @idled.get_or_insert(reaction, 0.0) += passed
  }
}

// What has idled is in mol/L, like the extents, so it's diluted whenever they are.
pub fn Cycles.dilute(edit self, liters: F64) {
  for _, edit part in @idled { part /= liters }
}

// This is only for the end of a batch, since idling is all that a cycle has done when it starts to
// fill.
pub fn Cycles.has_idled_too_much(self, end: State) -> Bool {
  @idled.any(
    (reaction, part) => part > max(harmless_share * end.extents[reaction], harmless_extent)
  )
}

pub fn Cycles.is_idling(
  self,
  kinetics: Kinetics,
  state: State,
  kelvin: F64,
  feed: FeedRates,
) -> Bool {
  not @idling_reactions(kinetics, state, kelvin, feed).is_empty()
}

fn Cycles.idling_reactions(
  self,
  kinetics: Kinetics,
  state: State,
  kelvin: F64,
  feed: FeedRates,
) -> Set<Size> {
  concentrations = state.concentrations
  var idling = Set<Size>()
  if @members.all(species => concentrations[species] >= next_to_nothing) { return idling }

  scarce = kinetics.scarce_in(concentrations, last_trace)
  rates = kinetics.rationed(scarce).net_rates(concentrations, kelvin)
  is_starved = find_starved(kinetics, concentrations, rates, feed)
  for need in kinetics.needs {
    is_running = rates[need.reaction] >= next_to_nothing
    if is_running and is_starved[need.species] and @members.has(need.species) {
      idling.add(need.reaction)
    }
  }

  idling
}

// Returns whether each species is starved. All that are low and unfed start out so, and then each
// reaction with no starved reactant relieves what it makes.
fn find_starved(
  kinetics: Kinetics,
  concentrations: [F64],
  rates: [F64],
  feed: FeedRates,
) -> List<Bool> {
  var is_starved = List.filled_by(
    concentrations.size,
    species => max(concentrations[species], feed.for_species(species)) < next_to_nothing,
  )

  var users = List.filled(concentrations.size, List<Size>())
  var starved_reactants = List.filled(rates.size, 0)
  var suppliers = List<Size>()
  for reaction, rate in rates {
    for change in kinetics.changes[reaction] {
      if is_starved[change.species] and change.moles * rate < 0.0 {
        users[change.species].push(reaction)
        starved_reactants[reaction] += 1
      }
    }

    if starved_reactants[reaction] == 0 { suppliers.push(reaction) }
  }

  while suppliers.pop() is some(supplier) {
    for Change { species, moles } in kinetics.changes[supplier] {
      if not (is_starved[species] and moles * rates[supplier] >= next_to_nothing) { continue }
      is_starved[species] = false
      for user in users[species] {
        starved_reactants[user] -= 1
        if starved_reactants[user] == 0 { suppliers.push(user) }
      }
    }
  }

  is_starved
}
