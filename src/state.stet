// What a vessel holds, and what's done to it during one step of the solver.

import ./cycle
import ./dosing { Intake }
import ./kinetics { Kinetics }
import ./temperature { Ramp }

// All are in mol/L. An extent is how much has passed through a reaction, and is diluted like the
// rest. `idled` has the part of each extent that went round a cycle on next to nothing.
pub data State { concentrations: List<F64>, extents: List<F64>, idled: Map<Size, F64> = Map() }

// Mixes an intake into each liter, with no time for anything to react.
pub fn State.mixed_with(self, added: Intake) -> State {
  var mixed = copy self
  for species, moles in added.moles { mixed.concentrations[species] += moles }
  mixed.dilute(1.0 + added.liters)
  mixed
}

// Spreads what was in each liter over this many.
pub fn State.dilute(edit self, liters: F64) {
  if liters == 1.0 { return }
  for edit amount in @concentrations { amount /= liters }
  for edit extent in @extents { extent /= liters }
  for _, edit part in @idled { part /= liters }
}

// `inflow` runs in steadily from the step's start to its end.
pub data Step { seconds: F64, ramp: Ramp, inflow: Intake = Intake {} }

pub fn Step.end_kelvin(self) -> F64 { @ramp.kelvin_after(@seconds) }

// Returns what each liter has grown to by the step's end.
pub fn Step.end_liters(self) -> F64 { 1.0 + @inflow.liters }

// Counts what a step from `start` passed through the reactions that were idling at both its ends.
pub fn State.tally_idling(edit self, kinetics: Kinetics, start: State, step: Step) {
  feed = step.inflow.feed_rates(step.seconds)
  at_start = cycle.idle_reactions(kinetics, start.concentrations, step.ramp.start_kelvin, feed)
  at_end = cycle.idle_reactions(kinetics, @concentrations, step.end_kelvin(), feed)
  for reaction in at_start.intersection(at_end) {
    passed = @extents[reaction] - start.extents[reaction] / step.end_liters()
    @idled.get_or_insert(reaction, 0.0) += passed
  }
}

pub fn State.has_idled_too_much(self) -> Bool {
  @idled.any((reaction, part) => cycle.has_idled_too_much(part, @extents[reaction]))
}
