// What a vessel holds, and what's done to it during one step of the solver.

import ./dosing { Intake }
import ./temperature { Ramp }

// All are in mol/L. An extent is how much has passed through a reaction, and is diluted like the
// rest.
pub data State { concentrations: List<F64>, extents: List<F64> }

// Mixes an intake into each liter, with no time for anything to react.
pub fn State.mixed_with(self, added: Intake) -> State {
  var mixed = copy self
  for species, moles in added.moles { mixed.concentrations[species] += moles }
  mixed.dilute(1.0 + added.liters)
  mixed
}

// Spreads what was in each liter over this many.
pub fn State.dilute(edit self, liters: F64) {
  if liters == 1.0 { return }
  for edit amount in @concentrations { amount /= liters }
  for edit extent in @extents { extent /= liters }
}

// `inflow` runs in steadily from the step's start to its end.
pub data Step { seconds: F64, ramp: Ramp, inflow: Intake = Intake {} }

pub fn Step.end_kelvin(self) -> F64 { @ramp.kelvin_after(@seconds) }

// Returns what each liter has grown to by the step's end.
pub fn Step.end_liters(self) -> F64 { 1.0 + @inflow.liters }
