// One step of RODAS4, an L-stable Rosenbrock method of order 4 with an error estimate of order 3.
// See Hairer and Wanner, "Solving Ordinary Differential Equations II", sections IV.7 and VI.4.

import ./kinetics { Derivatives, Kinetics }
import ./linear { Entry }
import ./state { State, Step }

// In the book's letters, these are alpha(i), gamma(i), a(i, j) and c(i, j).
data Stage { time: F64, drift: F64, advance: List<F64>, carry: List<F64> }

const gamma = 0.25

const stages: List<Stage> = [
  Stage { time: 0.0, drift: 0.25, advance: [], carry: [] },
  Stage { time: 0.386, drift: -0.1043, advance: [1.544], carry: [-5.6688] },
  Stage {
    time: 0.21,
    drift: 0.1035,
    advance: [0.9466785280815826, 0.2557011698983284],
    carry: [-2.430093356833875, -0.2063599157091915],
  },
  Stage {
    time: 0.63,
    drift: -0.0362,
    advance: [3.314825187068521, 2.896124015972201, 0.9986419139977817],
    carry: [-0.1073529058151375, -9.594562251023355, -20.47028614809616],
  },
  Stage {
    time: 1.0,
    drift: 0.0,
    advance: [1.221224509226641, 6.019134481288629, 12.53708332932087, -0.687886036105895],
    carry: [7.496443313967647, -10.24680431464352, -33.99990352819905, 11.7089089320616],
  },
  Stage {
    time: 1.0,
    drift: 0.0,
    advance: [1.221224509226641, 6.019134481288629, 12.53708332932087, -0.687886036105895, 1.0],
    carry: [
      8.083246795921522, -7.981132988064893, -31.52159432874371, 16.31930543123136,
      -6.058818238834054,
    ],
  },
]

// The weights on the increments that give a Curve.
const bend_weights = [
  10.12623508344586, -7.487995877610167, -34.80091861555747, -7.992771707568823, 1.025137723295662,
]

const twist_weights = [
  -0.6762803392801253, 6.087714651680015, 16.43084320892478, 24.76722511418386, -6.594389125716872,
]

const max_refinements = 8

// The linear equations that every stage of one step has to solve for its increment:
//   extents = explicit + weight * derivatives.by_concentration * concentrations
//   concentrations = kinetics.change_from(extents, a share of the inflow)
pub data StageSystem {
  kinetics: read Kinetics,
  start: read State,
  step: read Step,
  derivatives: read Derivatives,  // at the start
  factors: linear.Factors,        // of the step's matrix
}

pub fn StageSystem.weight(self) -> F64 { gamma * @step.seconds }

// Returns I - gamma h J, where h is the step's length, and J is the Jacobian of the concentrations'
// rates of change.
pub fn step_matrix(
  kinetics: Kinetics,
  derivatives: Derivatives,
  start: State,
  step: Step,
) -> List<List<Entry>> {
  size = start.concentrations.size
  weight = gamma * step.seconds
  var rows = List.filled(size, List<Entry>())
  for at in 0..size { rows[at].push(Entry { column: at, value: 1.0 }) }
  for partial in derivatives.by_concentration {
    for change in kinetics.changes[partial.reaction] {
      value = -weight * change.moles * partial.value
      rows[change.species].push(Entry { column: partial.species, value })
    }
  }

  rows
}

// What one stage adds to a state, in mol/L. It's u(i) in the book.
pub data Increment { concentrations: List<F64>, extents: List<F64> }

// Where a step ends, and the increments of its stages.
pub data Solution { end: State, increments: List<Increment> }

// Runs the stages. Each one's increment is refined until `is_settled(correction, increment)` holds
// of its concentrations, and this returns none if that doesn't happen.
//
// Until the step ends, amounts are kept per liter of the volume that it began with. Dilution then
// changes the rates and not the amounts, so the moles add up however long the step is.
pub fn take_step(system: StageSystem, is_settled: fn([F64], [F64]) -> Bool) -> Solution? {
  StageSystem { kinetics, start, step, .. } = system
  by_volume: List<F64>? = if step.inflow.liters > 0.0 {
    kinetics.by_volume(start.concentrations, step.ramp.start_kelvin)
  } else {
    none
  }

  var increments = List<Increment>(), reached = State { concentrations: [], extents: [] }
  for stage in stages {
    reached = advanced(start, increments, stage.advance)
    explicit = system.explicit_part(stage, reached, increments, by_volume)

    // For whatever has a steady rate, a stage's equations give `drift` times the step's total.
    increments.push(try system.solve(explicit, stage.drift, is_settled))
  }

  add_increment(edit reached, 1.0, increments[stages.size - 1])
  reached.dilute(step.end_liters())
  Solution { end: reached, increments }
}

// Returns what's known of a stage's extents before it's solved: the rates where it starts, how they
// drift with the temperature and the volume, and what it carries over from the earlier stages.
fn StageSystem.explicit_part(
  self,
  stage: Stage,
  reached: State,
  earlier: [Increment],
  by_volume: List<F64>?,
) -> List<F64> {
  Step { seconds, ramp, inflow } = @step
  weight = @weight()
  kelvin = ramp.kelvin_after(stage.time * seconds)
  rates = @kinetics.diluted_rates(reached.concentrations, kelvin, 1.0 + stage.time * inflow.liters)
  var explicit = rates.map(rate => weight * rate)

  warming = stage.drift * seconds * ramp.kelvin_per_second
  add_scaled(edit explicit, weight * warming, @derivatives.by_kelvin)
  if by_volume is some(slopes) {
    add_scaled(edit explicit, weight * stage.drift * inflow.liters, slopes)
  }

  for at, carry in stage.carry {
    add_scaled(edit explicit, gamma * carry, earlier[at].extents)
  }

  explicit
}

// One solve would be exact but for rounding, which grows with stiffness and would leak atoms. So
// this goes on solving for whatever the extents and the concentrations still disagree by.
fn StageSystem.solve(
  self,
  take explicit: List<F64>,
  inflow_share: F64,
  is_settled: fn([F64], [F64]) -> Bool,
) -> Increment? {
  size = @start.concentrations.size
  var increment = Increment { concentrations: List.filled(size, 0.0), extents: explicit }
  for refinements in 0..=max_refinements {
    correction = @refine(edit increment, inflow_share)
    if refinements > 0 and is_settled(correction, increment.concentrations) { return increment }
  }

  none
}

// Solves for the disagreement once, and returns how far that moved the concentrations.
fn StageSystem.refine(self, edit increment: Increment, inflow_share: F64) -> List<F64> {
  var fed = List.filled(increment.concentrations.size, 0.0)
  for species, moles in @step.inflow.moles { fed[species] = inflow_share * moles }

  var mismatch = @kinetics.change_from(increment.extents, fed)
  add_scaled(edit mismatch, -1.0, increment.concentrations)
  correction = @factors.solve(mismatch)

  add_scaled(edit increment.concentrations, 1.0, correction)
  weight = @weight()
  for partial in @derivatives.by_concentration {
    increment.extents[partial.reaction] += weight * partial.value * correction[partial.species]
  }

  correction
}

// The last stage starts from the answer of order 3, so its increment is also the error estimate.
pub fn Solution.error_estimate(self) -> read Increment { @increments[stages.size - 1] }

// A cubic follows each amount from a step's start to its end, which the book calls dense output.
// These are its two other coefficients.
pub data Curve { bend: F64 = 0.0, twist: F64 = 0.0 }

pub fn Solution.curve_of(self, species: Size) -> Curve {
  var curve = Curve {}
  for at in 0..bend_weights.size {
    curve.bend += bend_weights[at] * @increments[at].concentrations[species]
    curve.twist += twist_weights[at] * @increments[at].concentrations[species]
  }

  curve
}

fn advanced(start: State, increments: [Increment], weights: [F64]) -> State {
  var sum = copy start
  for at, weight in weights { add_increment(edit sum, weight, increments[at]) }
  sum
}

fn add_increment(edit state: State, weight: F64, increment: Increment) {
  add_scaled(edit state.concentrations, weight, increment.concentrations)
  add_scaled(edit state.extents, weight, increment.extents)
}

fn add_scaled(edit totals: [F64], scale: F64, values: [F64]) {
  require totals.size == values.size

  for at, value in values { totals[at] += scale * value }
}
