// One step of RODAS4, an L-stable Rosenbrock method of order 4 with an error estimate of order 3.
// See Hairer and Wanner, "Solving Ordinary Differential Equations II", sections IV.7 and VI.4.

import ./cycle { Cycles }
import ./kinetics { Derivatives, Kinetics }
import ./linear { Entry }
import ./order_zero
import ./state { State, Step }
import ./tolerance { Allowance, Tolerance, negligible_share }

// The end of a step. `error` is the largest estimated error, as a multiple of the tolerance.
pub data Trial { state: State, error: F64 }

// What one stage adds to a state, in mol/L. It's u(i) in the book.
pub data Increment { concentrations: List<F64>, extents: List<F64> }

// In the book's letters, these are alpha(i), gamma(i), a(i, j) and c(i, j).
data Stage { time: F64, drift: F64, advance: List<F64>, carry: List<F64> }

const gamma = 0.25

const stages: List<Stage> = [
  Stage { time: 0.0, drift: 0.25, advance: [], carry: [] },
  Stage { time: 0.386, drift: -0.1043, advance: [1.544], carry: [-5.6688] },
  Stage {
    time: 0.21,
    drift: 0.1035,
    advance: [0.9466785280815826, 0.2557011698983284],
    carry: [-2.430093356833875, -0.2063599157091915],
  },
  Stage {
    time: 0.63,
    drift: -0.0362,
    advance: [3.314825187068521, 2.896124015972201, 0.9986419139977817],
    carry: [-0.1073529058151375, -9.594562251023355, -20.47028614809616],
  },
  Stage {
    time: 1.0,
    drift: 0.0,
    advance: [1.221224509226641, 6.019134481288629, 12.53708332932087, -0.687886036105895],
    carry: [7.496443313967647, -10.24680431464352, -33.99990352819905, 11.7089089320616],
  },
  Stage {
    time: 1.0,
    drift: 0.0,
    advance: [1.221224509226641, 6.019134481288629, 12.53708332932087, -0.687886036105895, 1.0],
    carry: [
      8.083246795921522, -7.981132988064893, -31.52159432874371, 16.31930543123136,
      -6.058818238834054,
    ],
  },
]

// The weights on the increments that give a Curve.
const bend_weights = [
  10.12623508344586, -7.487995877610167, -34.80091861555747, -7.992771707568823, 1.025137723295662,
]

const twist_weights = [
  -0.6762803392801253, 6.087714651680015, 16.43084320892478, 24.76722511418386, -6.594389125716872,
]

const max_refinements = 8

// Tries a step. Returns none if its equations can't be solved accurately.
//
// Until the step ends, amounts are kept per
// liter of the volume that it began with. Dilution then changes the rates and not the amounts, so
// the moles add up however long the step is.
pub fn attempt(
  kinetics: Kinetics,
  cycles: Cycles,
  start: State,
  step: Step,
  tolerance: Tolerance,
) -> Trial? {
  scarce = order_zero.find_scarce(kinetics, start, tolerance)
  if scarce.is_empty() {
    take_step(kinetics, scarce, cycles, start, step, tolerance)
  } else {
    take_step(kinetics.rationed(scarce), scarce, cycles, start, step, tolerance)
  }
}

// `kinetics` already rations the `scarce` species.
fn take_step(
  kinetics: Kinetics,
  scarce: Set<Size>,
  cycles: Cycles,
  start: State,
  step: Step,
  tolerance: Tolerance,
) -> Trial? {
  Step { seconds, ramp, inflow } = step
  derivatives = kinetics.derivatives(start.concentrations, ramp.start_kelvin)
  by_volume: List<F64>? = if inflow.liters > 0.0 {
    kinetics.by_volume(start.concentrations, ramp.start_kelvin)
  } else {
    none
  }

  var matrix = step_matrix(kinetics, derivatives, start, step)
  order_zero.pad_diagonals(edit matrix, scarce)
  factors = try kinetics.pattern.factor(matrix)
  system = StageSystem { kinetics, derivatives, start, step, factors }
  weight = system.weight()

  allowance = Allowance { tolerance, noise: order_zero.noise(system, scarce, tolerance) }
  var increments = List<Increment>(), reached = copy start
  for stage in stages {
    reached = advanced(start, increments, stage.advance)
    kelvin = ramp.kelvin_after(stage.time * seconds)
    rates = kinetics.diluted_rates(reached.concentrations, kelvin, 1.0 + stage.time * inflow.liters)
    warming = stage.drift * seconds * ramp.kelvin_per_second

    var explicit = rates.map(rate => weight * rate)
    add_scaled(edit explicit, weight * warming, derivatives.by_kelvin)
    if by_volume is some(slopes) {
      add_scaled(edit explicit, weight * stage.drift * inflow.liters, slopes)
    }

    for at, carry in stage.carry {
      add_scaled(edit explicit, gamma * carry, increments[at].extents)
    }

    // For whatever has a steady rate, a stage's equations give `drift` times the step's total.
    increments.push(try system.solve(explicit, stage.drift, (correction, increment) => {
      allowance.concentration_error(correction, start.concentrations, increment) <= negligible_share
        and order_zero.rations_are_settled(system, scarce, correction, increment, tolerance)
    }))
  }

  // The last stage starts from the answer of order 3, so its increment is also the error estimate.
  last = increments[stages.size - 1]
  var state = advanced(reached, [last], [1.0])
  end_liters = step.end_liters()
  state.dilute(end_liters)

  // The estimate is divided by the rates at the step's start, so it's too small by as much as they
  // fall during the step. More than one halving of a rate constant or a concentration is therefore
  // an error too, which is scaled below to go as the step's fourth power, like the estimate. So is
  // more than one doubling of the volume, since an inflow can hide that from the concentrations.
  end_kelvin = step.end_kelvin()
  halvings = max(
    max(kinetics.most_halvings(ramp.start_kelvin, end_kelvin), end_liters.log2()),
    allowance.most_halvings(start.concentrations, state.concentrations, cycles),
  )

  // Below 2e-308 a float loses its digits, until even its sign is noise that no retry would cure.
  for edit amount in state.concentrations {
    if amount.abs() < F64.smallest_normal() { amount = 0.0 }
  }

  turnover =
    kinetics.gross_rates(state.concentrations, end_kelvin).map(rate => rate.abs() * seconds)
  estimate = max(
    allowance.concentration_error(last.concentrations, start.concentrations, state.concentrations),
    allowance.extent_error(last.extents, state.extents, turnover),
  )

  solution = Solution { end: state, increments }
  overrun = order_zero.overrun_error(system, solution, scarce, turnover, allowance)
  Trial { state: solution.end, error: max(max(estimate, overrun), halvings.powi(4)) }
}

// Returns I - gamma h J, where h is the step's length, and J is the Jacobian of the concentrations'
// rates of change.
fn step_matrix(
  kinetics: Kinetics,
  derivatives: Derivatives,
  start: State,
  step: Step,
) -> List<List<Entry>> {
  size = start.concentrations.size
  weight = gamma * step.seconds
  var rows = List.filled(size, List<Entry>())
  for at in 0..size { rows[at].push(Entry { column: at, value: 1.0 }) }
  for partial in derivatives.by_concentration {
    for change in kinetics.changes[partial.reaction] {
      value = -weight * change.moles * partial.value
      rows[change.species].push(Entry { column: partial.species, value })
    }
  }

  rows
}

// The linear equations that every stage of one step has to solve for its increment:
//   extents = explicit + weight * derivatives.by_concentration * concentrations
//   concentrations = kinetics.change_from(extents, a share of the inflow)
pub data StageSystem {
  kinetics: read Kinetics,
  start: read State,
  step: read Step,
  derivatives: read Derivatives,  // at the start
  factors: linear.Factors,        // of the step's matrix
}

pub fn StageSystem.weight(self) -> F64 { gamma * @step.seconds }

// One solve would be exact but for rounding, which grows with stiffness and would leak atoms. So
// this goes on solving for whatever the extents and the concentrations still disagree by.
fn StageSystem.solve(
  self,
  take explicit: List<F64>,
  inflow_share: F64,
  is_settled: fn([F64], [F64]) -> Bool,
) -> Increment? {
  size = @start.concentrations.size
  weight = @weight()
  var concentrations = List.filled(size, 0.0), extents = explicit
  for refinements in 0..=max_refinements {
    var fed = List.filled(size, 0.0)
    for species, moles in @step.inflow.moles { fed[species] = inflow_share * moles }

    var mismatch = @kinetics.change_from(extents, fed)
    add_scaled(edit mismatch, -1.0, concentrations)
    correction = @factors.solve(mismatch)

    add_scaled(edit concentrations, 1.0, correction)
    for partial in @derivatives.by_concentration {
      extents[partial.reaction] += weight * partial.value * correction[partial.species]
    }

    if refinements > 0 and is_settled(correction, concentrations) {
      return Increment { concentrations, extents }
    }
  }

  none
}

// Where a step ends, and the increments of its stages.
pub data Solution { end: State, increments: List<Increment> }

// A cubic follows each amount from a step's start to its end, which the book calls dense output.
// These are its two other coefficients.
pub data Curve { bend: F64 = 0.0, twist: F64 = 0.0 }

pub fn Solution.curve_of(self, species: Size) -> Curve {
  var curve = Curve {}
  for at in 0..bend_weights.size {
    curve.bend += bend_weights[at] * @increments[at].concentrations[species]
    curve.twist += twist_weights[at] * @increments[at].concentrations[species]
  }

  curve
}

fn advanced(start: State, increments: [Increment], weights: [F64]) -> State {
  var sum = copy start
  for at, weight in weights {
    add_scaled(edit sum.concentrations, weight, increments[at].concentrations)
    add_scaled(edit sum.extents, weight, increments[at].extents)
  }

  sum
}

fn add_scaled(edit totals: [F64], scale: F64, values: [F64]) {
  require totals.size == values.size

  for at, value in values { totals[at] += scale * value }
}
