// One step of RODAS4, an L-stable Rosenbrock method of order 4 with an error estimate of order 3.
// See Hairer and Wanner, "Solving Ordinary Differential Equations II", sections IV.7 and VI.4.

import ./cycle { Cycles }
import ./dosing { Intake }
import ./kinetics { Kinetics, Partial, last_trace }
import ./linear { Entry }
import ./state { State, Step }
import ./tolerance { Allowance, Noise, Tolerance, negligible_share, rate_rounding, worst_ratio }

// The end of a step. `error` is the largest estimated error, as a multiple of the tolerance.
pub data Trial { state: State, error: F64 }

// What one stage adds to a state, in mol/L. It's u(i) in the book.
data Increment { concentrations: List<F64>, extents: List<F64> }

// In the book's letters, these are alpha(i), gamma(i), a(i, j) and c(i, j).
data Stage { time: F64, drift: F64, advance: List<F64>, carry: List<F64> }

const gamma = 0.25

const stages: List<Stage> = [
  Stage { time: 0.0, drift: 0.25, advance: [], carry: [] },
  Stage { time: 0.386, drift: -0.1043, advance: [1.544], carry: [-5.6688] },
  Stage {
    time: 0.21,
    drift: 0.1035,
    advance: [0.9466785280815826, 0.2557011698983284],
    carry: [-2.430093356833875, -0.2063599157091915],
  },
  Stage {
    time: 0.63,
    drift: -0.0362,
    advance: [3.314825187068521, 2.896124015972201, 0.9986419139977817],
    carry: [-0.1073529058151375, -9.594562251023355, -20.47028614809616],
  },
  Stage {
    time: 1.0,
    drift: 0.0,
    advance: [1.221224509226641, 6.019134481288629, 12.53708332932087, -0.687886036105895],
    carry: [7.496443313967647, -10.24680431464352, -33.99990352819905, 11.7089089320616],
  },
  Stage {
    time: 1.0,
    drift: 0.0,
    advance: [1.221224509226641, 6.019134481288629, 12.53708332932087, -0.687886036105895, 1.0],
    carry: [
      8.083246795921522, -7.981132988064893, -31.52159432874371, 16.31930543123136,
      -6.058818238834054,
    ],
  },
]

// Weights on the increments for the two other coefficients of the cubic that follows a step from
// its start to its end, which the book calls dense output.
const bend = [
  10.12623508344586, -7.487995877610167, -34.80091861555747, -7.992771707568823, 1.025137723295662,
]

const twist = [
  -0.6762803392801253, 6.087714651680015, 16.43084320892478, 24.76722511418386, -6.594389125716872,
]

const max_refinements = 8

// A scarce reactant's diagonal is raised by this share, which is well above a pivot's rounding.
const padding = 1e-12

// Tries a step. Returns none if its equations can't be solved accurately.
//
// Until the step ends, amounts are kept per
// liter of the volume that it began with. Dilution then changes the rates and not the amounts, so
// the moles add up however long the step is.
pub fn attempt(
  kinetics: Kinetics,
  cycles: Cycles,
  start: State,
  step: Step,
  tolerance: Tolerance,
) -> Trial? {
  // A rate law has a corner where a reactant of order 0 runs out, which the error estimate can't
  // see. So a step keeps to the side that it starts on, and going past the corner is an error. The
  // margin stops a supply that just matches its use from changing sides with every rounding.
  corner = last_trace * (1.0 + 0.5 * tolerance.relative)
  scarce = kinetics.scarce_in(start.concentrations, corner)
  if scarce.is_empty() {
    take_step(kinetics, scarce, cycles, start, step, tolerance)
  } else {
    take_step(kinetics.rationed(scarce), scarce, cycles, start, step, tolerance)
  }
}

// `kinetics` already rations the `scarce` species.
fn take_step(
  kinetics: Kinetics,
  scarce: Set<Size>,
  cycles: Cycles,
  start: State,
  step: Step,
  tolerance: Tolerance,
) -> Trial? {
  Step { seconds, ramp, inflow } = step
  derivatives = kinetics.derivatives(start.concentrations, ramp.start_kelvin)
  by_volume: List<F64>? = if inflow.liters > 0.0 {
    kinetics.by_volume(start.concentrations, ramp.start_kelvin)
  } else {
    none
  }

  weight = gamma * seconds
  var matrix =
    step_matrix(kinetics, derivatives.by_concentration, weight, start.concentrations.size)
  for species in scarce { pad_diagonal(edit matrix[species], species) }
  system = StageSystem {
    kinetics,
    partials: derivatives.by_concentration,
    weight,
    inflow,
    scarce,
    factors: try kinetics.pattern.factor(matrix),
  }

  allowance = Allowance { tolerance, noise: system.noise(start, step, tolerance) }
  var increments = List<Increment>(), reached = copy start
  for stage in stages {
    reached = advanced(start, increments, stage.advance)
    kelvin = ramp.kelvin_after(stage.time * seconds)
    rates = kinetics.diluted_rates(reached.concentrations, kelvin, 1.0 + stage.time * inflow.liters)
    warming = stage.drift * seconds * ramp.kelvin_per_second

    var explicit = rates.map(rate => weight * rate)
    add_scaled(edit explicit, weight * warming, derivatives.by_kelvin)
    if by_volume is some(slopes) {
      add_scaled(edit explicit, weight * stage.drift * inflow.liters, slopes)
    }

    for at, carry in stage.carry {
      add_scaled(edit explicit, gamma * carry, increments[at].extents)
    }

    // For whatever has a steady rate, a stage's equations give `drift` times the step's total.
    increments.push(try system.solve(explicit, stage.drift, start.concentrations, allowance))
  }

  // The last stage starts from the answer of order 3, so its increment is also the error estimate.
  last = increments[stages.size - 1]
  var state = advanced(reached, [last], [1.0])
  end_liters = step.end_liters()
  state.dilute(end_liters)

  // The estimate is divided by the rates at the step's start, so it's too small by as much as they
  // fall during the step. More than one halving of a rate constant or a concentration is therefore
  // an error too, which is scaled below to go as the step's fourth power, like the estimate. So is
  // more than one doubling of the volume, since an inflow can hide that from the concentrations.
  end_kelvin = step.end_kelvin()
  halvings = max(
    max(kinetics.most_halvings(ramp.start_kelvin, end_kelvin), end_liters.log2()),
    allowance.most_halvings(start.concentrations, state.concentrations, cycles),
  )

  // Below 2e-308 a float loses its digits, until even its sign is noise that no retry would cure.
  for edit amount in state.concentrations {
    if amount.abs() < F64.smallest_normal() { amount = 0.0 }
  }

  turnover =
    kinetics.gross_rates(state.concentrations, end_kelvin).map(rate => rate.abs() * seconds)
  estimate = max(
    allowance.concentration_error(last.concentrations, start.concentrations, state.concentrations),
    allowance.extent_error(last.extents, state.extents, turnover),
  )

  // A long step could pass a corner and come back, so the whole of its path is checked.
  var overrun = 0.0
  for need in kinetics.needs {
    first = start.concentrations[need.species]
    final = state.concentrations[need.species]
    (lowest, highest) = path_bounds(first, final, increments, need.species, inflow.liters)
    error = if scarce.has(need.species) {
      excess_error(highest, turnover[need.reaction], tolerance)
    } else {
      max(-lowest, 0.0) / allowance.for_species(need.species, max(first, final.abs()))
    }

    overrun = max(overrun, error)
  }

  Trial { state, error: max(max(estimate, overrun), halvings.powi(4)) }
}

// Returns bounds on a concentration once a step is under way, which are the least and the greatest
// of its cubic's Bezier points. Each liter grows by `added_liters` during the step.
fn path_bounds(
  first: F64,
  final: F64,
  increments: [Increment],
  species: Size,
  added_liters: F64,
) -> (F64, F64) {
  var bent = 0.0, twisted = 0.0
  for at in 0..bend.size {
    bent += bend[at] * increments[at].concentrations[species]
    twisted += twist[at] * increments[at].concentrations[species]
  }

  undiluted = final * (1.0 + added_liters)
  early = (2.0 * first + undiluted + bent) / (3.0 + added_liters)
  late = (first + 2.0 * undiluted + bent + twisted) / (3.0 + 2.0 * added_liters)
  (min(min(early, late), final), max(max(early, late), final))
}

// Returns I - weight J, where J is the Jacobian of the concentrations' rates of change.
fn step_matrix(
  kinetics: Kinetics,
  partials: [Partial],
  weight: F64,
  size: Size,
) -> List<List<Entry>> {
  var rows = List.filled(size, List<Entry>())
  for at in 0..size { rows[at].push(Entry { column: at, value: 1.0 }) }
  for partial in partials {
    for change in kinetics.changes[partial.reaction] {
      value = -weight * change.moles * partial.value
      rows[change.species].push(Entry { column: partial.species, value })
    }
  }

  rows
}

// Two scarce reactants of one reaction, or of a cycle, have columns so large and so alike that a
// pivot cancels to nothing, even in a tiny step. This keeps it clear of rounding, and refining the
// solution makes up for it.
fn pad_diagonal(edit row: List<Entry>, at: Size) {
  diagonal = row.filter(entry => entry.column == at).sum(entry => entry.value)
  row.push(Entry { column: at, value: padding * diagonal })
}

// The linear equations that every stage of one step has to solve:
//   extents = explicit + weight * partials * concentrations
//   concentrations = kinetics.change_from(extents, a share of the inflow)
type StageSystem {
  kinetics: read Kinetics,
  partials: [Partial],
  weight: F64,
  inflow: read Intake,
  scarce: read Set<Size>,
  factors: linear.Factors,
}

// A reactant of order 0 is used at the same rate however little there is. So near zero it can be
// the small difference of large amounts, whose rounding no shorter step would remove. This returns
// how far that rounding can move each value in a step.
fn StageSystem.noise(self, start: State, step: Step, tolerance: Tolerance) -> Noise {
  amounts = start.concentrations
  var noise = Noise {
    concentrations: List.filled(amounts.size, 0.0),
    extents: List.filled(start.extents.size, 0.0),
  }

  var stocked = Set<Size>()
  for need in @kinetics.needs {
    if not @scarce.has(need.species) { stocked.add(need.species) }
  }

  if stocked.is_empty() { return noise }
  for reaction, rate in @kinetics.gross_rates(amounts, step.ramp.start_kelvin) {
    rounding = rate_rounding * rate * step.seconds
    changes = @kinetics.changes[reaction]
    is_felt = changes.any(
      change => stocked.has(change.species)
        and rounding > negligible_share * tolerance.relative * amounts[change.species]
    )
    if not is_felt { continue }

    // Fast reactions undo most of it, and pass some on to other species.
    var pushed = List.filled(amounts.size, 0.0)
    for change in changes { pushed[change.species] = change.moles * rounding }
    moved = @factors.solve(pushed)
    for species, amount in moved { noise.concentrations[species] += amount.abs() }
    for partial in @partials {
      noise.extents[partial.reaction] += (@weight * partial.value * moved[partial.species]).abs()
    }
  }

  noise
}

// One solve would be exact but for rounding, which grows with stiffness and would leak atoms. So
// this goes on solving for whatever the extents and the concentrations still disagree by.
fn StageSystem.solve(
  self,
  take explicit: List<F64>,
  inflow_share: F64,
  start: [F64],
  allowance: Allowance,
) -> Increment? {
  var concentrations = List.filled(start.size, 0.0), extents = explicit
  for refinements in 0..=max_refinements {
    var fed = List.filled(start.size, 0.0)
    for species, moles in @inflow.moles { fed[species] = inflow_share * moles }

    var mismatch = @kinetics.change_from(extents, fed)
    add_scaled(edit mismatch, -1.0, concentrations)
    correction = @factors.solve(mismatch)

    add_scaled(edit concentrations, 1.0, correction)
    for partial in @partials {
      extents[partial.reaction] += @weight * partial.value * correction[partial.species]
    }

    if refinements > 0
        and allowance.concentration_error(correction, start, concentrations) <= negligible_share
        and @rations_are_settled(correction, start, concentrations, allowance.tolerance) {
      return Increment { concentrations, extents }
    }
  }

  none
}

// A scarce reactant is far below any tolerance, so a correction to it is judged by how far it moves
// the reactions. The padding swallows its share of that, which could otherwise be all of a slow
// supply.
fn StageSystem.rations_are_settled(
  self,
  correction: [F64],
  start: [F64],
  increments: [F64],
  tolerance: Tolerance,
) -> Bool {
  if @scarce.is_empty() { return true }
  var moved = List.filled(@kinetics.changes.size, 0.0)
  var allowed = List.filled(moved.size, negligible_share * tolerance.absolute / padding)
  for Partial { reaction, species, value } in @partials {
    if not @scarce.has(species) { continue }
    amount = max(start[species], increments[species].abs())
    moved[reaction] += @weight * value * correction[species]
    allowed[reaction] += rate_rounding * @weight * value.abs() * amount
  }

  worst_ratio(moved, at => allowed[at]) <= 1.0
}

fn advanced(start: State, increments: [Increment], weights: [F64]) -> State {
  var sum = copy start
  for at, weight in weights {
    add_scaled(edit sum.concentrations, weight, increments[at].concentrations)
    add_scaled(edit sum.extents, weight, increments[at].extents)
  }

  sum
}

fn add_scaled(edit totals: [F64], scale: F64, values: [F64]) {
  require totals.size == values.size

  for at, value in values { totals[at] += scale * value }
}

// Above its last trace, a rationed reactant drives a reaction faster than its rate law allows.
fn excess_error(highest: F64, turnover: F64, tolerance: Tolerance) -> F64 {
  if highest <= last_trace { return 0.0 }
  turnover * (1.0 - last_trace / highest) / (tolerance.absolute + tolerance.relative * turnover)
}
