// Tries one step of the solver, and says how accurate it was. The method is in rosenbrock.stet, and
// the special cases of order 0 are in order_zero.stet.

import ./cycle { Cycles }
import ./kinetics { Kinetics }
import ./order_zero
import ./rosenbrock { Solution, StageSystem }
import ./state { State, Step }
import ./tolerance { Allowance, Tolerance }

// The end of a step. `error` is the largest estimated error, as a multiple of the tolerance.
pub data Trial { state: State, error: F64 }

// Returns none if the step's equations can't be solved accurately.
pub fn attempt(
  kinetics: Kinetics,
  cycles: Cycles,
  start: State,
  step: Step,
  tolerance: Tolerance,
) -> Trial? {
  scarce = order_zero.find_scarce(kinetics, start, tolerance)
  if scarce.is_empty() {
    solve_and_judge(kinetics, scarce, cycles, start, step, tolerance)
  } else {
    solve_and_judge(kinetics.rationed(scarce), scarce, cycles, start, step, tolerance)
  }
}

// `kinetics` already rations the `scarce` species.
fn solve_and_judge(
  kinetics: Kinetics,
  scarce: Set<Size>,
  cycles: Cycles,
  start: State,
  step: Step,
  tolerance: Tolerance,
) -> Trial? {
  derivatives = kinetics.derivatives(start.concentrations, step.ramp.start_kelvin)
  var matrix = rosenbrock.step_matrix(kinetics, derivatives, start, step)
  order_zero.pad_diagonals(edit matrix, scarce)
  factors = try kinetics.pattern.factor(matrix)
  system = StageSystem { kinetics, start, step, derivatives, factors }

  allowance = Allowance { tolerance, noise: order_zero.noise(system, scarce, tolerance) }
  var solution = try rosenbrock.take_step(system, (correction, increment) => {
    allowance.is_settled(correction, start.concentrations, increment)
      and order_zero.rations_are_settled(system, scarce, correction, increment, tolerance)
  })

  slowing = slowing_error(system, solution.end, cycles, allowance)
  clear_underflow(edit solution.end.concentrations)
  turnover = turnover_during(step, kinetics, solution.end)
  estimate = estimated_error(start, solution, turnover, allowance)
  overrun = order_zero.overrun_error(system, solution, scarce, turnover, allowance)
  Trial { state: solution.end, error: max(max(estimate, overrun), slowing) }
}

// Measures the method's own estimate, in the concentrations and in the extents.
fn estimated_error(start: State, solution: Solution, turnover: [F64], allowance: Allowance) -> F64 {
  errors = solution.error_estimate()
  end = solution.end
  max(
    allowance.concentration_error(errors.concentrations, start.concentrations, end.concentrations),
    allowance.extent_error(errors.extents, end.extents, turnover),
  )
}

// The method's estimate is divided by the rates at the step's start, so it's too small by as much
// as they fall during the step. More than one halving of a rate constant or a concentration is
// therefore an error too. So is more than one doubling of the volume, since an inflow can hide that
// from the concentrations.
fn slowing_error(system: StageSystem, end: State, cycles: Cycles, allowance: Allowance) -> F64 {
  step = system.step
  of_constants = system.kinetics.most_halvings(step.ramp.start_kelvin, step.end_kelvin())
  of_volume = step.end_liters().log2()
  of_concentrations =
    allowance.most_halvings(system.start.concentrations, end.concentrations, cycles)

  // This makes it go as the step's fourth power, like the estimate.
  max(max(of_constants, of_volume), of_concentrations).powi(4)
}

// Below 2e-308 a float loses its digits, until even its sign is noise that no retry would cure.
fn clear_underflow(edit concentrations: [F64]) {
  for edit amount in concentrations {
    if amount.abs() < F64.smallest_normal() { amount = 0.0 }
  }
}

// Returns about how much went through each reaction, counting both directions.
fn turnover_during(step: Step, kinetics: Kinetics, end: State) -> List<F64> {
  kinetics.gross_rates(end.concentrations, step.end_kelvin()).map(rate => rate.abs() * step.seconds)
}
