import ./arrhenius { RateConstant }
import ./dosing { Intake }
import ./helpers { network_of, reaction }
import ./stepper { attempt_step, heating, pure }

const heated = RateConstant { value: 0.3, reference_kelvin: 300.0, activation_energy: 4e4 }

// Runs 2 A -> B for a second of heating, and compares it with A = 1 / (1 + 2 * integral of k).
fn error_with(steps: Int) -> F64 {
  var dimerization = reaction([(2, 0)], [(1, 1)], 0.0)
  dimerization.forward = heated
  kinetics = Kinetics(network_of(["C", "C2"], [dimerization]))

  var state = pure
  for step in 0..steps {
    ramp = heating.rest_after(F64(step) / F64(steps))
    trial =
      attempt_step(kinetics, state, Step { seconds: 1.0 / F64(steps), ramp }) else panic("unsolved")
    state = trial.state
  }

  var simpson = 0.0
  for at in 0..=1000 {
    weight = if at == 0 or at == 1000 { 1.0 } else if at % 2 == 1 { 4.0 } else { 2.0 }
    simpson += weight * heated.at(heating.kelvin_after(F64(at) / 1000.0)) / 3000.0
  }

  (state.concentrations[0] - 1.0 / (1.0 + 2.0 * simpson)).abs()
}

test "halving the step divides the error by 16, even on a ramp" {
  steps = each(16, 32)
  expect 14.0 < error_with(steps) / error_with(2 * steps) < 18.0
}

test "a step a trillion times longer than a reaction lands on its equilibrium, and loses nothing" {
  kinetics = Kinetics(network_of(["C", "C"], [reaction([(1, 0)], [(1, 1)], 3.3e12, 1.1e12)]))
  trial = attempt_step(kinetics, pure, Step { seconds: 0.7, ramp: heating }) else panic("unsolved")
  [left, made] = trial.state.concentrations else panic("there are two species")
  expect (left - 0.25).abs() < 1e-10
  expect (left + made - 1.0).abs() < 1e-12
  expect (trial.state.extents[0] - made).abs() < 1e-12
}

// Runs 2 A -> B for a second while a liter grows to two. In moles, A = 1 / (1 + 2 k ln V).
fn diluted_error_with(steps: Int) -> F64 {
  kinetics = Kinetics(network_of(["C", "C2"], [reaction([(2, 0)], [(1, 1)], 0.3)]))
  var state = pure
  for step in 0..steps {
    inflow = Intake { liters: 1.0 / F64(steps + step) }
    trial = attempt_step(kinetics, state, Step { seconds: 1.0 / F64(steps), ramp: heating, inflow })
      else panic("unsolved")
    state = trial.state
  }

  (2.0 * state.concentrations[0] - 1.0 / (1.0 + 0.6 * 2.0.ln())).abs()
}

test "halving the step divides the error by 16 during a dilution too" {
  // The error changes sign near 16 steps, so it takes many more for its leading term to rule.
  steps = each(128, 160)
  expect 14.0 < diluted_error_with(steps) / diluted_error_with(2 * steps) < 18.0
}

test "the moles add up after a step with an inflow, however inaccurate it is" {
  kinetics = Kinetics(network_of(["C", "C2"], [reaction([(2, 0)], [(1, 1)], each(0.0, 1.0, 30.0))]))
  inflow = Intake { liters: 3.0, moles: Map.of_pairs([(0, 2.0), (1, 0.5)]) }
  trial = attempt_step(kinetics, pure, Step { seconds: 1.0, ramp: heating, inflow })
    else panic("unsolved")
  made = 4.0 * trial.state.extents[0]
  expect (4.0 * trial.state.concentrations[0]).is_near(1.0 + 2.0 - 2.0 * made, 1e-12)
  expect (4.0 * trial.state.concentrations[1]).is_near(0.5 + made, 1e-12)
}
