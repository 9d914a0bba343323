import ./dosing { Intake }
import ./helpers { network_of, reaction }
import ./temperature { Ramp }

pub const pure = State { concentrations: [1.0, 0.0], extents: [0.0] }
pub const heating = Ramp { start_kelvin: 300.0, kelvin_per_second: 20.0 }

pub fn attempt_step(kinetics: Kinetics, start: State, step: Step) -> Trial? {
  attempt(kinetics, Cycles(kinetics), start, step, Tolerance {})
}

test "the error estimate tells a long step from a short one" {
  kinetics = Kinetics(network_of(["C", "C"], [reaction([(1, 0)], [(1, 1)], 1.0)]))
  expect attempt_step(kinetics, pure, Step { seconds: 1.0, ramp: heating }) is some(long)
    and long.error > 1.0
  expect attempt_step(kinetics, pure, Step { seconds: 1e-3, ramp: heating }) is some(short)
    and short.error < 1.0
}

test "an overdrawn reagent is left negative for the solver to see, however little there is" {
  scale = each(1.0, 1e-30, 1e-140)
  reactions = [reaction([(1, 0)], [(1, 1)], 1.0), reaction([(1, 1), (1, 2)], [(1, 3)], 1e9 / scale)]
  kinetics = Kinetics(network_of(["H", "H", "N", "NH"], reactions))
  start = State { concentrations: [scale, 0.0, 0.5 * scale, 0.0], extents: [0.0, 0.0] }
  trial = attempt_step(kinetics, start, Step { seconds: 1.0, ramp: heating }) else panic("unsolved")
  expect trial.state.concentrations[2] < -0.1 * scale
}

test "a step may not more than double the volume, even if no concentration falls" {
  kinetics = Kinetics(network_of(["C", "C"], [reaction([(1, 0)], [(1, 1)], 0.0)]))
  liters = each(0.9, 1.1)
  inflow = Intake { liters, moles: Map.of_pairs([(0, liters)]) }
  trial = attempt_step(kinetics, pure, Step { seconds: 1.0, ramp: heating, inflow })
    else panic("unsolved")
  expect (trial.error > 1.0) == (liters > 1.0)
}
