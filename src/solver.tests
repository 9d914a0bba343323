import random
import ./arrhenius { RateConstant }
import ./dosing { Addition }
import ./helpers { conversion_of, draw_power, feeding, held, is_close, network_of, reaction }
import ./network { Reaction }
import ./temperature { Point }

test "Robertson's problem matches its published solution" {
  network = network_of(
    ["C", "C", "C"],
    [
      reaction([(1, 0)], [(1, 1)], 0.04),
      reaction([(2, 1)], [(1, 1), (1, 2)], 3e7),
      reaction([(1, 1), (1, 2)], [(1, 0), (1, 2)], 1e4),
    ],
  )

  solved = run(held(network, [1.0, 0.0, 0.0], [40.0, 1e11]))
  published = [
    [0.7158270687, 9.185534765e-6, 0.2841637457],
    [2.083340149701255e-8, 8.333360770334713e-14, 0.999999979166505],
  ]

  for at, sample in solved.samples {
    for species, found in sample.concentrations { expect is_close(found, published[at][species]) }
  }

  expect solved.effort.accepted < 5_000
}

test "A -> B -> C matches its formula, however fast the second reaction is" {
  k = each(0.5, 1e3, 1e6, 1e12)
  network = network_of(
    ["C", "C", "C"],
    [reaction([(1, 0)], [(1, 1)], 1.0), reaction([(1, 1)], [(1, 2)], k)],
  )
  for sample in run(held(network, [1.0, 0.0, 0.0], [0.0, 0.1, 1.0, 10.0])).samples {
    left = (-sample.seconds).exp()
    between = (left - (-k * sample.seconds).exp()) / (k - 1.0)
    expect is_close(sample.concentrations[0], left)
    expect is_close(sample.concentrations[1], between)
    expect is_close(sample.extents[1], 1.0 - left - between)
  }
}

test "a slow drain on a fast equilibrium is right, written as one reaction or as two" {
  drain = reaction([(1, 1)], [(1, 2)], 1e-3)
  reactions: List<Reaction> = if each(true, false) {
    [drain, reaction([(1, 0)], [(1, 1)], 1e10, 3e10)]
  } else {
    [drain, reaction([(1, 0)], [(1, 1)], 1e10), reaction([(1, 1)], [(1, 0)], 3e10)]
  }

  solved = run(held(network_of(["C", "C", "C"], reactions), [1.0, 0.0, 0.0], [8000.0]))
  expect is_close(solved.samples[0].concentrations[0], 0.75 * (-2.0).exp())
  expect (solved.samples[0].concentrations.sum() - 1.0).abs() < 1e-10
  expect solved.effort.accepted < 1_000
}

test "a short pulse of heat between two samples isn't missed" {
  var conversion = reaction([(1, 0)], [(1, 1)], 0.0)
  conversion.forward = RateConstant { value: 2.0, reference_kelvin: 600.0, activation_energy: 3e5 }
  var batch = held(network_of(["C", "C"], [conversion]), [1.0, 0.0], [1e5])
  for (seconds, kelvin) in [(5e4, 300.0), (5e4, 600.0), (5e4 + 0.5, 600.0), (5e4 + 0.5, 300.0)] {
    batch.program.add(Point { seconds, kelvin })
  }

  expect is_close(run(batch).samples[0].concentrations[0], (-1.0).exp())
}

test "a fast equilibrium shifts during a quench until it freezes, with no sample on the way" {
  var shift = reaction([(1, 0)], [(1, 1)], 0.0)
  shift.forward = RateConstant { value: 1e7, reference_kelvin: 373.15, activation_energy: 8e4 }
  shift.backward = RateConstant { value: 1e7, reference_kelvin: 373.15, activation_energy: 9e4 }
  var batch = held(network_of(["C", "C"], [shift]), [1.0, 0.0], [7200.0])
  batch.program = Program(373.15)
  batch.program.add(Point { seconds: 3600.0, kelvin: 373.15 })
  batch.program.add(Point { seconds: 7200.0, kelvin: 195.15 })

  // This is from the formula for a fixed temperature, over a million slices of the ramp.
  expect is_close(run(batch).samples[0].concentrations[0], 0.0677111802)
}

test "fast reactions that a jump in temperature sets off compete for their reagent" {
  var reactions = [reaction([(1, 0), (1, 1)], [(1, 2)], 3e9), reaction([(1, 0)], [(1, 1)], 6e7)]
  for edit listed in reactions {
    listed.forward.reference_kelvin = 423.15
    listed.forward.activation_energy = 1.2e5
  }

  var batch = held(network_of(["C", "C", "C2"], reactions), [0.05, 0.003, 0.0], [7200.0])
  batch.program = Program(173.15)
  batch.program.add(Point { seconds: 3600.0, kelvin: 173.15 })
  batch.program.add(Point { seconds: 3600.0, kelvin: 423.15 })

  // With A and B as the first two species, dB/dA = (B - 0.02) / (B + 0.02). This is B when A is 0.
  expect is_close(run(batch).samples[0].concentrations[1], 0.0165269256)
}

test "cooling almost to absolute zero takes few steps" {
  var conversion = reaction([(1, 0)], [(1, 1)], 0.0)
  conversion.forward = RateConstant { value: each(0.0, 1e13, 1e30), activation_energy: 1e5 }
  var batch = held(network_of(["C", "C"], [conversion]), [1.0, 0.0], [200.0])
  batch.program.add(Point { seconds: 100.0, kelvin: 1e-6 })
  expect run(batch).effort.accepted < 3_000
}

test "a step that would overdraw a reagent is retried smaller" {
  // A slowly made acid uses up a base at once, until the base runs out.
  network = network_of(
    ["H", "H", "N", "NH"],
    [reaction([(1, 0)], [(1, 1)], 1.0), reaction([(1, 1), (1, 2)], [(1, 3)], 1e9)],
  )

  loose = Settings { tolerance: Tolerance { relative: 1e-2, absolute: 1e-3 } }
  solved = run(held(network, [1.0, 0.0, 0.5, 0.0], [5.0]), loose)
  expect solved.effort.negative > 0
  expect 0.0 <= solved.samples[0].concentrations[2] < loose.tolerance.absolute
  expect is_close(solved.samples[0].concentrations[3], 0.5)
}

test "halving a step is exact at every size" {
  step = each(1.0, 1.7) * 10.0.pow(F64(each(-299, -15, 0, 3, 308)))
  expect halve(step, 1) == step / 2.0 and halve(step, 2) == step / 4.0
}

test "a run that can't finish says why" {
  network = network_of(["C", "C2"], [reaction([(2, 0)], [(1, 1)], 1.0)])
  expect run(held(network, [1.0, 0.0], [9.0]), Settings { max_steps: 5 }) fails Stuck {
    obstacle: :out_of_steps,
    ..,
  }

  expect run(held(network, [1e200, 0.0], [9.0])) fails Stuck { obstacle: :step_vanished, .. }
}

fn random_side(edit rng: random.Rng) -> List<(u16, Size)> {
  var side = List<(u16, Size)>()
  for _ in 0..1 + rng.below(2) {
    side.push((if rng.below(5) == 0 { 2 } else { 1 }, rng.below(8)))
  }

  side
}

// Returns reactions among small carbon clusters, with rate constants from 1e-4 to 1e8, on a ramp.
// About half of the species start at zero.
fn random_batch(seed: Int) -> Batch {
  var rng = random.new(seed), network = network_of(["C", "C", "C", "C2", "C2", "C3", "C3", "C4"])
  wanted = 1 + rng.below(10)
  while network.reactions.size < wanted {
    left = random_side(edit rng)
    right = random_side(edit rng)
    back: F64? = if rng.below(3) == 0 { draw_power(edit rng, -4.0, 8.0) } else { none }
    var drawn = reaction(left, right, draw_power(edit rng, -4.0, 8.0), back)
    drawn.forward.reference_kelvin = 300.0
    drawn.forward.activation_energy = 8e4 * rng.float()
    network.add(drawn) catch _ {}  // Most draws don't balance.
  }

  initial = List.filled_by(8, _ => if rng.below(2) == 0 { 0.0 } else { rng.float() })
  var batch = held(network, initial, [0.0, 1.0, 600.0, 3600.0])
  batch.program.add(Point { seconds: 1000.0, kelvin: 340.0 })
  batch
}

// No carbon is made or lost, and the extents explain each change in concentration.
fn expect_conservation(batch: Batch, sample: Sample) {
  var carbon = 0.0, unexplained = copy sample.concentrations
  for at, species in batch.network.species {
    expect sample.concentrations[at] >= 0.0
    unexplained[at] -= batch.initial[at]
    carbon += F64(species.formula.count("C")) * unexplained[at]
  }

  for at, listed in batch.network.reactions {
    for term in listed.reactants {
      unexplained[term.species] += F64(term.coefficient) * sample.extents[at]
    }

    for term in listed.products {
      unexplained[term.species] -= F64(term.coefficient) * sample.extents[at]
    }
  }

  expect carbon.abs() < 1e-9

  // A fast cycle's extents are huge, and a float only holds 16 digits of each.
  allowed = 1e-9 + 1e-13 * sample.extents.sum(extent => extent.abs())
  expect unexplained.all(amount => amount.abs() < allowed)
}

test "random stiff networks finish, keep their atoms and match their extents" {
  set_time_limit(120s)
  batch = random_batch(each(0..60))
  for sample in run(batch).samples { expect_conservation(batch, sample) }
}

test "species that decay past the smallest float don't stall the run" {
  settings = Settings {
    max_steps: 20_000,
    tolerance: Tolerance { relative: 1e-8, absolute: 1e-20 },
  }

  expect run(random_batch(5668), settings).samples[3].concentrations[3] == 0.0
}

test "a flow between two samples goes in whole, however brief it is" {
  (start, end) = each((0.0, 5e-324), (0.0, 1e-305), (0.0, 2e-200), (0.0, 1e-30), (5.0, 5.0 + 1e-12))
  liters = each(0.0, 1e-3, 1e6)
  network = network_of(["C", "C", "N"], [reaction([(1, 0)], [(1, 1)], 0.1)])
  batch = Batch {
    ..held(network, [1.0, 0.0, 3.0], [10.0]),
    dosing: feeding(liters, 0, 2.0, start, end),
  }

  sample = run(batch).samples[0]
  expect sample.liters == 1.0 + liters
  expect is_close(
    sample.concentrations[0] * sample.liters,
    (-1.0).exp() + 2.0 * (0.1 * start - 1.0).exp(),
  )
  expect (sample.concentrations[2] * sample.liters).is_near(3.0, 1e-12)
}

// Returns the timeline of a solvent that's charged this many times, a second apart.
fn charges(count: Int) -> Timeline {
  times = List.filled_by(count, at => F64(at))
  Timeline(Dosing {
    additions: times.map(time => Addition {
      name: "test",
      whole: Portion {},
      start: time,
      end: time,
    }),
  })
}

test "a change is in a log only if there are over 1,000, and it comes soon after another" {
  expect is_in_log(charges(1001), 1.0, Schedule([1001.0]))
  expect not is_in_log(charges(1000), 1.0, Schedule([1001.0]))
  expect not is_in_log(charges(1001), 1.0, Schedule([1000.0]))
}

test "a fed reagent is used up as it comes, until what it reacts with runs out" {
  k = each(1e3, 1e9, 1e12)
  network = network_of(["H", "N", "NH"], [reaction([(1, 0), (1, 1)], [(1, 2)], k)])
  batch = Batch {
    ..held(network, [0.0, 1.0, 0.0], [2e4, 2e4 + 1e-9, 5e4]),
    dosing: feeding(1.0, 0, 4.0, 1e4, 9e4),
  }

  // Halfway to the end point, the reaction's rate matches the feed of 5e-5 mol/s.
  [halfway, just_after, past] = run(batch).samples else panic("there are three samples")
  steady = 5e-5 / (k * 0.5)
  for sample in [halfway, just_after] {
    expect sample.concentrations[0].is_near(steady, 1e-6 * steady + Tolerance {}.absolute)
  }

  expect is_close(past.concentrations[0], 1.0 / 1.5) and past.concentrations[1] < 1e-20
}

test "a reaction matches its formula, up to the highest order" {
  order: u16 = each(2, 7, 300, 65535)
  network = network_of(["C", "C"], [conversion_of(0, 0.3, order)])
  power = 1.0 - F64(order)
  for sample in run(held(network, [1.0, 0.0], [1e-3, 1.0, 1e5])).samples {
    left = (1.0 - power * 0.3 * sample.seconds).pow(1.0 / power)
    expect is_close(sample.concentrations[0], left)
    expect is_close(sample.concentrations[1], 1.0 - left)
  }
}
