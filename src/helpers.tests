// What the tests of several modules share.

import random
import ./arrhenius { RateConstant }
import ./dosing { Addition, Dosing, Portion }
import ./formula
import ./network { Network, Reaction, Species, Term }
import ./recipe
import ./schedule { Schedule }
import ./solver { Batch }
import ./temperature { Program }
import ./tolerance { Tolerance }

// Returns a network in which each species is named by its formula.
pub fn network_of(formulas: [Str], reactions: [Reaction] = []) -> Network {
  var built = Network(formulas.map(text => Species { name: text, formula: formula.parse(text) }))
  for listed in reactions { built.add(listed) }
  built
}

// Each side is a list of (coefficient, species).
pub fn reaction(left: [(u16, Size)], right: [(u16, Size)], k: F64, back: F64? = none) -> Reaction {
  Reaction {
    name: "test",
    reactants: left.map(((coefficient, species)) => Term { coefficient, species }),
    products: right.map(((coefficient, species)) => Term { coefficient, species }),
    forward: RateConstant { value: k },
    backward: back.map(value => RateConstant { value }),
  }
}

// Returns a reaction from one species to the next, of the given order.
pub fn conversion_of(species: Size, k: F64, order: u16) -> Reaction {
  Reaction {
    ..reaction([(1, species)], [(1, species + 1)], k),
    orders: Map.of_pairs([(species, order)]),
  }
}

// Returns a batch that's held at 300 K.
pub fn held(network: Network, initial: [F64], sample_times: [F64]) -> Batch {
  Batch { network, initial, program: Program(300.0), schedule: Schedule(sample_times) }
}

// Returns a dosing with one addition, of one species.
pub fn feeding(liters: F64, species: Size, moles: F64, start: F64, end: F64) -> Dosing {
  whole = Portion { liters, moles: Map.of_pairs([(species, moles)]) }
  Dosing { additions: [Addition { name: "test", whole, start, end }] }
}

// These are the tolerances for checking a result.
pub const checking = Tolerance { relative: 1e-10, absolute: 1e-40 }

// A run that has stalled shows as one that's out of steps.
pub fn samples_at(text: Str, tolerance: Tolerance) -> List<solver.Sample> {
  settings = solver.Settings { tolerance, max_steps: 50_000 }
  solver.run(recipe.parse(text, 1000).batch, settings).samples
}

// Returns ten to a power that's drawn evenly from between these two.
pub fn draw_power(edit rng: random.Rng, from: F64, to: F64) -> F64 {
  10.0.pow(from + (to - from) * rng.float())
}

// Expects each value to a part in a million, plus 1e-11.
pub fn expect_all_near(found: [F64], wanted: [F64]) {
  for at, value in found {
    expect (value - wanted[at]).abs() <= 1e-6 * wanted[at].abs() + 1e-11
  }
}

pub fn is_close(found: F64, wanted: F64) -> Bool { (found - wanted).abs() <= 2e-7 * wanted.abs() }
