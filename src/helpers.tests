import random
import ./arrhenius { RateConstant }
import ./formula
import ./network { Network, Reaction, Species, Term }

// Returns a network in which each species is named by its formula.
pub fn network_of(formulas: [Str], reactions: [Reaction] = []) -> Network {
  var built = Network(formulas.map(text => Species { name: text, formula: formula.parse(text) }))
  for listed in reactions { built.add(listed) }
  built
}

// Each side is a list of (coefficient, species).
pub fn reaction(left: [(u16, Size)], right: [(u16, Size)], k: F64, back: F64? = none) -> Reaction {
  Reaction {
    name: "test",
    reactants: left.map(((coefficient, species)) => Term { coefficient, species }),
    products: right.map(((coefficient, species)) => Term { coefficient, species }),
    forward: RateConstant { value: k },
    backward: back.map(value => RateConstant { value }),
  }
}

// Returns ten to a power that's drawn evenly from between these two.
pub fn draw_power(edit rng: random.Rng, from: F64, to: F64) -> F64 {
  10.0.pow(from + (to - from) * rng.float())
}

// Expects each value to a part in a million, plus 1e-11.
pub fn expect_all_near(found: [F64], wanted: [F64]) {
  for at, value in found {
    expect (value - wanted[at]).abs() <= 1e-6 * wanted[at].abs() + 1e-11
  }
}
