// Rate laws and their exact derivatives, built from a network's reaction list.
// Concentrations are in mol/L, and rates in mol/(L s).

import ./arrhenius { RateConstant }
import ./linear { Pattern }
import ./network { Network, Reaction, Term }

// A reaction can't go on using a reactant of order 0 once there's none. So below this
// concentration, its rate falls in proportion to what's left, and it only keeps up with what
// arrives. That's less than a molecule in 1,000 cubic meters.
pub const last_trace = 1e-30

// A scaled concentration to a power, in a rate law. One of order 0 is left out, since it's
// always 1.
data Factor { species: Size, order: u16, scale: F64 = 1.0 }

// A species that a reaction uses up at order 0.
pub type Need { pub readonly reaction: Size, pub readonly species: Size, direction: Size }

// One direction of a reaction. `sign` is 1 for the forward one, and -1 for the backward one.
type Direction { reaction: Size, sign: F64, constant: RateConstant, factors: List<Factor> }

// How many moles of a species a mole of reaction makes. It's negative for one that's used up.
pub data Change { species: Size, moles: F64 }

pub type Kinetics {
  directions: List<Direction>,
  pub readonly changes: List<List<Change>>,  // by reaction
  pub readonly needs: List<Need>,
  pub readonly pattern: Pattern,  // where the Jacobian can be nonzero
}

// The derivative of a reaction's rate by a concentration. Entries for the same pair add up.
pub data Partial { reaction: Size, species: Size, value: F64 }

pub data Derivatives { by_concentration: List<Partial>, by_kelvin: List<F64> }

spec fn moles_in(side: [Term], species: Size) -> Int {
  side.sum(term => if term.species == species { Int(term.coefficient) } else { 0 })
}

// This reads the equation alone, so no order has a say in it.
spec fn made_by(reaction: Reaction, species: Size) -> Int {
  moles_in(reaction.products, species) - moles_in(reaction.reactants, species)
}

spec fn power_in(factors: [Factor], species: Size) -> Int {
  factors.sum(factor => if factor.species == species { Int(factor.order) } else { 0 })
}

pub fn Kinetics.new(network: Network) -> Kinetics {
  changes = network.reactions.map(net_changes)
  var directions = List<Direction>(), needs = List<Need>()
  for reaction, listed in network.reactions {
    for change in changes[reaction] {
      if change.moles < 0.0 and listed.orders.get(change.species) is some(0) {
        needs.push(Need { reaction, species: change.species, direction: directions.size })
      }
    }

    directions.push(Direction {
      reaction,
      sign: 1.0,
      constant: listed.forward,
      factors: factors_of(listed.reactants, listed.orders),
    })

    if listed.backward is some(constant) {
      factors = factors_of(listed.products, Map())
      directions.push(Direction { reaction, sign: -1.0, constant, factors })
    }
  }

  var places = List<(Size, Size)>()
  for direction in directions {
    for factor in direction.factors {
      for change in changes[direction.reaction] { places.push((change.species, factor.species)) }
    }
  }

  for need in needs {
    for change in changes[need.reaction] { places.push((change.species, need.species)) }
  }

  Kinetics { directions, changes, needs, pattern: Pattern(network.species.size, places) }
}

// Returns the reactants of order 0 that are at or below a concentration.
pub fn Kinetics.scarce_in(self, concentrations: [F64], most: F64) -> Set<Size> {
  var scarce = Set<Size>()
  for need in @needs {
    if concentrations[need.species] <= most { scarce.add(need.species) }
  }

  scarce
}

// Returns the rate laws that hold while these species are down to their last trace.
pub fn Kinetics.rationed(self, scarce: Set<Size>) -> Kinetics {
  var slowed = copy self
  for need in @needs {
    if not scarce.has(need.species) { continue }
    slowed.directions[need.direction].factors.push(Factor {
      species: need.species,
      order: 1,
      scale: 1.0 / last_trace,
    })
  }

  slowed
}

// An order stands in for all of its species' terms. Any other term has its coefficient as its
// order.
fn factors_of(side: [Term], orders: Map<Size, u16>) -> List<Factor> {
  claim every species: Size {
    power_in(result, species)
      == if orders.get(species) is some(order) { Int(order) } else { moles_in(side, species) }
  }

  var factors = List<Factor>()
  for at, term in side {
    invariant every species: Size {
      power_in(factors, species)
        == if orders.has(species) { 0 } else { moles_in(side[..at], species) }
    }

    if orders.has(term.species) { continue }
    factors.push(Factor { species: term.species, order: term.coefficient })
  }

  for species, order in orders {
    invariant every other: Size {
      power_in(factors, other)
        == if orders.get(other) is some(given) {
          if _rest.has(other) { 0 } else { Int(given) }
        } else {
          moles_in(side, other)
        }
    }

    if order > 0 { factors.push(Factor { species, order }) }
  }

  factors
}

// A catalyst is left out, so that rounding can't change how much of it there is.
fn net_changes(reaction: Reaction) -> List<Change> {
  claim every change in result {
    identical(change.moles, F64(made_by(reaction, change.species)))
  }

  claim every species: Size {
    result.any(change => change.species == species) == (made_by(reaction, species) != 0)
  }

  var net = Map<Size, Int>()
  for at, term in reaction.reactants {
    invariant every species: Size {
      (net.get(species) else 0) == -moles_in(reaction.reactants[..at], species)
    }

    net.get_or_insert(term.species, 0) -= term.coefficient
  }

  for at, term in reaction.products {
    invariant every species: Size {
      (net.get(species) else 0)
        == moles_in(reaction.products[..at], species) - moles_in(reaction.reactants, species)
    }

    net.get_or_insert(term.species, 0) += term.coefficient
  }

  net.retain((_, moles) => moles != 0)
  prove every species, moles in net { moles == made_by(reaction, species) }
  net.map((species, moles) => Change { species, moles: F64(moles) })
}

// Returns each reaction's forward rate less its backward rate.
pub fn Kinetics.net_rates(self, concentrations: [F64], kelvin: F64) -> List<F64> {
  var rates = List.filled(@changes.size, 0.0)
  for direction in @directions {
    rates[direction.reaction] += direction.sign * direction.rate(concentrations, kelvin)
  }

  rates
}

// Returns each reaction's forward rate plus its backward rate.
pub fn Kinetics.gross_rates(self, concentrations: [F64], kelvin: F64) -> List<F64> {
  var rates = List.filled(@changes.size, 0.0)
  for direction in @directions {
    rates[direction.reaction] += direction.rate(concentrations, kelvin)
  }

  rates
}

// Returns the most times that any rate constant halves between two temperatures, or 0 if none
// falls.
pub fn Kinetics.most_halvings(self, from_kelvin: F64, to_kelvin: F64) -> F64 {
  var most = 0.0
  for direction in @directions {
    most = max(most, direction.constant.halvings(from_kelvin, to_kelvin))
  }

  most
}

// Returns the derivatives of the net rates.
pub fn Kinetics.derivatives(self, concentrations: [F64], kelvin: F64) -> Derivatives {
  var by_concentration = List<Partial>(), by_kelvin = List.filled(@changes.size, 0.0)
  for direction in @directions {
    factors = direction.factors
    by_kelvin[direction.reaction] += direction.sign * direction.constant.slope_at(kelvin)
      * product_of(factors, concentrations)

    // This is the product rule. Dividing the rate by a concentration would break down at zero.
    k = direction.sign * direction.constant.at(kelvin)
    for at, factor in factors {
      order = Int(factor.order)
      own = F64(order) * factor.scale * factor.base(concentrations).powi(order - 1)
      others =
        product_of(factors[..at], concentrations) * product_of(factors[at + 1..], concentrations)
      by_concentration.push(Partial {
        reaction: direction.reaction,
        species: factor.species,
        value: k * own * others,
      })
    }
  }

  Derivatives { by_concentration, by_kelvin }
}

// Returns the net rates in mol/s once a liter with these concentrations is diluted to `liters`.
pub fn Kinetics.diluted_rates(self, concentrations: [F64], kelvin: F64, liters: F64) -> List<F64> {
  if liters == 1.0 { return @net_rates(concentrations, kelvin) }
  @net_rates(concentrations.map(amount => amount / liters), kelvin).map(rate => rate * liters)
}

// Returns the derivatives of the diluted rates by the volume, at one liter. A rate of order n goes
// as the volume to the power 1 - n.
pub fn Kinetics.by_volume(self, concentrations: [F64], kelvin: F64) -> List<F64> {
  var slopes = List.filled(@changes.size, 0.0)
  for direction in @directions {
    order = direction.factors.sum(factor => Int(factor.order))
    slopes[direction.reaction] += direction.sign * F64(1 - order)
      * direction.rate(concentrations, kelvin)
  }

  slopes
}

// Returns how much each species changes when the given amounts pass through the reactions, and
// `fed` of it flows in.
//
// Fast reactions that undo each other can pass huge amounts, which would swamp a slow reaction's
// share of a plain sum. So this keeps what each addition rounds off (Knuth's two-sum).
pub fn Kinetics.change_from(self, extents: [F64], take fed: List<F64>) -> List<F64> {
  var rounded_off = List.filled(fed.size, 0.0), sums = fed
  for reaction, extent in extents {
    for change in @changes[reaction] {
      term = change.moles * extent
      before = sums[change.species]
      after = before + term
      kept = after - before
      sums[change.species] = after
      rounded_off[change.species] += (before - (after - kept))
        + (term - kept)
        + change.moles.mul_add(extent, -term)
    }
  }

  for species, lost in rounded_off { sums[species] += lost }
  sums
}

fn Direction.rate(self, concentrations: [F64], kelvin: F64) -> F64 {
  @constant.at(kelvin) * product_of(@factors, concentrations)
}

fn product_of(factors: [Factor], concentrations: [F64]) -> F64 {
  var product = 1.0
  for factor in factors { product *= factor.base(concentrations).powi(factor.order) }

  product
}

fn Factor.base(self, concentrations: [F64]) -> F64 { @scale * concentrations[@species] }
