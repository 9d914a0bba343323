// The species in a vessel and the reactions between them. A Network can't hold a reaction that
// doesn't balance.

import ./arrhenius { RateConstant }
import ./formula { Formula }

pub data Species { name: Text, formula: Formula }

// `species` is a position in the network's list.
pub data Term { species: Size, coefficient: u16 }

// `orders` has the forward rate's power of each reactant that doesn't just take its coefficient.
pub data Reaction {
  name: Text,
  reactants: List<Term>,
  products: List<Term>,
  forward: RateConstant,
  backward: RateConstant? = none,
  orders: Map<Size, u16> = Map(),
}

pub type Conserved = atom(Text) | charge
pub data Imbalance { of: Conserved, left: i128, right: i128 }

pub type Network { pub readonly species: List<Species>, pub readonly reactions: List<Reaction> }
  claim every reaction in @reactions { balances(@species, reaction.reactants, reaction.products) }

spec fn atoms_in(species: [Species], side: [Term], element: Text) -> Int {
  side.sum(term => {
    if species.get(term.species) is some(named) {
      Int(term.coefficient) * Int(named.formula.atoms.get(element) else 0)
    } else {
      0
    }
  })
}

spec fn charge_in(species: [Species], side: [Term]) -> Int {
  side.sum(term => {
    if species.get(term.species) is some(named) {
      Int(term.coefficient) * Int(named.formula.charge)
    } else {
      0
    }
  })
}

spec fn balances(species: [Species], reactants: [Term], products: [Term]) -> Bool {
  charge_in(species, reactants) == charge_in(species, products) and every element: Text {
    atoms_in(species, reactants, element) == atoms_in(species, products, element)
  }
}

pub fn Network.new(take species: List<Species>) -> Network { Network { species, reactions: [] } }

// Adds a reaction, or fails with the first Imbalance that it has.
pub fn Network.add(edit self, reaction: Reaction) {
  require every term in reaction.reactants { term.species < @species.size }
  require every term in reaction.products { term.species < @species.size }
  claim succeeds == balances(@species, reaction.reactants, reaction.products)
  claim identical(@reactions, if succeeds { old @reactions + [reaction] } else { old @reactions })

  if find_imbalance(@species, reaction.reactants, reaction.products) is some(imbalance) {
    fail imbalance
  }

  @reactions.push(reaction)
}

fn find_imbalance(species: [Species], reactants: [Term], products: [Term]) -> Imbalance? {
  claim (result is none) == balances(species, reactants, products)

  differing = differing_element(species, reactants, products)
    else differing_element(species, products, reactants)
  if differing is some(element) {
    return Imbalance {
      of: :atom(element),
      left: count_atoms(species, reactants, element),
      right: count_atoms(species, products, element),
    }
  }

  left = count_charge(species, reactants)
  right = count_charge(species, products)
  if left != right { Imbalance { of: :charge, left, right } } else { none }
}

// Returns an element of `side` that `other` has a different number of.
fn differing_element(species: [Species], side: [Term], other: [Term]) -> Text? {
  claim if result is some(element) {
    atoms_in(species, side, element) != atoms_in(species, other, element)
  } else {
    every element: Text {
      atoms_in(species, side, element) == 0
        or atoms_in(species, side, element) == atoms_in(species, other, element)
    }
  }

  for at, term in side {
    invariant every element: Text {
      atoms_in(species, side[..at], element) == 0
        or atoms_in(species, side, element) == atoms_in(species, other, element)
    }

    for element, _ in species[term.species].formula.atoms {
      if count_atoms(species, side, element) != count_atoms(species, other, element) {
        return element
      }
    }
  }

  none
}

fn count_atoms(species: [Species], side: [Term], element: Text) -> i128 {
  claim result == atoms_in(species, side, element)

  var total: i128 = 0
  for term in side {
    total += Int(term.coefficient) * Int(species[term.species].formula.count(element))
  }

  total
}

fn count_charge(species: [Species], side: [Term]) -> i128 {
  claim result == charge_in(species, side)

  var total: i128 = 0
  for term in side {
    total += Int(term.coefficient) * Int(species[term.species].formula.charge)
  }

  total
}
