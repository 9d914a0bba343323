// Reads the rest of a `reaction` line, such as either of these:
//   dimerize: 2 A <=> B; k 0.1 at 25 C Ea 60 kJ/mol; reverse k 1e-3
//   decompose: 2 H2O2 -> 2 H2O + O2; k 1e-4; order H2O2 1

import ./arrhenius { RateConstant }
import ./network { Reaction, Term }
import ./reading { Named, find_species, mistake, split_named }
import ./units

// `positions` gives each species' position by its name.
pub fn parse(text: Str, positions: Map<Text, Size>) -> Reaction {
  usage = "expected 'reaction NAME: A + B -> C; k NUMBER'"
  Named { name, parts } = split_named(text, "a reaction", usage)
  equation = parts[0]
  arrow = equation.find_where(word => word is "->" | "<=>")
    else fail mistake("expected -> or <=>, with a space on each side")

  var reaction = Reaction {
    name,
    reactants: parse_side(equation[..arrow], positions),
    products: parse_side(equation[arrow + 1..], positions),
    forward: parse_rate(parts.get(1) else fail mistake("expected a rate, as in '; k 0.1'")),
  }

  if equation[arrow] == "<=>" {
    if parts[2..].any(part => part.first() == "order") {
      fail mistake("a reaction with <=> can't have orders, so write it as two with ->")
    }

    if parts.size != 3 or parts[2].first() != "reverse" {
      fail mistake("a reaction with <=> has two rates, as in '; k 0.1; reverse k 0.2'")
    }

    reaction.backward = parse_rate(parts[2][1..])
  } else {
    for part in parts[2..] { add_order(edit reaction, part, positions) }
  }

  reaction
}

fn add_order(edit reaction: Reaction, words: [Str], positions: Map<Text, Size>) {
  ["order", name, number] = words
    else fail mistake("a reaction with -> has one rate, and then only orders, as in '; order A 1'")
  species = find_species(name, positions)
  if not reaction.reactants.any(term => term.species == species) {
    fail mistake("'{name}' can't have an order, since it isn't on the left")
  }

  if reaction.orders.has(species) { fail mistake("'{name}' already has an order") }
  reaction.orders[species] = parse_order(number)
}

fn parse_side(words: [Str], positions: Map<Text, Size>) -> List<Term> {
  var terms = List<Term>()
  for written in words.split_where(word => word == "+") {
    terms.push(match written {
      [name] => Term { coefficient: 1, species: find_species(name, positions) }
      [number, name] => Term {
        coefficient: parse_coefficient(number),
        species: find_species(name, positions),
      }
      else => fail mistake("expected each side of the reaction to look like 'A + 2 B'")
    })
  }

  terms
}

fn parse_coefficient(text: Str) -> u16 {
  if text.to_u64() is some(number) and 1 <= number <= u16.max_value() { return u16(number) }
  fail mistake("'{text}' isn't a coefficient, which is a whole number from 1 to 65,535")
}

fn parse_order(text: Str) -> u16 {
  if text.to_u64() is some(number) and number <= u16.max_value() { return u16(number) }
  fail mistake("'{text}' isn't an order, which is a whole number from 0 to 65,535")
}

fn parse_rate(words: [Str]) -> RateConstant {
  match words {
    ["k", value] => RateConstant { value: units.amount(value) }
    ["k", value, "at", degrees, scale, "Ea", energy, unit] => RateConstant {
      value: units.amount(value),
      reference_kelvin: units.kelvin(degrees, scale),
      activation_energy: units.joules_per_mole(energy, unit),
    }
    ["A", value, "Ea", energy, unit] => RateConstant {
      value: units.amount(value),
      activation_energy: units.joules_per_mole(energy, unit),
    }
    else => fail mistake(
      "expected a rate like 'k 0.1', 'k 0.1 at 25 C Ea 60 kJ/mol' or 'A 1e9 Ea 60 kJ/mol'"
    )
  }
}
