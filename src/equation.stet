// Reads a reaction, such as `dimerize: 2 A <=> B; k 0.1 at 25 C Ea 60 kJ/mol; reverse k 1e-3`.

import ./arrhenius { RateConstant }
import ./network { Reaction, Term }
import ./units { mistake }

// `positions` gives each species' position by its name.
pub fn parse(text: Str, positions: Map<Text, Size>) -> Reaction {
  (label, some(body)) =
    text.cut(':') else fail mistake("expected 'reaction NAME: A + B -> C; k NUMBER'")
  [name] = label.words().list() else fail mistake("a reaction's name is one word, before the colon")

  parts = body.split(';').map(part => part.words().list())
  equation = parts[0]
  arrow = equation.find_where(word => word is "->" | "<=>")
    else fail mistake("expected -> or <=>, with a space on each side")

  var reaction = Reaction {
    name,
    reactants: parse_side(equation[..arrow], positions),
    products: parse_side(equation[arrow + 1..], positions),
    forward: parse_rate(parts.get(1) else fail mistake("expected a rate, as in '; k 0.1'")),
  }

  if equation[arrow] == "<=>" {
    if parts.size != 3 or parts[2].first() != "reverse" {
      fail mistake("a reaction with <=> has two rates, as in '; k 0.1; reverse k 0.2'")
    }

    reaction.backward = parse_rate(parts[2][1..])
  } else if parts.size != 2 {
    fail mistake("a reaction with -> has one rate")
  }

  reaction
}

pub fn find_species(name: Str, positions: Map<Text, Size>) -> Size {
  positions.get(name) else fail mistake("there's no species named '{name}'")
}

fn parse_side(words: [Str], positions: Map<Text, Size>) -> List<Term> {
  var terms = List<Term>()
  for written in words.split_where(word => word == "+") {
    terms.push(match written {
      [name] => Term { coefficient: 1, species: find_species(name, positions) }
      [number, name] => Term {
        coefficient: parse_coefficient(number),
        species: find_species(name, positions),
      }
      else => fail mistake("expected each side of the reaction to look like 'A + 2 B'")
    })
  }

  terms
}

fn parse_coefficient(text: Str) -> u16 {
  if text.to_u64() is some(number) and 1 <= number <= u16.max_value() { return u16(number) }
  fail mistake("'{text}' isn't a coefficient, which is a whole number from 1 to 65,535")
}

fn parse_rate(words: [Str]) -> RateConstant {
  match words {
    ["k", value] => RateConstant { value: units.amount(value) }
    ["k", value, "at", degrees, scale, "Ea", energy, unit] => RateConstant {
      value: units.amount(value),
      reference_kelvin: units.kelvin(degrees, scale),
      activation_energy: units.joules_per_mole(energy, unit),
    }
    ["A", value, "Ea", energy, unit] => RateConstant {
      value: units.amount(value),
      activation_energy: units.joules_per_mole(energy, unit),
    }
    else => fail mistake(
      "expected a rate like 'k 0.1', 'k 0.1 at 25 C Ea 60 kJ/mol' or 'A 1e9 Ea 60 kJ/mol'"
    )
  }
}
