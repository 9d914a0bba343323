// Draws reactions as text. Their atoms are counted as they're written, and never by the reader.

import random

// Some of these symbols begin with others, and CO isn't Co.
pub const elements: List<Text> = ["C", "Co", "O", "H", "Cl", "B", "Boc"]

// A formula, or a side of an equation. `atoms` has a count for each of the elements.
pub data Written { text: Text = "", atoms: [Int; 7] = [0; 7], charge: Int = 0 }

pub data DrawnReaction { species_lines: List<Text> = [], left: Written, right: Written }

// The smallest ways to be wrong. `wrong_atom` leaves the total number of atoms right.
pub type Slip = no_slip | extra_atom | wrong_atom | extra_charge | opposite_charge

pub fn draw(edit rng: random.Rng, slip: Slip) -> DrawnReaction {
  var species_lines = List<Text>()
  var left = draw_side(edit rng, edit species_lines)
  var right = draw_side(edit rng, edit species_lines)

  // One more species on each side evens them up. Both have a spare atom, so that neither is empty.
  var for_left = shortfall(left, right), for_right = shortfall(right, left)
  spare = rng.below(elements.size)
  other = (spare + rng.between(1, elements.size - 1)) % elements.size
  for_left.append(atom(spare), 1)
  for_right.append(atom(if slip == :wrong_atom { other } else { spare }), 1)
  if slip == :extra_atom { for_right.append(atom(other), 1) }
  for_right.charge = -right.charge + match slip {
    :extra_charge => left.charge + 1
    :opposite_charge => -left.charge
    else => left.charge
  }

  left.add_term(1, declare(for_left, edit species_lines), for_left)
  right.add_term(1, declare(for_right, edit species_lines), for_right)
  if rng.chance(0.5) { swap(edit left, edit right) }
  DrawnReaction { species_lines, left, right }
}

fn draw_side(edit rng: random.Rng, edit species_lines: List<Text>) -> Written {
  var side = Written {}
  for _ in 0..rng.between(1, 3) {
    var formula = draw_formula(edit rng, 3)
    if rng.chance(0.6) { formula.charge = rng.between(-12, 12) }
    name = declare(formula, edit species_lines)

    // A species may be named twice on a side.
    for _ in 0..rng.between(1, 2) { side.add_term(draw_count(edit rng, 300), name, formula) }
  }

  side
}

fn draw_formula(edit rng: random.Rng, depth: Int) -> Written {
  var formula = Written {}
  for _ in 0..rng.between(1, 3) {
    var part = atom(rng.below(elements.size))
    if depth > 0 and rng.chance(0.3) {
      part = draw_formula(edit rng, depth - 1)
      part.text = if rng.chance(0.5) { "({part.text})" } else { "[{part.text}]" }
    }

    formula.append(part, draw_count(edit rng, 12))
  }

  formula
}

fn draw_count(edit rng: random.Rng, most: Int) -> Int {
  if rng.chance(0.4) { 1 } else { rng.between(2, most) }
}

// Returns a formula for the atoms that `side` has fewer of than `other`.
fn shortfall(side: Written, other: Written) -> Written {
  var formula = Written {}
  for element, count in other.atoms {
    if count > side.atoms[element] { formula.append(atom(element), count - side.atoms[element]) }
  }

  formula
}

// Adds a line for a new species, and returns its name.
fn declare(formula: Written, edit species_lines: List<Text>) -> Text {
  sign = if formula.charge == 0 { "" } else if formula.charge > 0 { "+" } else { "-" }
  charge = if formula.charge == 0 { "" } else { "^{unless_one(formula.charge.abs())}{sign}" }
  name = "s{species_lines.size}{sign}"
  species_lines.push("species {name} {formula.text}{charge}")
  name
}

fn atom(element: Int) -> Written {
  var single = Written { text: elements[element] }
  single.atoms[element] = 1
  single
}

fn Written.append(edit self, part: Written, count: Int) {
  @text += "{part.text}{unless_one(count)}"
  @tally(part, count)
}

fn Written.add_term(edit self, coefficient: Int, name: Str, formula: Written) {
  if not @text.is_empty() { @text += " + " }
  @text += if coefficient == 1 { "{name}" } else { "{coefficient} {name}" }
  @tally(formula, coefficient)
}

fn Written.tally(edit self, part: Written, times: Int) {
  for element, count in part.atoms { @atoms[element] += times * count }
  @charge += times * part.charge
}

fn unless_one(count: Int) -> Text {
  if count == 1 { "" } else { "{count}" }
}
