// Reads the rest of an `add` line, such as:
//   dose: 500 mL from 10 min to 70 min; B 2 mol/L; W 0.1 mol

import ./dosing { Addition, Portion }
import ./reading { Named, find_species, mistake, split_named }
import ./units

// `positions` gives each species' position by its name.
pub fn parse(text: Str, positions: Map<Text, Size>) -> Addition {
  usage = "expected 'add NAME: 100 mL at 90 min' or 'add NAME: 1 L from 10 min to 70 min'"
  Named { name, parts } = split_named(text, "an addition", usage)
  (start, end) = match parts[0] {
    [_, _, "at", time, unit] => (units.seconds(time, unit), units.seconds(time, unit))
    [_, _, "from", first, first_unit, "to", last, last_unit] =>
      flow_times(units.seconds(first, first_unit), units.seconds(last, last_unit))
    else => fail mistake(usage)
  }

  var whole = Portion { liters: units.liters(parts[0][0], parts[0][1]) }
  for part in parts[1..] { add_species(edit whole, part, positions) }
  Addition { name, whole, start, end }
}

fn flow_times(start: F64, end: F64) -> (F64, F64) {
  if end <= start { fail mistake("a flow has to end later than it starts") }
  (start, end)
}

fn add_species(edit portion: Portion, words: [Str], positions: Map<Text, Size>) {
  [name, number, unit] =
    words else fail mistake("expected a species like '; B 2 mol/L' or '; B 0.1 mol'")
  species = find_species(name, positions)
  if portion.moles.has(species) { fail mistake("'{name}' is listed twice") }
  portion.moles[species] = units.moles(number, unit, portion.liters)
}
