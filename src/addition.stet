// Reads an addition, such as `dose: 500 mL at 10 min; B 2 mol/L; W 0.1 mol`.

import ./dosing { Addition, Portion }
import ./equation { find_species }
import ./units { mistake }

// `positions` gives each species' position by its name.
pub fn parse(text: Str, positions: Map<Text, Size>) -> Addition {
  usage = "expected 'add NAME: 100 mL at 90 min'"
  (label, some(body)) = text.cut(':') else fail mistake(usage)
  [name] =
    label.words().list() else fail mistake("an addition's name is one word, before the colon")

  parts = body.split(';').map(part => part.words().list())
  [volume, volume_unit, "at", time, unit] = parts[0] else fail mistake(usage)
  start = units.seconds(time, unit)

  var whole = Portion { liters: units.liters(volume, volume_unit) }
  for part in parts[1..] { add_species(edit whole, part, positions) }
  Addition { name, whole, start }
}

fn add_species(edit portion: Portion, words: [Str], positions: Map<Text, Size>) {
  [name, number, unit] =
    words else fail mistake("expected a species like '; B 2 mol/L' or '; B 0.1 mol'")
  species = find_species(name, positions)
  if portion.moles.has(species) { fail mistake("'{name}' is listed twice") }
  portion.moles[species] = units.moles(number, unit, portion.liters)
}
