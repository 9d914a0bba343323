// Reads the numbers in a recipe, and converts them to seconds, kelvin, liters, moles and J/mol.

import printf
import ./reading { mistake }

pub const zero_celsius = 273.15

pub table TimeUnit | seconds: F64 {
  ns               | 1e-9
  us               | 1e-6
  ms               | 1e-3
  s                | 1.0
  min              | 60.0
  h                | 3600.0
}

// Reads a number that can't be negative.
pub fn amount(number: Str) -> F64 {
  value = scaled(number, 1.0)
  if value < 0.0 { fail mistake("'{number}' can't be negative") }
  value.abs()  // This takes the sign off -0.
}

pub fn seconds(number: Str, unit: Str) -> F64 {
  known = TimeUnit.from_name(unit)
    else fail mistake("'{unit}' isn't a unit of time: use ns, us, ms, s, min or h")
  tidy(in_range(amount(number) * known.seconds, number))
}

// Rounds a time to 14 digits, so that equal times compare equal, such as 3 * 0.1 s and 0.3 s.
pub fn tidy(time: F64) -> F64 {
  printf.parse_double(printf.format_double(time, 'e', 13)).value
}

pub fn kelvin(number: Str, unit: Str) -> F64 {
  value = match unit {
    "K" => scaled(number, 1.0)
    "C" | "°C" => scaled(number, 1.0) + zero_celsius
    else => fail mistake("'{unit}' isn't a unit of temperature: use C or K")
  }

  if value <= 0.0 { fail mistake("{number} {unit} isn't above absolute zero") }
  value
}

pub fn liters(number: Str, unit: Str) -> F64 {
  match unit {
    "L" => amount(number)
    "mL" => amount(number) / 1000.0
    else => fail mistake("'{unit}' isn't a unit of volume: use L or mL")
  }
}

// Reads how much of a species there is in an addition of the given volume.
pub fn moles(number: Str, unit: Str, volume: F64) -> F64 {
  match unit {
    "mol" => amount(number)
    "mol/L" if volume > 0.0 => in_range(amount(number) * volume, number)
    "mol/L" => fail mistake("an addition with no volume is a solid, so give its species in mol")
    else => fail mistake("'{unit}' isn't a unit of amount: use mol/L or mol")
  }
}

pub fn joules_per_mole(number: Str, unit: Str) -> F64 {
  match unit {
    "J/mol" => scaled(number, 1.0)
    "kJ/mol" => scaled(number, 1000.0)
    "kcal/mol" => scaled(number, 4184.0)
    else => fail mistake("'{unit}' isn't a unit of energy: use J/mol, kJ/mol or kcal/mol")
  }
}

fn scaled(number: Str, scale: F64) -> F64 {
  value = number.to_float() else fail mistake("'{number}' isn't a number")
  in_range(value * scale, number)
}

fn in_range(value: F64, number: Str) -> F64 {
  if not value.is_finite() { fail mistake("'{number}' is too large") }
  value
}
