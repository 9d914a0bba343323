import ./reading { Mistake }

test "equal times in different units are equal" {
  expect seconds("1.1", "h") == seconds("66", "min")
  expect seconds("700", "ms") == 0.7
  expect seconds("5000", "ns") == seconds("5", "us")
  expect tidy(3.0 * 0.1) == 0.3
  expect tidy(F64.max_value()).is_finite()
}

test "temperatures and energies are converted" {
  expect kelvin("25", each("C", "°C")) == kelvin("298.15", "K")
  expect joules_per_mole("-2", "kJ/mol") == joules_per_mole("-2000", "J/mol")
  expect joules_per_mole("10", "kcal/mol") == 41_840.0
}

test "volumes are converted, and need a known unit" {
  expect liters("700", "mL") == 0.7 and liters("0.7", "L") == 0.7
  expect liters("1", each("l", "ml", "mol")) fails Mistake { .. }
}

test "numbers that make no physical sense are refused" {
  expect amount(each("-1", "nan", "inf", "1e999", "1,5", "")) fails Mistake { .. }
  expect seconds(each("-1", "1e308"), "h") fails Mistake { .. }
  expect seconds("1", "m") fails Mistake { .. }
  expect kelvin("-273.15", each("C", "K", "F")) fails Mistake { .. }
  expect joules_per_mole("1e308", each("kJ/mol", "eV")) fails Mistake { .. }
}
