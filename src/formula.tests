fn spelled_out(text: Str) -> Text {
  formula = parse(text)
  "{formula.atoms.map((element, count) => "{element}:{count}").join(" ")} {formula.charge}"
}

test "atoms are added up, through brackets" {
  expect spelled_out("CH3COOH") == "C:2 H:4 O:2 0"
  expect spelled_out("CoCO") == "Co:1 C:1 O:1 0"
  expect spelled_out("Ca(OH)2") == "Ca:1 O:2 H:2 0"
  expect spelled_out("Fe4[Fe(CN)6]3") == "Fe:7 C:18 N:18 0"
  expect spelled_out("Boc2O") == "Boc:2 O:1 0"
}

test "a charge follows a caret" {
  expect spelled_out("NH4^+") == "N:1 H:4 1"
  expect spelled_out("SO4^2-") == "S:1 O:4 -2"
  expect parse(
    each("Fe3+", "H^", "H^2", "H^+2", "H^-2-", "H^++", "H^3000000000+")
  ) fails :bad_charge
}

test "malformed formulas are refused" {
  expect parse(each("", "^+", "h2o", "2H", "H()", "Hé")) fails :expected_atom
  expect parse(each("(H", "H)", "(H]")) fails :unmatched_bracket
  expect parse(each("H0", "C02", "H4294967296", "H4294967295H", "(H65536)65536")) fails :bad_count
}

test "a repeated group equals its atoms written out" (carbons: u8, repeats: u8) {
  group = "C{Int(carbons) + 1}HCl"
  expect parse("N({group}){Int(repeats) + 1}") == parse("N{group.repeat(Int(repeats) + 1)}")
}

test "any text is refused or has atoms" (text: Text) {
  formula = parse(text) catch _ { return }
  expect not formula.atoms.is_empty()
}
