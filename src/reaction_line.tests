const positions: Map<Text, Size> = Map.of_pairs([("A", 0), ("H+", 1), ("1,4-diol", 2)])

fn complaint(text: Str) -> Text {
  _ = parse(text, positions) catch e { return e.message }
  "accepted"
}

test "a reversible reaction is read with both of its rates" {
  text = "join: 2 A + H+ <=> 1,4-diol; k 0.5 at 300 K Ea 60 kJ/mol; reverse A 1e9 Ea 7 J/mol"
  expect parse(text, positions) == Reaction {
    name: "join",
    reactants: [Term { coefficient: 2, species: 0 }, Term { coefficient: 1, species: 1 }],
    products: [Term { coefficient: 1, species: 2 }],
    forward: RateConstant { value: 0.5, reference_kelvin: 300.0, activation_energy: 6e4 },
    backward: RateConstant { value: 1e9, activation_energy: 7.0 },
  }

  expect parse("r: A -> H+; k 2", positions).backward is none
}

test "each mistake is named" {
  expect complaint("A -> A; k 1").contains("reaction NAME:")
  expect complaint(each(": A -> A; k 1", "a b: A -> A; k 1")).contains("one word")
  expect complaint("r: A->A; k 1").contains("a space on each side")
  expect complaint(each("r: -> A; k 1", "r: A ->; k 1", "r: A + -> A; k 1", "r: A -> A -> A; k 1"))
    .contains("'A + 2 B'")
  expect complaint("r: {each("0", "0.5", "-1", "65536")} A -> A; k 1")
    .contains("isn't a coefficient")
  expect complaint("r: A -> B; k 1") == "there's no species named 'B'"
  expect complaint(each("r: A -> A", "r: A -> A;", "r: A -> A; k 1 Ea 5 J/mol"))
    .contains("expected a rate")
  expect complaint("r: A -> A; k -1") == "'-1' can't be negative"
  expect complaint("r: A -> A; k 1; reverse k 1").contains("has one rate")
  expect complaint("r: A <=> A; k 1{each("", ";", "; k 1")}").contains("has two rates")
}

test "orders follow any form of rate, in any sequence" {
  rate = each("k 2", "k 2 at 25 C Ea 5 kJ/mol", "A 2 Ea 5 kJ/mol")
  plain = "r: A + H+ + 2 A -> 1,4-diol; {rate}"
  orders = each("; order A 65535; order H+ 0", ";order H+ 0 ;order A 65535")
  expect parse("{plain}{orders}", positions)
    == Reaction { ..parse(plain, positions), orders: Map.of_pairs([(0, 65535), (1, 0)]) }
}

test "each mistake in an order is named" {
  start = "r: A -> H+; k 1; order"
  expect complaint("{start} H+ 1") == "'H+' can't have an order, since it isn't on the left"
  expect complaint("{start} B 1") == "there's no species named 'B'"
  expect complaint("{start} A {each(0, 1)}; order A 1") == "'A' already has an order"
  expect complaint("{start} A {each("0.5", "-1", "65536", "1.0", "+1", "two")}")
    .contains("isn't an order")
  expect complaint("{start}{each("", " A", " A 1 2", " A 1;", " A 1; k 1")}")
    .contains("as in '; order A 1'")
}

test "an order can't come before the rate, or be on a reversible reaction" {
  expect complaint("r: A -> H+; order A 1{each("", "; k 1")}").contains("expected a rate")
  expect complaint("r: A <=> H+; k 1; {each("reverse k 1; order A 1", "order A 1; reverse k 1")}")
    == "a reaction with <=> can't have orders, so write it as two with ->"
}
