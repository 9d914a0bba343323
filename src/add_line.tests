fn parsed(text: Str) -> Addition { parse(text, Map.of_pairs([("B", 0), ("W", 1)])) }

fn complaint(text: Str) -> Text {
  _ = parsed(text) catch e { return e.message }
  "accepted"
}

test "each species is a concentration in the addition, or its whole amount" {
  expect parsed("dose: 500 mL at 10 min; W 0.1 mol;B 3 mol/L") == Addition {
    name: "dose",
    whole: Portion { liters: 0.5, moles: Map.of_pairs([(0, 1.5), (1, 0.1)]) },
    start: 600.0,
    end: 600.0,
  }
}

test "a flow has a start and an end" {
  flow = parsed("dose: 0 L from 10 min to 1 h; B 1 mol")
  expect flow.start == 600.0 and flow.end == 3600.0
}

test "a solvent has no species, and a solid has no volume" {
  expect parsed("rinse: 2 L at 0 s").whole == Portion { liters: 2.0 }
  expect parsed("seed: 0 L at 0 s; W 2 mol").whole == Portion { moles: Map.of_pairs([(1, 2.0)]) }
}

test "each mistake is named" {
  for (text, wanted) in [
    ("1 L at 0 s", "expected 'add NAME"),
    ("a: at 0 s", "expected 'add NAME"),
    ("a: 1 L", "expected 'add NAME"),
    (": 1 L at 0 s", "an addition's name is one word"),
    ("a b: 1 L at 0 s", "an addition's name is one word"),
    ("a: 1 kg at 0 s", "'kg' isn't a unit of volume"),
    ("a: -1 L at 0 s", "'-1' can't be negative"),
    ("a: 1 L at -1 s", "'-1' can't be negative"),
    ("a: 1 L from -1 s to 1 s", "'-1' can't be negative"),
    ("a: 1 L from 1 s", "expected 'add NAME"),
    ("a: 1 L from 2 s to 1 s", "a flow has to end later"),
    ("a: 1 L from 66 min to 1.1 h", "a flow has to end later"),
    ("a: 1 L at 0 s; B -1 mol", "'-1' can't be negative"),
    ("a: 1 L at 0 s; B -1 mol/L", "'-1' can't be negative"),
    ("a: 1e9 L at 0 s; B 1e300 mol/L", "'1e300' is too large"),
    ("a: 1 L at 0 s;", "expected a species"),
    ("a: 1 L at 0 s; B 1", "expected a species"),
    ("a: 1 L at 0 s; B 1 g", "'g' isn't a unit of amount"),
    ("a: 1 L at 0 s; Q 1 mol", "there's no species named 'Q'"),
    ("a: 1 L at 0 s; B 0 mol; B 1 mol/L", "'B' is listed twice"),
    ("a: 0 mL at 0 s; B 0 mol/L", "an addition with no volume is a solid"),
  ] {
    expect complaint(text).starts_with(wanted)
  }
}
