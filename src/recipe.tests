import random
import ./drawn_reaction { Slip, elements }

const lines: List<Text> = [
  "reaction split: acid -> H+ + Cl-; k 1  # before its species",
  "species acid HCl 0.5 mol/L",
  "species H+ H^+",
  "species\tCl- Cl^-",
  "temperature 300 K at 0 s",
  "sample every 0.1 s until 0.35 s",
  "product H+",
  "limit acid + Cl- <= 2.5% of product",
]

fn with_line(extra: Str) -> Text { "{lines.join("\n")}\n{extra}" }

fn complaint(text: Str) -> Text {
  _ = parse(text, 1000) catch e { return "{e.line else 0}: {e.message}" }
  "accepted"
}

test "a recipe is read in any order, with comments and either line ending" {
  recipe = parse("\u{feff}\n# A title\n{lines.join(each("\n", "\r\n"))}", 1000)
  expect recipe.batch.network.species.map(species => species.name) == ["acid", "H+", "Cl-"]
  expect recipe.batch.initial == [0.5, 0.0, 0.0]
  expect recipe.goal == Goal { product: 1, impurities: [0, 2], limit: :percent_of_product(2.5) }
}

test "sample times are merged, and include the start and the end" {
  recipe = parse(with_line("sample at 300 ms\nsample at 1 us\nsample at 0 h"), 1000)
  expect recipe.batch.schedule.times == [0.0, 1e-6, 0.1, 0.2, 0.3, 0.35]
}

test "regular samples fall on each multiple of the gap, and on the end" (gap: u8, end: u8) {
  sample_line = "sample every {Int(gap) + 1}e-2 s until {end}e-2 s"
  text = (lines[..5] + [sample_line] + lines[6..]).join("\n")
  wanted =
    List.filled_by(Int(end) + 1, at => at).filter(at => at % (Int(gap) + 1) == 0 or at == end)
  expect parse(text, 1000).batch.schedule.times == wanted.map(at => F64(at) / 100.0)
}

test "the samples of all lines count toward the limit on steps" {
  many = "sample every 1 s until 600 s"
  expect complaint(with_line(many)) == "accepted"
  expect complaint(with_line("{many}\nsample every 1 h until 600 h"))
    .starts_with("10: this many samples")
}

test "an unbalanced reaction is refused at its line" {
  expect complaint(with_line("reaction r: acid -> H+; k 1"))
    == "9: 'r' doesn't balance: the count of Cl is 1 on the left and 0 on the right"
  expect complaint(with_line("species Cl Cl\nreaction r: Cl- -> Cl; k 1"))
    == "10: 'r' doesn't balance: the charge is -1 on the left and 0 on the right"
}

test "a drawn reaction's text is accepted exactly when it balances" (seed: u64, slip: Slip) {
  var rng = random.new(seed)
  drawn = drawn_reaction.draw(edit rng, slip)
  (arrow, rates) = if rng.chance(0.5) { ("->", "k 1") } else { ("<=>", "k 1; reverse k 2") }
  equation_line = "reaction r: {drawn.left.text} {arrow} {drawn.right.text}; {rates}"
  var shuffled = lines + drawn.species_lines + [equation_line]
  rng.shuffle(edit shuffled)
  line = 1 + (shuffled.find(equation_line) else panic("it was just added"))

  var totals: List<(Text, Int, Int)> = [("charge", drawn.left.charge, drawn.right.charge)]
  for at, element in elements {
    totals.push(("count of {element}", drawn.left.atoms[at], drawn.right.atoms[at]))
  }

  true_complaints = totals
    .filter(((_, left, right)) => left != right)
    .map(((what, left, right)) => {
      "{line}: 'r' doesn't balance: the {what} is {left} on the left and {right} on the right"
    })

  found = complaint(shuffled.join("\n"))
  if true_complaints.is_empty() {
    expect found == "accepted"
  } else {
    expect slip != :no_slip and true_complaints.has(found)
  }
}

test "each other mistake is refused at its line" {
  for (line, wanted) in [
    ("stir fast", "expected species,"),
    ("species a\u{1b} C", "this line has a control"),
    ("species x C 1 mol/L# note", "'#' can't be part of a word"),
    ("species x#1 C # note", "'#' can't be part of a word"),
    ("sample at 1 s\u{c}# note", "'#' can't be part of a word"),
    ("species acid HBr", "there's already a species"),
    ("species + C", "'+' can't be a name"),
    ("species x Fe3+", "'Fe3+' isn't a formula"),
    ("species x C 1", "expected 'species"),
    ("species x C -1 mol/L", "'-1' can't be negative"),
    ("reaction split: acid -> acid; k 1", "there's already a reaction"),
    ("temperature 20 C", "expected 'temperature"),
    ("sample every 0 s until 1 s", "the time between"),
    ("sample every 1e-300 s until 1e300 s", "this many samples"),
    ("volume 2", "expected 'volume"),
    ("volume 0 mL", "the starting volume has to be above zero"),
    ("volume -1 L", "'-1' can't be negative"),
    ("product acid", "there's already a product"),
    ("limit acid <= 1 mol/L", "there's already a limit"),
  ] {
    expect complaint(with_line(line)).starts_with("9: {wanted}")
  }
}

test "the volume is given once" {
  expect complaint(with_line("volume 1 L\nvolume 1 L")) == "10: there's already a volume"
}

test "an addition needs a volume somewhere in the recipe, and a name of its own" {
  rinse = "add rinse: 1 L at 1 s"
  expect complaint("{rinse}\n{with_line("volume 1 L")}") == "accepted"
  expect complaint(with_line(rinse)).starts_with("9: an addition needs a 'volume' line")
  expect complaint(with_line("{rinse}\nvolume 1 L\nadd rinse: 2 L at 2 s"))
    == "11: there's already an addition named 'rinse'"
}

test "temperatures start at time 0 and go forward" {
  expect complaint("temperature 20 C at 1 s").starts_with("1: the first temperature")
  expect complaint(with_line("temperature 9 C at 2 h\ntemperature 9 C at 1 h"))
    .starts_with("10: temperatures")
}

test "a limit names each impurity once, and not the product" {
  start = lines[..7].join("\n")
  expect parse("{start}\nlimit acid <= 0.1 mol/L", 1000).goal.limit == :concentration(0.1)
  expect parse("{start}\nlimit acid <= 3 % of product", 1000).goal.limit == :percent_of_product(3.0)
  expect complaint("{start}\nlimit acid + acid <= 1 mol/L") == "8: 'acid' is listed twice"
  expect complaint("{start}\nlimit H+ <= 1 mol/L") == "0: the product can't also be an impurity"
  expect complaint("{start}\nlimit {each("<= 1 mol/L", "acid <= 1 of product")}")
    .starts_with("8: expected")
}

test "a missing line is named" {
  left_out = lines[each(0, 4, 5, 6, 7)]
  expect complaint(lines.filter(line => line != left_out).join("\n"))
    == "0: the recipe has no '{left_out.cut(' ').0}' line"
}

test "no damaged word makes the reader panic" (position: u8, word: Text) {
  var words = lines.join(" \n ").split(' ').map(part => "{part}")
  words[Int(position) % words.size] = word
  _ = complaint(words.join(" "))
}
