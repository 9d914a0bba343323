import ./recipe
import ./solver
import ./tolerance { Tolerance }

fn report_of(text: Str) -> Report {
  parsed = recipe.parse(text, 100_000)
  Report(parsed, solver.run(parsed.batch), Tolerance {}.absolute)
}

// With x = k t, A = exp(-2x), B = 2 (exp(-x) - exp(-2x)) and C = (1 - exp(-x))^2.
fn series(k: F64, samples: Str, limit: Str) -> Report {
  report_of("""
    species A C4H8 1 mol/L
    species B C4H8
    species C C4H8
    reaction make: A -> B; k {2.0 * k}
    reaction spoil: B -> C; k {k}
    temperature 25 C at 0 s
    temperature 65 C at 40 min
    sample {samples}
    product B
    limit {limit}
    """)
}

// The count of steps is left out, since it changes whenever the solver is tuned.
fn Report.results(self) -> Text { @as_text(shows_steps: false) }

test "a batch of an hour is reported in minutes" {
  expect series(1.0 / 3600.0, "every 900 s until 1 h", "C <= 40% of product").results() == """
    Concentrations (mol/L)
    time/min   T/C         A         B          C  limit
           0  25.0         1         0          0  ok
          15  40.0  0.606531   0.34454  0.0489291  ok
          30  55.0  0.367879  0.477302   0.154818  ok <- stop
          45  65.0   0.22313  0.498473   0.278397  over
          60  65.0  0.135335  0.465088   0.399576  over

    Material through each reaction (mol/L)
    reaction  by 30 min  by 60 min
    make       0.632121   0.864665
    spoil      0.154818   0.399576

    Best stop: 30 min, with 0.477302 mol/L of B.
    The impurity is then 0.154818 mol/L, which meets C <= 40% of product.

    """
}

test "a batch of more than half a day is reported in hours" {
  expect series(1.0 / 108_000.0, "every 450 min until 15 h", "C <= 0.2 mol/L").results() == """
    Concentrations (mol/L)
    time/h   T/C         A         B          C  limit
         0  25.0         1         0          0  ok
       7.5  65.0  0.606531   0.34454  0.0489291  ok
        15  65.0  0.367879  0.477302   0.154818  ok <- stop

    Material through each reaction (mol/L)
    reaction   by 15 h
    make      0.632121
    spoil     0.154818

    Best stop: 15 h, with 0.477302 mol/L of B.
    The impurity is then 0.154818 mol/L, which meets C <= 0.2 mol/L.
    That's the last sample, so a longer batch may give more.

    """
}

test "the unit changes after 10 minutes, and after 12 hours" {
  for (end, shown) in [
    ("5 ms", "0.005 s"),
    ("10 min", "600 s"),
    ("603 s", "10.05 min"),
    ("12 h", "720 min"),
    ("723 min", "12.05 h"),
  ] {
    expect series(1e-6, "at {end}", "C <= 1 mol/L").advice().starts_with("Best stop: {shown}, ")
  }
}

test "a stop just after another sample isn't written as that sample's time" {
  advice = report_of("""
    species A C4H8 1 mol/L
    species B C4H8
    reaction make: A -> B; k 1e9 at 500 C Ea 200 kJ/mol
    temperature -50 C at 0 s
    temperature -50 C at 1 h
    temperature 500 C at 1 h
    sample at 1 h
    sample at 3600.00000001 s
    product B
    limit A <= 0.01 mol/L
    """)
    .advice()
  expect advice.starts_with("Best stop: 60.0000000002 min, ")
}

test "a better sample that only the solver's rounding puts over the limit isn't dropped in silence" {
  // All of X turns into I, so I nears the limit and never passes it.
  advice = report_of("""
    species A C4H8 1 mol/L
    species P C4H8
    species X N2 0.01 mol/L
    species I N2
    reaction make: A -> P; k 1e-3
    reaction spoil: X -> I; k 5
    temperature 25 C at 0 s
    sample every 10 min until 1 h
    product P
    limit I <= 0.01 mol/L
    """)
    .advice()
  expect advice.contains("60 min, with 0.972676 mol/L of P")
}

type Gap = Int where 1 <= it <= 90
type GapCount = Int where 1 <= it <= 8
type Hundredths = Int where 0 <= it <= 120

// A batch of `series` that ends at x = 2, with a limit on C or on A + C.
data Drawn {
  gap: Gap,
  unit: Unit,
  gaps: GapCount,
  limit: Hundredths,
  is_percent: Bool,
  limits_reagent: Bool,
}

table Unit | seconds: Int {
  s        | 1
  min      | 60
  h        | 3600
}

data Wanted { seconds: F64, product: F64, impurity: F64, is_allowed: Bool }

fn Drawn.report(self) -> Report {
  names = if @limits_reagent { "A + C" } else { "C" }
  most = if @is_percent { "{@limit}% of product" } else { "{@limit}e-2 mol/L" }
  series(
    2.0 / F64(@gaps * @gap * @unit.seconds),
    "every {@gap} {@unit.name} until {@gaps * @gap} {@unit.name}",
    "{names} <= {most}",
  )
}

fn Drawn.by_formula(self, at: Int) -> Wanted {
  decay = (-2.0 * F64(at) / F64(@gaps)).exp()
  product = 2.0 * (decay - decay * decay)
  impurity = if @limits_reagent { 1.0 - product } else { (1.0 - decay).powi(2) }
  most = F64(@limit) / 100.0 * if @is_percent { product } else { 1.0 }
  Wanted {
    seconds: F64(at * @gap * @unit.seconds),
    product,
    impurity,
    is_allowed: impurity <= most,
  }
}

fn reads_as(word: Str, wanted: F64) -> Bool {
  word.to_float() is some(found) and (found - wanted).abs() <= 6e-6 * wanted
}

fn expect_advice(advice: Str, wanted: Wanted) {
  lines = advice.lines().map(line => line.words().list())
  ["Best", "stop:", time, name, "with", product, "mol/L", "of", "B."] =
    lines[0] else panic("no stop")
  ["The", "impurity", "is", "then", impurity, "mol/L,", ..] = lines[1] else panic("no impurity")
  unit = Unit.from_name(name.trim_suffix(",")) else panic("no unit")
  expect reads_as(time, wanted.seconds / F64(unit.seconds))
  expect reads_as(product, wanted.product)
  expect reads_as(impurity, wanted.impurity)
}

test "the advice, the table and the CSV all show the stop that the formulas give" (drawn: Drawn) {
  wanted = List.filled_by(drawn.gaps + 1, at => drawn.by_formula(at))
  best = wanted.find_where(sample => {
    sample.is_allowed
      and wanted.all(other => not other.is_allowed or other.product <= sample.product)
  })

  report = drawn.report()
  text = report.as_text()
  spreadsheet = report.as_csv()
  for at, sample in wanted {
    mark = if best == at { "ok <- stop" } else if sample.is_allowed { "ok" } else { "over" }
    expect text.lines()[at + 2].ends_with(mark)
    row = spreadsheet.lines()[at + 1]
    expect row.starts_with("{sample.seconds},")
      and row.ends_with(",{sample.is_allowed},{best == at}")
  }

  advice = text.split_text("\n\n").last() else panic("the report is empty")
  if best is some(at) {
    expect_advice(advice, wanted[at])
  } else {
    expect advice.starts_with("No sampled time meets")
  }
}

test "a near miss is named even if no sample meets the limit" {
  expect series(1e-3, "at 1 s", "A <= {(-2e-3).exp() * (1.0 - 5e-10)} mol/L").advice().lines()[1..]
    == [
      "Too close to call: 1 s, with 0.001997 mol/L of B.",
      "It's over the limit by a part in a billion or less, which may be only rounding.",
    ]
}

type Share = Int where 1 <= it <= 99

// In each of these, the chemistry holds the impurity exactly at the limit while the product rises.
type AtLimit = used_up | in_parallel | in_equilibrium

fn AtLimit.lines(self, share: Share) -> Text {
  match self {
    :used_up => "species X N2 {share}e-3 mol/L\nspecies I N2\nreaction r: X -> I; k 5\n"
      + "limit I <= {share}e-3 mol/L"
    :in_parallel =>
      "species I C4H8\nreaction r: A -> I; k {share}e-5\n" + "limit I <= {share}% of product"
    :in_equilibrium => "species X N2 {share}e-3 mol/L\nspecies I N2\n"
      + "reaction r: X <=> I; k 1e6; reverse k 3e6\nlimit X + I <= {share}e-3 mol/L"
  }
}

test "the advice names the best sample that's at the limit, however the solver rounds it" (
  kind: AtLimit,
  share: Share,
  gaps: GapCount,
) {
  advice = report_of("""
    species A C4H8 1 mol/L
    species P C4H8
    reaction make: A -> P; k 1e-3
    temperature 25 C at 0 s
    sample every 1 min until {gaps} min
    product P
    {kind.lines(share)}
    """)
    .advice()
  expect advice.contains(": {60 * gaps} s, with ")
}

type Power = Int where 0 <= it <= 12

test "the times in the table rise, however close the samples are" (
  start: Gap,
  unit: Unit,
  power: Power,
) {
  first = F64(start * unit.seconds)
  second = first * (1.0 + 10.0.powi(-power))
  report = series(1e-6, "at {first} s\nsample at {second} s", "C <= 1 mol/L")
  times = report.as_text()
    .lines()[2..5]
    .map(row => row.words().first()?.to_float() else panic("each row starts with its time"))
  expect times[0] < times[1] < times[2]
}

test "an amount in mol is a trace when its concentration is" {
  // By 1 s, there's 2k mol/L of B.
  huge = series(0.5e-21, "at 1 s\nvolume 1e6 L", "C <= 1 mol/L").results()
  expect huge.contains("make       trace\n") and huge.contains("with trace mol of B.")
  tiny = series(0.5e-19, "at 1 s\nvolume 1e-6 L", "C <= 1 mol/L").results()
  expect tiny.contains("make       1e-25\n") and tiny.contains("with 1e-25 mol of B.")
}

test "a near miss is named in mol" {
  limit = "A <= {(-2e-3).exp() * (1.0 - 5e-10)} mol/L"
  expect series(1e-3, "at 1 s\nvolume 10 L", limit).advice().lines()[1]
    == "Too close to call: 1 s, with 0.01997 mol of B."
}

test "a solid leaves an impurity that's exactly at the limit within it" (
  share: Share,
  volume: Share,
) {
  lines = "at 1 s\nspecies X N2 {share}e-2 mol/L\nvolume {volume} mL\nadd seed: 0 L at 1 s; B 1 mol"
  expect series(1e-3, lines, "X <= {share}e-2 mol/L").advice().starts_with("Best stop: 1 s,")
}

test "a plateau stops at its start, however it's diluted afterward" (share: Share, is_flow: Bool) {
  when = if is_flow { "from 70 s to 290 s" } else { "at 100 s" }
  advice = report_of("""
    species A C4H8 1 mol/L
    species P C4H8
    reaction make: A -> P; k 1
    volume 700 mL
    add thin: {share}e-1 L {when}
    temperature 25 C at 0 s
    sample every 1 min until 5 min
    product P
    limit A <= 1 mol/L
    """)
    .advice()
  expect advice.starts_with("Best stop: 60 s, with 0.7 mol of P.")
}

type Second = Int where 0 <= it <= 4

test "each addition that's unfinished at the stop is named, in the recipe's order" (
  plan: List<(Second, Second)>,
) {
  var lines = "at 2 s\nvolume 1 L", wanted = List<Text>()
  for at, (start, length) in plan {
    when = if length == 0 { "at {start} s" } else { "from {start} s to {start + length} s" }
    lines += "\nadd a{at}: 1 mL {when}"
    if start + length <= 2 { continue }
    percent = match (start, length) {
      (0, 3) => "66.6667"
      (0, 4) | (1, 2) => "50"
      (1, 3) => "33.3333"
      (1, 4) => "25"
      else => "0"
    }

    wanted.push("By then, {percent}% of a{at} has gone in.")
  }

  wanted.push("That's the last sample, so a longer batch may give more.")
  advice = series(1e-3, lines, "C <= 1 mol/L").advice()
  expect advice.starts_with("Best stop: 2 s,")
    and advice.lines()[2..].join("\n") == wanted.join("\n")
}
