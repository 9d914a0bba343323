// Reads a recipe file, whose format is in README.md.

import ./add_line
import ./dosing { Addition, Dosing }
import ./formula
import ./network { Imbalance, Network, Species }
import ./reaction_line
import ./reading { Mistake, find_species, mistake }
import ./schedule { Schedule }
import ./solver { Batch }
import ./stopping { Goal, Limit }
import ./temperature { Point, Program }
import ./units

// A recipe with no volume is run as one liter, and its results are given per liter.
pub data Recipe { batch: Batch, goal: Goal, has_volume: Bool }

pub data Refusal { line: Int? = none, message: Text }

// Each sample takes at least one step, so a recipe can't ask for more than `max_steps` of them.
pub fn parse(text: Str, max_steps: Int) -> Recipe {
  // The species and the volume are read first, so that other lines may come before them.
  var draft = Draft { max_steps }
  each_statement(text, (keyword, words, _) => match keyword {
    "species" => draft.add_species(words)
    "volume" => draft.set_volume(words)
    else => {}
  })

  draft.network = Network(draft.species)

  each_statement(text, (keyword, words, rest) => match keyword {
    "species" | "volume" => {}
    "add" => draft.add_addition(rest)
    "reaction" => draft.add_reaction(rest)
    "temperature" => draft.add_temperature(words)
    "sample" => draft.add_samples(words)
    "product" => draft.set_product(words)
    "limit" => draft.set_limit(words)
    else =>
      fail mistake("expected species, reaction, temperature, sample, product, limit, volume or add")
  })

  draft.finish()
}

// `handle` gets each line's keyword, and then what follows that, both in words and as it's written.
fn each_statement(text: Str, handle: fn(Str, [Str], Str) fails Mistake) {
  for index, line in text.trim_prefix("\u{feff}").lines() {
    statement = without_comment(line) else fail Refusal {
      line: index + 1,
      message: "'#' can't be part of a word, and a comment needs a space before it",
    }

    words = statement.words().list()
    if words.is_empty() { continue }
    if words.any(word => word.chars.any(c => c.is_unsafe_to_print())) {
      fail Refusal { line: index + 1, message: "this line has a control character" }
    }

    rest = statement.trim_start().trim_prefix(words[0])
    handle(words[0], words[1..], rest) catch e {
      fail Refusal { line: index + 1, message: e.message }
    }
  }
}

spec fn starts_comment(line: Str, at: Size) -> Bool {
  line[at] == '#' and (at == 0 or line[at - 1] is ' ' | '\t')
}

// Returns none if the first # is in a word, where it may stand for a triple bond.
fn without_comment(line: Str) -> Str? {
  // What's dropped is a whole comment, and never part of a word.
  claim if result is some(kept) {
    line.starts_with(kept)
      and not kept.has('#')
      and (kept.size == line.size or starts_comment(line, kept.size))
  } else {
    line.find('#') is some(first) and not starts_comment(line, first)
  }

  (before, some(_)) = line.cut('#') else return line
  if before.is_empty() or before.ends_with(" ") or before.ends_with("\t") { before } else { none }
}

// What has been read so far.
type Draft {
  max_steps: Int,
  species: List<Species> = [],
  initial: List<F64> = [],
  positions: Map<Text, Size> = Map(),
  network: Network = Network([]),
  reaction_names: Set<Text> = Set(),
  liters: F64? = none,
  additions: List<Addition> = [],
  addition_names: Set<Text> = Set(),
  program: Program? = none,
  sample_times: List<F64> = [],
  product: Size? = none,
  impurities: List<Size> = [],
  limit: Limit? = none,
}

fn Draft.add_species(edit self, words: [Str]) {
  amount = match words {
    [_, _] => 0.0
    [_, _, number, "mol/L"] => units.amount(number)
    else => fail mistake("expected 'species NAME FORMULA', or 'species NAME FORMULA 1.5 mol/L'")
  }

  name = words[0]
  if name is "+" | "->" | "<=>" | "<=" or name.has(';') { fail mistake("'{name}' can't be a name") }
  if @positions.has(name) { fail mistake("there's already a species named '{name}'") }
  parsed = formula.parse(words[1]) catch e {
    fail mistake("'{words[1]}' isn't a formula: {e.message}")
  }

  @positions[name] = @species.size
  @species.push(Species { name, formula: parsed })
  @initial.push(amount)
}

fn Draft.set_volume(edit self, words: [Str]) {
  [number, unit] = words else fail mistake("expected 'volume 2 L' or 'volume 500 mL'")
  if @liters is not none { fail mistake("there's already a volume") }
  liters = units.liters(number, unit)
  if liters == 0.0 { fail mistake("the starting volume has to be above zero") }
  @liters = liters
}

fn Draft.add_addition(edit self, text: Str) {
  added = add_line.parse(text, @positions)
  if @liters is none {
    fail mistake("an addition needs a 'volume' line, such as 'volume 2 L'")
  }

  if not @addition_names.add(added.name) {
    fail mistake("there's already an addition named '{added.name}'")
  }

  @additions.push(added)
}

fn Draft.add_reaction(edit self, text: Str) {
  reaction = reaction_line.parse(text, @positions)
  if not @reaction_names.add(reaction.name) {
    fail mistake("there's already a reaction named '{reaction.name}'")
  }

  // allow(slow-guard): it only looks at this reaction's few terms.
  @network.add(reaction) catch e {
    fail mistake("'{reaction.name}' doesn't balance: {describe(e)}")
  }
}

fn describe(imbalance: Imbalance) -> Text {
  what = match imbalance.of {
    :atom(element) => "the count of {element}"
    :charge => "the charge"
  }

  "{what} is {imbalance.left} on the left and {imbalance.right} on the right"
}

fn Draft.add_temperature(edit self, words: [Str]) {
  [degrees, scale, "at", time, unit] =
    words else fail mistake("expected 'temperature 80 C at 30 min'")
  point = Point { seconds: units.seconds(time, unit), kelvin: units.kelvin(degrees, scale) }
  if edit @program is some(program) {
    program.add(point) catch _ {
      fail mistake("temperatures have to be listed in order of time")
    }
  } else if point.seconds == 0.0 {
    @program = Program(point.kelvin)
  } else {
    fail mistake("the first temperature has to be at time 0")
  }
}

fn Draft.add_samples(edit self, words: [Str]) {
  match words {
    ["at", time, unit] => @sample_times.push(units.seconds(time, unit))
    ["every", gap, gap_unit, "until", end, end_unit] =>
      @add_regular_samples(units.seconds(gap, gap_unit), units.seconds(end, end_unit))
    else => fail mistake("expected 'sample every 10 min until 4 h' or 'sample at 5 ms'")
  }
}

fn Draft.add_regular_samples(edit self, gap: F64, end: F64) {
  if gap == 0.0 { fail mistake("the time between samples can't be 0") }
  room = max(@max_steps - @sample_times.size, 0)
  count = units.tidy(min(end / gap, F64.max_value())).ceil().to_int(0, room)
    else fail mistake("this many samples would take more steps than --max-steps allows")

  for index in 1..count { @sample_times.push(units.tidy(F64(index) * gap)) }
  @sample_times.push(end)
}

fn Draft.set_product(edit self, words: [Str]) {
  [name] = words else fail mistake("expected 'product NAME'")
  if @product is not none { fail mistake("there's already a product") }
  @product = find_species(name, @positions)
}

fn Draft.set_limit(edit self, words: [Str]) {
  usage = "expected 'limit A + B <= 0.01 mol/L' or 'limit A + B <= 2% of product'"
  if @limit is not none { fail mistake("there's already a limit") }
  sign = words.find("<=") else fail mistake(usage)

  for written in words[..sign].split_where(word => word == "+") {
    [name] = written else fail mistake(usage)
    impurity = find_species(name, @positions)
    if @impurities.has(impurity) { fail mistake("'{name}' is listed twice") }
    @impurities.push(impurity)
  }

  @limit = match words[sign + 1..] {
    [number, "mol/L"] => :concentration(units.amount(number))
    [number, "%", "of", "product"] => :percent_of_product(units.amount(number))
    [percent, "of", "product"] if percent.strip_suffix("%") is some(number) =>
      :percent_of_product(units.amount(number))
    else => fail mistake(usage)
  }
}

fn Draft.finish(self) -> Recipe {
  if @network.reactions.is_empty() { fail missing("reaction") }
  program = @program else fail missing("temperature")
  if @sample_times.is_empty() { fail missing("sample") }
  product = @product else fail missing("product")
  limit = @limit else fail missing("limit")
  if @impurities.has(product) {
    fail Refusal { message: "the product can't also be an impurity" }
  }

  schedule = Schedule(@sample_times + [0.0])
  Recipe {
    batch: Batch {
      network: @network,
      initial: @initial,
      program,
      schedule,
      dosing: Dosing { start_liters: @liters else 1.0, additions: @additions },
    },
    goal: Goal { product, impurities: @impurities, limit },
    has_volume: @liters is not none,
  }
}

fn missing(keyword: Str) -> Refusal { Refusal { message: "the recipe has no '{keyword}' line" } }
