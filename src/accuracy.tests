// Checks the curves of drawn recipes, against the plain model and against each other.

import random
import ./helpers { draw_power, expect_all_near }
import ./plain_model { PlainAddition, PlainBatch, PlainReaction, Rate, species_count }
import ./recipe
import ./rosenbrock { Tolerance }
import ./solver

const carbons = [1, 1, 1, 2, 2, 3]

// The samples, the temperature program's points and the additions' times are drawn from these.
const times = [0.0, 1e-4, 0.02, 1.0, 10.0, 25.0, 40.0, 60.0]

// Rate constants run from 1e-3 to 1e5.
fn draw_rate(edit rng: random.Rng) -> Rate {
  Rate {
    value: draw_power(edit rng, -3.0, 5.0),
    kilojoules: if rng.chance(0.25) { 0.0 } else { F64(rng.between(-10, 70)) },
  }
}

fn draw_side(edit rng: random.Rng) -> List<Int> {
  List.filled_by(rng.between(1, 3), _ => rng.below(species_count))
}

fn draw_reaction(edit rng: random.Rng) -> PlainReaction {
  loop {
    left = draw_side(edit rng)
    right = draw_side(edit rng)
    if left.sum(species => carbons[species]) != right.sum(species => carbons[species]) { continue }
    backward: Rate? = if rng.chance(0.4) { draw_rate(edit rng) } else { none }
    return PlainReaction { left, right, forward: draw_rate(edit rng), backward }
  }
}

fn draw_batch(edit rng: random.Rng) -> PlainBatch {
  corners = List.filled_by(rng.below(5), _ => rng.below(times.size)) + [0]
  PlainBatch {
    initial: List.filled_by(species_count, _ => if rng.chance(0.3) { 0.0 } else { rng.float() }),
    reactions: List.filled_by(rng.between(2, 6), _ => draw_reaction(edit rng)),
    points: corners.sorted().map(at => (times[at], F64(rng.between(270, 330)))),
  }
}

// Solvents, solids and solutions, whose times often overlap or coincide.
fn draw_addition(edit rng: random.Rng, moments: [F64]) -> PlainAddition {
  first = moments[rng.below(moments.size)]
  second = if rng.chance(0.3) { first } else { moments[rng.below(moments.size)] }
  PlainAddition {
    liters: if rng.chance(0.25) { 0.0 } else { draw_power(edit rng, -2.0, 1.0) },
    moles: List.filled_by(species_count, _ => if rng.chance(0.7) { 0.0 } else { rng.float() }),
    from: min(first, second),
    to: max(first, second),
  }
}

fn draw_fed_batch(edit rng: random.Rng, moments: [F64]) -> PlainBatch {
  PlainBatch {
    ..draw_batch(edit rng),
    liters: 0.2 + 2.0 * rng.float(),
    additions: List.filled_by(rng.between(1, 4), _ => draw_addition(edit rng, moments)),
  }
}

fn addition_text(addition: PlainAddition, edit rng: random.Rng) -> Text {
  var text = if rng.chance(0.5) { "{addition.liters} L" } else { "{1000.0 * addition.liters} mL" }
  text += if addition.from == addition.to {
    " at {addition.from} s"
  } else {
    " from {addition.from} s to {addition.to} s"
  }

  for species, moles in addition.moles {
    if moles == 0.0 { continue }
    as_concentration = addition.liters > 0.0 and rng.chance(0.5)
    text += "; s{species} "
      + if as_concentration { "{moles / addition.liters} mol/L" } else { "{moles} mol" }
  }

  text
}

// The same rate can be written in any of three ways.
fn rate_text(rate: Rate, edit rng: random.Rng) -> Text {
  if rate.kilojoules == 0.0 {
    "k {rate.value}"
  } else if rng.chance(0.5) {
    "k {rate.at(323.15)} at 50 C Ea {rate.kilojoules} kJ/mol"
  } else {
    "A {rate.at(F64.infinity())} Ea {1000.0 * rate.kilojoules} J/mol"
  }
}

fn side_text(molecules: [Int]) -> Text {
  molecules.chunks_by(species => species).map(same => "{same.size} s{same[0]}").join(" + ")
}

fn recipe_text(batch: PlainBatch, sample_times: [F64], edit rng: random.Rng) -> Text {
  var text = "product s0\nlimit s1 <= 1 mol/L\n"
  for at, amount in batch.initial { text += "species s{at} C{carbons[at]} {amount} mol/L\n" }
  for (seconds, kelvin) in batch.points { text += "temperature {kelvin} K at {seconds} s\n" }
  for seconds in sample_times { text += "sample at {seconds} s\n" }
  for at, reaction in batch.reactions {
    arrow = if reaction.backward is none { "->" } else { "<=>" }
    text += "reaction r{at}: {side_text(reaction.left)} {arrow} {side_text(reaction.right)}"
    text += "; {rate_text(reaction.forward, edit rng)}"
    if reaction.backward is some(rate) { text += "; reverse {rate_text(rate, edit rng)}" }
    for species, order in reaction.orders { text += "; order s{species} {order}" }
    text += "\n"
  }

  for at, addition in batch.additions { text += "add a{at}: {addition_text(addition, edit rng)}\n" }
  if batch.liters is some(liters) { text += "volume {liters} L\n" }
  text
}

fn expect_agreement(batch: PlainBatch, edit rng: random.Rng) {
  sample_times = times.filter(time => time == 0.0 or time == 60.0 or rng.chance(0.5))
  parsed = recipe.parse(recipe_text(batch, sample_times, edit rng), 1000)
  samples = solver.run(parsed.batch).samples
  expect samples.map(sample => sample.seconds) == sample_times

  for at, wanted in batch.solve(times) {
    sample = samples.first_where(taken => taken.seconds == times[at]) else continue
    expect sample.kelvin.is_near(batch.heating_from(times[at]).0, 1e-10)
    moles_through = sample.extents.map(extent => extent * sample.liters)
    expect_all_near(sample.concentrations + moles_through + [sample.liters], wanted)
  }
}

test "drawn stiff recipes give the plain model's concentrations and extents" {
  set_time_limit(120s)
  var rng = random.new(each(0..60))
  batch = draw_batch(edit rng)
  expect_agreement(batch, edit rng)
}

test "drawn fed batches give the plain model's concentrations, extents and volumes" {
  set_time_limit(120s)
  var rng = random.new(each(0..40))
  batch = draw_fed_batch(edit rng, times)
  expect_agreement(batch, edit rng)
}

// With `lasting` orders, only a species that the reaction doesn't use up gets order 0, so none can
// run out.
type Orders = lasting | zero

// Gives orders to some reactants of the one-way reactions.
fn with_orders(take batch: PlainBatch, orders: Orders, edit rng: random.Rng) -> PlainBatch {
  for edit reaction in batch.reactions {
    if reaction.backward is not none { continue }
    for species in reaction.left {
      if not rng.chance(0.6) { continue }
      least = if reaction.makes(species) < 0 { 1 } else { 0 }
      reaction.orders[species] = match orders {
        :lasting => rng.between(least, 3)
        :zero => 0
      }
    }
  }

  batch
}

test "drawn batches with orders, fed or not, give the plain model's results" {
  set_time_limit(120s)
  var rng = random.new(each(0..60))
  batch = if rng.chance(0.5) { draw_batch(edit rng) } else { draw_fed_batch(edit rng, times) }
  expect_agreement(with_orders(batch, :lasting, edit rng), edit rng)
}

const slow_times = [0.0, 10.0, 25.0, 40.0, 60.0]

fn draw_slow_batch(edit rng: random.Rng) -> PlainBatch {
  var batch = with_orders(draw_fed_batch(edit rng, slow_times), :zero, edit rng)
  batch.points = [(0.0, 290.0), (25.0, 305.0), (25.0, 285.0)]
  for edit reaction in batch.reactions {
    reaction.forward.value = 0.05 * rng.float()
    if edit reaction.backward is some(rate) { rate.value = 0.05 * rng.float() }
  }

  batch
}

test "drawn slow batches whose reactants run out give what the model does in thin slices" {
  set_time_limit(120s)
  var rng = random.new(each(0..40))
  batch = draw_slow_batch(edit rng)
  coarse = batch.solve(slow_times, slices: 2_000)
  fine = batch.solve(slow_times, slices: 4_000)
  parsed = recipe.parse(recipe_text(batch, slow_times, edit rng), 1000)
  for at, sample in solver.run(parsed.batch).samples {
    moles_through = sample.extents.map(extent => extent * sample.liters)
    for place, found in sample.concentrations + moles_through {
      // Halving the slices halves the model's error, so this takes most of it away.
      expect found.is_near(2.0 * fine[at][place] - coarse[at][place], 1e-5)
    }
  }
}

// These are the tolerances for checking a result.
const checking = Tolerance { relative: 1e-10, absolute: 1e-40 }

// A run that has stalled shows as one that's out of steps.
fn samples_at(text: Str, tolerance: Tolerance) -> List<solver.Sample> {
  settings = solver.Settings { tolerance, max_steps: 50_000 }
  solver.run(recipe.parse(text, 1000).batch, settings).samples
}

test "checking a drawn batch whose reactants run out or build up confirms its result" {
  set_time_limit(120s)
  var rng = random.new(each(0..40))
  batch = draw_slow_batch(edit rng)
  text = recipe_text(batch, slow_times, edit rng)
  checked = samples_at(text, checking)
  for at, sample in samples_at(text, Tolerance {}) {
    wanted = checked[at].concentrations + checked[at].extents
    expect_all_near(sample.concentrations + sample.extents, wanted)
  }
}

test "a base of order 0 runs out in a drawn fast equilibrium, which then stays where it is" {
  set_time_limit(120s)
  var rng = random.new(each(0..12))
  forward = draw_power(edit rng, 7.0, 10.0)
  ratio = draw_power(edit rng, -1.0, 0.5)
  base = 0.1 + 0.3 * rng.float()
  text = """
    species X NH 1 mol/L
    species acid NH 0.01 mol/L
    species base C {base} mol/L
    species free N
    species salt CH
    reaction make: X -> acid; k 1e-3
    reaction take: acid + base -> free + salt; k {forward}; order base 0
    reaction give: free + salt -> acid + base; k {ratio * forward}
    temperature 25 C at 0 s
    sample every 5 min until 1 h
    product free
    limit acid <= 1 mol/L
    """
  for sample in samples_at(text, each(Tolerance {}, Tolerance { absolute: 1e-40 }))[1..] {
    // While there's base, ratio * salt^2 = acid = made - salt.
    made = 1.01 - (-1e-3 * sample.seconds).exp()
    salt = min(((1.0 + 4.0 * ratio * made).sqrt() - 1.0) / (2.0 * ratio), base)
    expect sample.concentrations[4].is_near(salt, 1e-7)
    expect sample.concentrations[2].is_near(base - salt, 1e-7)
  }
}

test "a reactant of order 0 builds up between drawn fast reactions, once its supply passes its use" {
  set_time_limit(120s)
  var rng = random.new(each(0..12))
  supply = Rate { value: draw_power(edit rng, 2.0, 7.0), kilojoules: 70.0 }
  use = supply.value * draw_power(edit rng, 0.2, 1.5)
  drain = draw_power(edit rng, 9.0, 11.0)
  text = """
    species A C
    species B C 1 mol/L
    reaction supply: B -> A; k {supply.value} at 25 C Ea 70 kJ/mol
    reaction use: A -> B; k {use}; order A 0
    reaction drain: A -> B; k {drain}
    temperature 25 C at 0 s
    temperature 80 C at 1 h
    sample every 10 min until 1 h
    product A
    limit B <= 1 mol/L
    """
  for sample in samples_at(text, each(Tolerance {}, checking)) {
    k = supply.at(sample.kelvin)
    steady = max(k - use, 0.0) / (k + drain)
    expect sample.concentrations[0].is_near(steady, 1e-6 * steady + 1e-20)
  }
}

// Some of these are as close as a recipe's times can be, and one is after the batch ends.
const close_times = [0.0, 1e-250, 1e-9, 7.0, 7.0000000000001, 7.001, 33.0, 60.0, 90.0]

fn moles_by_the_books(batch: PlainBatch, sample: solver.Sample, species: Int) -> F64 {
  var moles = batch.initial[species] * (batch.liters else 1.0)
  for addition in batch.additions {
    if addition.to <= sample.seconds {
      moles += addition.moles[species]
    } else if addition.from < sample.seconds {
      moles += addition.moles[species] * (sample.seconds - addition.from)
        / (addition.to - addition.from)
    }
  }

  for at, reaction in batch.reactions {
    moles += F64(reaction.makes(species)) * sample.extents[at] * sample.liters
  }

  moles
}

fn expect_books_add_up(batch: PlainBatch, edit rng: random.Rng) {
  sample_times = close_times.filter(time => time == 60.0 or (time < 60.0 and rng.chance(0.4)))
  parsed = recipe.parse(recipe_text(batch, sample_times, edit rng), 1000)
  loose = solver.Settings { tolerance: Tolerance { relative: 1e-3, absolute: 1e-9 } }
  for sample in solver.run(parsed.batch, loose).samples {
    // A fast cycle's extents are huge, and a float only holds 16 digits of each.
    allowed = 1e-10 + 1e-13 * sample.liters * sample.extents.sum(extent => extent.abs())
    for species, amount in sample.concentrations {
      expect amount >= 0.0
      expect (amount * sample.liters).is_near(moles_by_the_books(batch, sample, species), allowed)
    }
  }
}

test "the books add up at every sample, however brief the additions and loose the tolerance" {
  set_time_limit(120s)
  var rng = random.new(each(0..200))
  batch = draw_fed_batch(edit rng, close_times)
  expect_books_add_up(batch, edit rng)
}

test "the books add up whatever the orders are, even as fast reactions run out of reactants" {
  set_time_limit(120s)
  var rng = random.new(each(0..200))
  ordered = with_orders(draw_fed_batch(edit rng, close_times), :lasting, edit rng)
  batch = with_orders(ordered, :zero, edit rng)
  expect_books_add_up(batch, edit rng)
}

// Rate constants run from 1e3 to 1e10 at `kelvin`.
fn draw_fast_rate(edit rng: random.Rng, kelvin: F64, kilojoules: F64) -> Rate {
  shape = Rate { value: 1.0, kilojoules }
  Rate { ..shape, value: draw_power(edit rng, 3.0, 10.0) / shape.at(kelvin) }
}

// Equilibria settle during a hold, and then a ramp slows them, often until they freeze. Some have
// negative activation energies, so it's heat that slows them.
fn draw_freezing_batch(edit rng: random.Rng) -> PlainBatch {
  cold = F64(rng.between(150, 270))
  hot = F64(rng.between(350, 450))
  (first, last, sign) = if rng.chance(0.75) { (hot, cold, 1.0) } else { (cold, hot, -1.0) }
  reactions = List.filled_by(rng.between(1, 3), _ => PlainReaction {
    ..draw_reaction(edit rng),
    forward: draw_fast_rate(edit rng, first, sign * F64(rng.between(60, 130))),
    backward: draw_fast_rate(edit rng, first, sign * F64(rng.between(60, 130))),
  })

  PlainBatch {
    initial: List.filled_by(species_count, _ => 0.1 + rng.float()),
    reactions,
    points: [(0.0, first), (40.0, first), (60.0, last)],
  }
}

fn final_concentrations(text: Str) -> List<F64> {
  samples = solver.run(recipe.parse(text, 10_000).batch).samples
  samples[samples.size - 1].concentrations
}

fn expect_same_end(text: Str, other_text: Str) {
  expect_all_near(final_concentrations(text), final_concentrations(other_text))
}

test "the curves don't depend on how often they're sampled, even as reactions freeze" {
  set_time_limit(120s)
  var rng = random.new(each(0..100))
  text = recipe_text(draw_freezing_batch(edit rng), [60.0], edit rng)
  expect_same_end(text, "{text}sample every 0.1 s until 60 s")
}

// Nothing happens at 100 K, and at 420 K everything is over in a flash.
fn draw_flash_batch(edit rng: random.Rng) -> PlainBatch {
  reactions = List.filled_by(rng.between(2, 3), _ => PlainReaction {
    ..draw_reaction(edit rng),
    forward: draw_fast_rate(edit rng, 420.0, F64(rng.between(110, 130))),
    backward: none,
  })

  PlainBatch {
    initial: List.filled_by(species_count, _ => draw_power(edit rng, 0.0, -3.0)),
    reactions,
    points: [(0.0, 420.0)],
  }
}

test "a frozen wait before the heat doesn't change what a batch makes" {
  set_time_limit(120s)
  var rng = random.new(each(0..400))
  at_once = draw_flash_batch(edit rng)
  delayed = PlainBatch { ..at_once, points: [(0.0, 100.0), (1e5, 100.0), (1e5, 420.0)] }
  expect_same_end(recipe_text(delayed, [2e5], edit rng), recipe_text(at_once, [1e5], edit rng))
}

test "a late charge into an empty vessel makes what it would have made at the start" {
  set_time_limit(120s)
  var rng = random.new(each(0..60))
  at_once = draw_flash_batch(edit rng)
  delayed = PlainBatch {
    ..at_once,
    initial: List.filled(species_count, 0.0),
    liters: 1.0,
    additions: [PlainAddition { liters: 0.0, moles: at_once.initial, from: 1e5, to: 1e5 }],
  }

  expect_same_end(recipe_text(delayed, [2e5], edit rng), recipe_text(at_once, [1e5], edit rng))
}

// The solver doesn't start again from its first step there.
test "a charge or a flow in the midst of a long log makes what it would have made alone" {
  set_time_limit(120s)
  var rng = random.new(each(0..30))
  flash = draw_flash_batch(edit rng)
  to = each(1e5, 1e5 + 50.0)
  alone = PlainBatch {
    ..flash,
    initial: List.filled(species_count, 0.0),
    liters: 1.0,
    additions: [PlainAddition { liters: 0.0, moles: flash.initial, from: 1e5, to }],
  }

  text = recipe_text(alone, [1.1e5], edit rng)
  log = List.filled_by(1100, line => "add idle{line}: 0 L at {100 * line} s\n").join("")
  expect_same_end(text + log, text)
}

// A catalyst goes round a cycle of order 0 as c0, c1 and so on, and turns S into P. The first
// reaction is the slowest, so S falls at `k` times its concentration for as long as the cycle runs.
data DrawnCycle { text: Text, k: F64 }

fn draw_cycle(edit rng: random.Rng) -> DrawnCycle {
  k = draw_power(edit rng, -5.0, -3.5)
  size = rng.between(2, 4)
  var text = """
    species S C 1 mol/L
    species P C
    species c0 Pd
    species early Pd
    species later Pd
    species dead Pd
    reaction r0: c0 + S -> c1; k {k}; order c0 0
    volume 1 L
    temperature 25 C at 0 s
    sample every 1 h until 2 h
    product P
    limit S <= 1 mol/L

    """
  for at in 1..size {
    made = if at == size - 1 { "c0 + P" } else { "c{at + 1}" }
    text += "species c{at} PdC\n"
    text += "reaction r{at}: c{at} -> {made}; k {draw_power(edit rng, -2.0, 3.0)}; order c{at} 0\n"
  }

  DrawnCycle { text, k }
}

const rough = Tolerance { relative: 1e-4, absolute: 1e-8 }

test "a drawn cycle that's left with next to nothing gives no results, at any tolerance" {
  set_time_limit(120s)
  var rng = random.new(each(0..4))
  cycle = draw_cycle(edit rng)
  decay = "reaction die: c0 -> dead; k {draw_power(edit rng, -1.0, 5.0)}"
  exchange = "reaction off: c0 -> later; k 1e12\nreaction on: later -> c0; k 1e12"
  lines = each(
    "add cat: 0 L at 0 s; c0 1e-3 mol\n{decay}",
    "add cat: 0 L at 0 s; c0 1e-3 mol\n{exchange}\n{decay}",
    "add cat: 0 L from 0 s to 1 h; c0 1e-3 mol\n{decay}",
    "add cat: 0 L at 0 s; early 1e-3 mol\nreaction wake: early -> c0; k 0.1\n{decay}",
    "add cat: 0 L at 0 s; c0 1e-3 mol\nadd more: 0 L at 90 min; c0 1e-3 mol\n{decay}",
    "add cat: 0 L at 0 s; c0 {draw_power(edit rng, -33.0, -21.0)} mol",
    "add cat: 0 L at 0 s; early 1e-3 mol\nreaction wake: early -> c0; k 1e-22",
  )

  tolerance = each(Tolerance {}, rough, Tolerance { absolute: 1e-40 })
  expect samples_at(cycle.text + lines, tolerance) fails solver.Stuck { obstacle: :idle_cycle, .. }
}

test "a drawn cycle turns for just as long as it holds a real amount" {
  set_time_limit(120s)
  var rng = random.new(each(0..6))
  cycle = draw_cycle(edit rng)
  moles = draw_power(edit rng, -12.0, -2.0)
  wake = "reaction wake: early -> later; k 0.01\nreaction rise: later -> c0; k 0.01"
  (lines, seconds) = each(
    ("", 0.0),
    ("add cat: 0 L at 0 s; c0 {moles} mol", 7200.0),
    ("add cat: 0 L from 1000 s to 3 h; c0 {moles} mol", 6200.0),
    ("add cat: 0 L at 1000 s; early 1e-3 mol\n{wake}", 6200.0),
    ("add cat: 0 L at 0 s; c0 1e-3 mol\nreaction die: c0 -> dead; k 1e-6; order c0 0", 1000.0),
  )

  left = samples_at(cycle.text + lines, Tolerance {})[2].concentrations[0]
  expect left.is_near((-cycle.k * seconds).exp(), 1e-7)
}

test "a catalyst may die once its cycle has nothing left to do" {
  set_time_limit(120s)
  var rng = random.new(each(0..4))
  cycle = draw_cycle(edit rng)
  lines = """
    add cat: 0 L at 0 s; c0 1e-3 mol
    reaction die: c0 -> dead; k 0.01
    species X C
    reaction spoil: S -> X; k 0.1
    """
  made = samples_at(cycle.text + lines, Tolerance {})[2].concentrations[1]
  expect made.is_near(cycle.k / (cycle.k + 0.1), 1e-9)
}

test "a cycle of traces passes on what a real amount supplies to it" {
  var rng = random.new(each(0..6))
  cycle = draw_cycle(edit rng)
  k = draw_power(edit rng, 0.0, 6.0)
  lines = """
    add cat: 0 L at 0 s; c0 1e-3 mol
    species aside PdC
    reaction out: c1 -> aside; k {k}; order c1 0
    reaction back: aside -> c1; k {3.0 * k}; order aside 0
    """
  left = samples_at(cycle.text + lines, Tolerance {})[2].concentrations[0]
  expect left.is_near((-cycle.k * 7200.0).exp(), 1e-7)
}
