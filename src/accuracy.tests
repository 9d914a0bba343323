// Checks the curves of drawn recipes, against the plain model and against each other.

import random
import ./drawn_batch {
  draw_batch, draw_fed_batch, draw_flash_batch, draw_freezing_batch, draw_slow_batch, recipe_text,
  slow_times, times, with_orders,
}
import ./helpers { draw_power, expect_all_near }
import ./plain_model { PlainAddition, PlainBatch, Rate, species_count }
import ./recipe
import ./rosenbrock { Tolerance }
import ./solver

fn expect_agreement(batch: PlainBatch, edit rng: random.Rng) {
  sample_times = times.filter(time => time == 0.0 or time == 60.0 or rng.chance(0.5))
  parsed = recipe.parse(recipe_text(batch, sample_times, edit rng), 1000)
  samples = solver.run(parsed.batch).samples
  expect samples.map(sample => sample.seconds) == sample_times

  for at, wanted in batch.solve(times) {
    sample = samples.first_where(taken => taken.seconds == times[at]) else continue
    expect sample.kelvin.is_near(batch.heating_from(times[at]).0, 1e-10)
    moles_through = sample.extents.map(extent => extent * sample.liters)
    expect_all_near(sample.concentrations + moles_through + [sample.liters], wanted)
  }
}

test "drawn stiff recipes give the plain model's concentrations and extents" {
  set_time_limit(120s)
  var rng = random.new(each(0..60))
  batch = draw_batch(edit rng)
  expect_agreement(batch, edit rng)
}

test "drawn fed batches give the plain model's concentrations, extents and volumes" {
  set_time_limit(120s)
  var rng = random.new(each(0..40))
  batch = draw_fed_batch(edit rng, times)
  expect_agreement(batch, edit rng)
}

test "drawn batches with orders, fed or not, give the plain model's results" {
  set_time_limit(120s)
  var rng = random.new(each(0..60))
  batch = if rng.chance(0.5) { draw_batch(edit rng) } else { draw_fed_batch(edit rng, times) }
  expect_agreement(with_orders(batch, :lasting, edit rng), edit rng)
}

test "drawn slow batches whose reactants run out give what the model does in thin slices" {
  set_time_limit(120s)
  var rng = random.new(each(0..40))
  batch = draw_slow_batch(edit rng)
  coarse = batch.solve(slow_times, slices: 2_000)
  fine = batch.solve(slow_times, slices: 4_000)
  parsed = recipe.parse(recipe_text(batch, slow_times, edit rng), 1000)
  for at, sample in solver.run(parsed.batch).samples {
    moles_through = sample.extents.map(extent => extent * sample.liters)
    for place, found in sample.concentrations + moles_through {
      // Halving the slices halves the model's error, so this takes most of it away.
      expect found.is_near(2.0 * fine[at][place] - coarse[at][place], 1e-5)
    }
  }
}

// These are the tolerances for checking a result.
const checking = Tolerance { relative: 1e-10, absolute: 1e-40 }

// A run that has stalled shows as one that's out of steps.
fn samples_at(text: Str, tolerance: Tolerance) -> List<solver.Sample> {
  settings = solver.Settings { tolerance, max_steps: 50_000 }
  solver.run(recipe.parse(text, 1000).batch, settings).samples
}

test "checking a drawn batch whose reactants run out or build up confirms its result" {
  set_time_limit(120s)
  var rng = random.new(each(0..40))
  batch = draw_slow_batch(edit rng)
  text = recipe_text(batch, slow_times, edit rng)
  checked = samples_at(text, checking)
  for at, sample in samples_at(text, Tolerance {}) {
    wanted = checked[at].concentrations + checked[at].extents
    expect_all_near(sample.concentrations + sample.extents, wanted)
  }
}

test "a base of order 0 runs out in a drawn fast equilibrium, which then stays where it is" {
  set_time_limit(120s)
  var rng = random.new(each(0..12))
  forward = draw_power(edit rng, 7.0, 10.0)
  ratio = draw_power(edit rng, -1.0, 0.5)
  base = 0.1 + 0.3 * rng.float()
  text = """
    species X NH 1 mol/L
    species acid NH 0.01 mol/L
    species base C {base} mol/L
    species free N
    species salt CH
    reaction make: X -> acid; k 1e-3
    reaction take: acid + base -> free + salt; k {forward}; order base 0
    reaction give: free + salt -> acid + base; k {ratio * forward}
    temperature 25 C at 0 s
    sample every 5 min until 1 h
    product free
    limit acid <= 1 mol/L
    """
  for sample in samples_at(text, each(Tolerance {}, Tolerance { absolute: 1e-40 }))[1..] {
    // While there's base, ratio * salt^2 = acid = made - salt.
    made = 1.01 - (-1e-3 * sample.seconds).exp()
    salt = min(((1.0 + 4.0 * ratio * made).sqrt() - 1.0) / (2.0 * ratio), base)
    expect sample.concentrations[4].is_near(salt, 1e-7)
    expect sample.concentrations[2].is_near(base - salt, 1e-7)
  }
}

test "a reactant of order 0 builds up between drawn fast reactions, once its supply passes its use" {
  set_time_limit(120s)
  var rng = random.new(each(0..12))
  supply = Rate { value: draw_power(edit rng, 2.0, 7.0), kilojoules: 70.0 }
  use = supply.value * draw_power(edit rng, 0.2, 1.5)
  drain = draw_power(edit rng, 9.0, 11.0)
  text = """
    species A C
    species B C 1 mol/L
    reaction supply: B -> A; k {supply.value} at 25 C Ea 70 kJ/mol
    reaction use: A -> B; k {use}; order A 0
    reaction drain: A -> B; k {drain}
    temperature 25 C at 0 s
    temperature 80 C at 1 h
    sample every 10 min until 1 h
    product A
    limit B <= 1 mol/L
    """
  for sample in samples_at(text, each(Tolerance {}, checking)) {
    k = supply.at(sample.kelvin)
    steady = max(k - use, 0.0) / (k + drain)
    expect sample.concentrations[0].is_near(steady, 1e-6 * steady + 1e-20)
  }
}

fn final_concentrations(text: Str) -> List<F64> {
  samples = solver.run(recipe.parse(text, 10_000).batch).samples
  samples[samples.size - 1].concentrations
}

fn expect_same_end(text: Str, other_text: Str) {
  expect_all_near(final_concentrations(text), final_concentrations(other_text))
}

test "the curves don't depend on how often they're sampled, even as reactions freeze" {
  set_time_limit(120s)
  var rng = random.new(each(0..100))
  text = recipe_text(draw_freezing_batch(edit rng), [60.0], edit rng)
  expect_same_end(text, "{text}sample every 0.1 s until 60 s")
}

test "a frozen wait before the heat doesn't change what a batch makes" {
  set_time_limit(120s)
  var rng = random.new(each(0..400))
  at_once = draw_flash_batch(edit rng)
  delayed = PlainBatch { ..at_once, points: [(0.0, 100.0), (1e5, 100.0), (1e5, 420.0)] }
  expect_same_end(recipe_text(delayed, [2e5], edit rng), recipe_text(at_once, [1e5], edit rng))
}

test "a late charge into an empty vessel makes what it would have made at the start" {
  set_time_limit(120s)
  var rng = random.new(each(0..60))
  at_once = draw_flash_batch(edit rng)
  delayed = PlainBatch {
    ..at_once,
    initial: List.filled(species_count, 0.0),
    liters: 1.0,
    additions: [PlainAddition { liters: 0.0, moles: at_once.initial, from: 1e5, to: 1e5 }],
  }

  expect_same_end(recipe_text(delayed, [2e5], edit rng), recipe_text(at_once, [1e5], edit rng))
}

// The solver doesn't start again from its first step there.
test "a charge or a flow in the midst of a long log makes what it would have made alone" {
  set_time_limit(120s)
  var rng = random.new(each(0..30))
  flash = draw_flash_batch(edit rng)
  to = each(1e5, 1e5 + 50.0)
  alone = PlainBatch {
    ..flash,
    initial: List.filled(species_count, 0.0),
    liters: 1.0,
    additions: [PlainAddition { liters: 0.0, moles: flash.initial, from: 1e5, to }],
  }

  text = recipe_text(alone, [1.1e5], edit rng)
  log = List.filled_by(1100, line => "add idle{line}: 0 L at {100 * line} s\n").join("")
  expect_same_end(text + log, text)
}

// A catalyst goes round a cycle of order 0 as c0, c1 and so on, and turns S into P. The first
// reaction is the slowest, so S falls at `k` times its concentration for as long as the cycle runs.
data DrawnCycle { text: Text, k: F64 }

fn draw_cycle(edit rng: random.Rng) -> DrawnCycle {
  k = draw_power(edit rng, -5.0, -3.5)
  size = rng.between(2, 4)
  var text = """
    species S C 1 mol/L
    species P C
    species c0 Pd
    species early Pd
    species later Pd
    species dead Pd
    reaction r0: c0 + S -> c1; k {k}; order c0 0
    volume 1 L
    temperature 25 C at 0 s
    sample every 1 h until 2 h
    product P
    limit S <= 1 mol/L

    """
  for at in 1..size {
    made = if at == size - 1 { "c0 + P" } else { "c{at + 1}" }
    text += "species c{at} PdC\n"
    text += "reaction r{at}: c{at} -> {made}; k {draw_power(edit rng, -2.0, 3.0)}; order c{at} 0\n"
  }

  DrawnCycle { text, k }
}

const rough = Tolerance { relative: 1e-4, absolute: 1e-8 }

test "a drawn cycle that's left with next to nothing gives no results, at any tolerance" {
  set_time_limit(120s)
  var rng = random.new(each(0..4))
  cycle = draw_cycle(edit rng)
  decay = "reaction die: c0 -> dead; k {draw_power(edit rng, -1.0, 5.0)}"
  exchange = "reaction off: c0 -> later; k 1e12\nreaction on: later -> c0; k 1e12"
  lines = each(
    "add cat: 0 L at 0 s; c0 1e-3 mol\n{decay}",
    "add cat: 0 L at 0 s; c0 1e-3 mol\n{exchange}\n{decay}",
    "add cat: 0 L from 0 s to 1 h; c0 1e-3 mol\n{decay}",
    "add cat: 0 L at 0 s; early 1e-3 mol\nreaction wake: early -> c0; k 0.1\n{decay}",
    "add cat: 0 L at 0 s; c0 1e-3 mol\nadd more: 0 L at 90 min; c0 1e-3 mol\n{decay}",
    "add cat: 0 L at 0 s; c0 {draw_power(edit rng, -33.0, -21.0)} mol",
    "add cat: 0 L at 0 s; early 1e-3 mol\nreaction wake: early -> c0; k 1e-22",
  )

  tolerance = each(Tolerance {}, rough, Tolerance { absolute: 1e-40 })
  expect samples_at(cycle.text + lines, tolerance) fails solver.Stuck { obstacle: :idle_cycle, .. }
}

test "a drawn cycle turns for just as long as it holds a real amount" {
  set_time_limit(120s)
  var rng = random.new(each(0..6))
  cycle = draw_cycle(edit rng)
  moles = draw_power(edit rng, -12.0, -2.0)
  wake = "reaction wake: early -> later; k 0.01\nreaction rise: later -> c0; k 0.01"
  (lines, seconds) = each(
    ("", 0.0),
    ("add cat: 0 L at 0 s; c0 {moles} mol", 7200.0),
    ("add cat: 0 L from 1000 s to 3 h; c0 {moles} mol", 6200.0),
    ("add cat: 0 L at 1000 s; early 1e-3 mol\n{wake}", 6200.0),
    ("add cat: 0 L at 0 s; c0 1e-3 mol\nreaction die: c0 -> dead; k 1e-6; order c0 0", 1000.0),
  )

  left = samples_at(cycle.text + lines, Tolerance {})[2].concentrations[0]
  expect left.is_near((-cycle.k * seconds).exp(), 1e-7)
}

test "a catalyst may die once its cycle has nothing left to do" {
  set_time_limit(120s)
  var rng = random.new(each(0..4))
  cycle = draw_cycle(edit rng)
  lines = """
    add cat: 0 L at 0 s; c0 1e-3 mol
    reaction die: c0 -> dead; k 0.01
    species X C
    reaction spoil: S -> X; k 0.1
    """
  made = samples_at(cycle.text + lines, Tolerance {})[2].concentrations[1]
  expect made.is_near(cycle.k / (cycle.k + 0.1), 1e-9)
}

test "a cycle of traces passes on what a real amount supplies to it" {
  var rng = random.new(each(0..6))
  cycle = draw_cycle(edit rng)
  k = draw_power(edit rng, 0.0, 6.0)
  lines = """
    add cat: 0 L at 0 s; c0 1e-3 mol
    species aside PdC
    reaction out: c1 -> aside; k {k}; order c1 0
    reaction back: aside -> c1; k {3.0 * k}; order aside 0
    """
  left = samples_at(cycle.text + lines, Tolerance {})[2].concentrations[0]
  expect left.is_near((-cycle.k * 7200.0).exp(), 1e-7)
}
