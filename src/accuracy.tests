// Checks the curves of drawn recipes, against the plain model and against each other.

import random
import ./drawn_batch {
  draw_batch, draw_fed_batch, draw_flash_batch, draw_freezing_batch, recipe_text, times,
  with_orders,
}
import ./helpers { expect_all_near }
import ./plain_model { PlainAddition, PlainBatch, species_count }
import ./recipe
import ./solver

fn expect_agreement(batch: PlainBatch, edit rng: random.Rng) {
  sample_times = times.filter(time => time == 0.0 or time == 60.0 or rng.chance(0.5))
  parsed = recipe.parse(recipe_text(batch, sample_times, edit rng), 1000)
  samples = solver.run(parsed.batch).samples
  expect samples.map(sample => sample.seconds) == sample_times

  for at, wanted in batch.solve(times) {
    sample = samples.first_where(taken => taken.seconds == times[at]) else continue
    expect sample.kelvin.is_near(batch.heating_from(times[at]).0, 1e-10)
    moles_through = sample.extents.map(extent => extent * sample.liters)
    expect_all_near(sample.concentrations + moles_through + [sample.liters], wanted)
  }
}

test "drawn stiff recipes give the plain model's concentrations and extents" {
  set_time_limit(120s)
  var rng = random.new(each(0..60))
  batch = draw_batch(edit rng)
  expect_agreement(batch, edit rng)
}

test "drawn fed batches give the plain model's concentrations, extents and volumes" {
  set_time_limit(120s)
  var rng = random.new(each(0..40))
  batch = draw_fed_batch(edit rng, times)
  expect_agreement(batch, edit rng)
}

test "drawn batches with orders, fed or not, give the plain model's results" {
  set_time_limit(120s)
  var rng = random.new(each(0..60))
  batch = if rng.chance(0.5) { draw_batch(edit rng) } else { draw_fed_batch(edit rng, times) }
  expect_agreement(with_orders(batch, :lasting, edit rng), edit rng)
}

fn final_concentrations(text: Str) -> List<F64> {
  samples = solver.run(recipe.parse(text, 10_000).batch).samples
  samples[samples.size - 1].concentrations
}

fn expect_same_end(text: Str, other_text: Str) {
  expect_all_near(final_concentrations(text), final_concentrations(other_text))
}

test "the curves don't depend on how often they're sampled, even as reactions freeze" {
  set_time_limit(120s)
  var rng = random.new(each(0..100))
  text = recipe_text(draw_freezing_batch(edit rng), [60.0], edit rng)
  expect_same_end(text, "{text}sample every 0.1 s until 60 s")
}

test "a frozen wait before the heat doesn't change what a batch makes" {
  set_time_limit(120s)
  var rng = random.new(each(0..400))
  at_once = draw_flash_batch(edit rng)
  delayed = PlainBatch { ..at_once, points: [(0.0, 100.0), (1e5, 100.0), (1e5, 420.0)] }
  expect_same_end(recipe_text(delayed, [2e5], edit rng), recipe_text(at_once, [1e5], edit rng))
}

test "a late charge into an empty vessel makes what it would have made at the start" {
  set_time_limit(120s)
  var rng = random.new(each(0..60))
  at_once = draw_flash_batch(edit rng)
  delayed = PlainBatch {
    ..at_once,
    initial: List.filled(species_count, 0.0),
    liters: 1.0,
    additions: [PlainAddition { liters: 0.0, moles: at_once.initial, from: 1e5, to: 1e5 }],
  }

  expect_same_end(recipe_text(delayed, [2e5], edit rng), recipe_text(at_once, [1e5], edit rng))
}

// The solver doesn't start again from its first step there.
test "a charge or a flow in the midst of a long log makes what it would have made alone" {
  set_time_limit(120s)
  var rng = random.new(each(0..30))
  flash = draw_flash_batch(edit rng)
  to = each(1e5, 1e5 + 50.0)
  alone = PlainBatch {
    ..flash,
    initial: List.filled(species_count, 0.0),
    liters: 1.0,
    additions: [PlainAddition { liters: 0.0, moles: flash.initial, from: 1e5, to }],
  }

  text = recipe_text(alone, [1.1e5], edit rng)
  log = List.filled_by(1100, line => "add idle{line}: 0 L at {100 * line} s\n").join("")
  expect_same_end(text + log, text)
}
