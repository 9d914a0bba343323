// Checks that the moles of each species are what the vessel began with, plus what was added, plus
// what its reactions made, less what they used.

import random
import ./drawn_batch { draw_fed_batch, recipe_text, with_orders }
import ./plain_model { PlainBatch }
import ./recipe
import ./solver
import ./tolerance { Tolerance }

// Some of these are as close as a recipe's times can be, and one is after the batch ends.
const close_times = [0.0, 1e-250, 1e-9, 7.0, 7.0000000000001, 7.001, 33.0, 60.0, 90.0]

fn moles_by_the_books(batch: PlainBatch, sample: solver.Sample, species: Int) -> F64 {
  var moles = batch.initial[species] * (batch.liters else 1.0)
  for addition in batch.additions {
    if addition.to <= sample.seconds {
      moles += addition.moles[species]
    } else if addition.from < sample.seconds {
      moles += addition.moles[species] * (sample.seconds - addition.from)
        / (addition.to - addition.from)
    }
  }

  for at, reaction in batch.reactions {
    moles += F64(reaction.makes(species)) * sample.extents[at] * sample.liters
  }

  moles
}

fn expect_books_add_up(batch: PlainBatch, edit rng: random.Rng) {
  sample_times = close_times.filter(time => time == 60.0 or (time < 60.0 and rng.chance(0.4)))
  parsed = recipe.parse(recipe_text(batch, sample_times, edit rng), 1000)
  loose = solver.Settings { tolerance: Tolerance { relative: 1e-3, absolute: 1e-9 } }
  for sample in solver.run(parsed.batch, loose).samples {
    // A fast cycle's extents are huge, and a float only holds 16 digits of each.
    allowed = 1e-10 + 1e-13 * sample.liters * sample.extents.sum(extent => extent.abs())
    for species, amount in sample.concentrations {
      expect amount >= 0.0
      expect (amount * sample.liters).is_near(moles_by_the_books(batch, sample, species), allowed)
    }
  }
}

test "the books add up at every sample, however brief the additions and loose the tolerance" {
  set_time_limit(120s)
  var rng = random.new(each(0..200))
  batch = draw_fed_batch(edit rng, close_times)
  expect_books_add_up(batch, edit rng)
}

test "the books add up whatever the orders are, even as fast reactions run out of reactants" {
  set_time_limit(120s)
  var rng = random.new(each(0..200))
  ordered = with_orders(draw_fed_batch(edit rng, close_times), :lasting, edit rng)
  batch = with_orders(ordered, :zero, edit rng)
  expect_books_add_up(batch, edit rng)
}
