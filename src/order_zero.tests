import random
import ./drawn_batch { draw_slow_batch, recipe_text, slow_times }
import ./helpers {
  checking, conversion_of, draw_power, expect_all_near, feeding, held, is_close, network_of,
  reaction, samples_at,
}
import ./network { Reaction, Term }
import ./plain_model { Rate }
import ./recipe
import ./solver { Batch, Settings, run }
import ./temperature { Point, Program }

test "a reaction of order 0 keeps its pace to the end of its reactant, and then stops" {
  k = each(1e-6, 1.0, 1e12)
  amount = each(1e-9, 1.0)
  network = network_of(["C", "C"], [conversion_of(0, k, 0)])
  sample_times = [0.5, 0.999_999, 1.000_001, 1e3].map(share => share * amount / k)
  samples = run(held(network, [amount, 0.0], sample_times)).samples
  for sample in samples {
    used = min(k * sample.seconds, amount)
    expect sample.concentrations[0].is_near(amount - used, 1e-12 * amount)
    expect sample.concentrations[1].is_near(used, 1e-12 * amount)
    expect sample.extents[0].is_near(used, 1e-12 * amount)
  }

  expect samples[3].concentrations[0] == 0.0
}

test "a reaction of order 0 takes what's fed, up to its own rate" {
  per_second = each(1e-9, 0.05, 0.1, 0.1001, 0.3)
  batch = Batch {
    ..held(network_of(["C", "C"], [conversion_of(0, 0.1, 0)]), [0.0, 0.0], [5.0, 20.0, 90.0]),
    dosing: feeding(0.0, 0, 10.0 * per_second, 10.0, 20.0),
  }

  solved = run(batch)
  [waiting, fed, drained] = solved.samples else panic("there are three samples")
  expect waiting.concentrations == [0.0, 0.0]
  expect is_close(fed.concentrations[1], 10.0 * min(per_second, 0.1))
  expect fed.concentrations[0].is_near(10.0 * max(per_second - 0.1, 0.0), 1e-12)
  expect is_close(drained.concentrations[1], 10.0 * per_second)
  expect solved.effort.accepted < 1_000
}

test "reactions that are short of the same reactant share it by their rates" {
  other = Reaction { ..conversion_of(0, 3.0, 0), products: [Term { species: 2, coefficient: 1 }] }
  batch = Batch {
    ..held(network_of(["C", "C", "C"], [conversion_of(0, 1.0, 0), other]), [0.0, 0.0, 0.0], [10.0]),
    dosing: feeding(1.0, 0, 8.0, 0.0, 10.0),
  }

  found = run(batch).samples[0].concentrations
  expect is_close(found[1], 1.0) and is_close(found[2], 3.0)
}

test "two reactants of order 0 that are fed in just the right ratio are both used as they come" {
  ratio: u16 = each(1, 3)
  joining = Reaction {
    ..reaction([(ratio, 0), (1, 1)], [(1, 2)], each(1.0, 1e9)),
    orders: Map.of_pairs([(0, 0), (1, 0)]),
  }

  var batch = held(network_of(["H", "N", "NH{ratio}"], [joining]), [0.0, 0.0, 0.0], [20.0])
  batch.dosing = feeding(1.0, 1, 0.1, 10.0, 20.0)
  batch.dosing.additions[0].whole.moles[0] = 0.1 * F64(ratio)

  solved = run(batch, Settings { max_steps: 1_000 })
  expect is_close(solved.samples[0].concentrations[2], 0.05)
}

// After a frozen wait of 100 s, a catalyst forms, which makes the supply of the second species
// t mol/(L s). It's used at 3 mol/(L s).
fn rising_supply(stock: F64, end: F64) -> Batch {
  supply = Reaction {
    ..reaction([(1, 0), (1, 4)], [(1, 1), (1, 4)], 1.0),
    orders: Map.of_pairs([(0, 0)]),
  }

  var reactions = [supply, conversion_of(1, 3.0, 0), conversion_of(3, 1.0, 0)]
  for edit listed in reactions {
    listed.forward.reference_kelvin = 300.0
    listed.forward.activation_energy = 1e5
  }

  network = network_of(["C", "C", "C", "Pt", "Pt"], reactions)
  var batch = held(network, [999.0, stock, 0.0, 99.0, 0.0], [100.0 + end])
  batch.program = Program(100.0)
  batch.program.add(Point { seconds: 100.0, kelvin: 100.0 })
  batch.program.add(Point { seconds: 100.0, kelvin: 300.0 })
  batch
}

test "a reactant of order 0 builds up from the moment that its supply passes its use" {
  end = each(3.01, 4.0, 10.0)
  built_up = run(rising_supply(0.0, end)).samples[0].concentrations[1]
  expect is_close(built_up, (end - 3.0).powi(2) / 2.0)
}

// The solver follows such polynomials exactly, so its steps grow long enough to cross the whole
// dip.
test "a reactant of order 0 that runs out and comes back isn't borrowed from meanwhile" {
  stock = each(1.0, 4.2, 4.49)
  end = each(6.0, 9.0, 30.0)
  built_up = run(rising_supply(stock, end)).samples[0].concentrations[1]
  expect is_close(built_up, (end - 3.0).powi(2) / 2.0)
}

test "a supply that briefly passes a reaction's rate doesn't speed it up" {
  // A second catalyst decays steadily, which makes the supply t (1 - t / 12.1) mol/(L s).
  supply = Reaction {
    ..reaction([(1, 0), (1, 3), (1, 4)], [(1, 1), (1, 3), (1, 4)], 1.0),
    orders: Map.of_pairs([(0, 0)]),
  }

  reactions = [supply, conversion_of(1, 3.0, 0), conversion_of(4, 1.0 / 12.1, 0)]
  network = network_of(["C", "C", "C", "Pt", "N", "N"], reactions)
  end = each(6.65, 6.8, 7.1)
  first = F64(each(1..6))
  batch = Batch {
    ..held(network, [99.0, 0.0, 0.0, 0.0, 1.0, 0.0], [first, end]),
    dosing: feeding(0.0, 3, 10.0, 0.0, 10.0),
  }

  // It's above 3 mol/(L s) from 5.5 s to 6.6 s, and what builds up then lasts until 7.15 s.
  surplus = (end - 5.5).powi(2) * (7.15 - end) / 36.3
  expect is_close(run(batch).samples[1].concentrations[1], surplus)
}

test "a base of order 0 runs out in a drawn fast equilibrium, which then stays where it is" {
  set_time_limit(120s)
  var rng = random.new(each(0..12))
  forward = draw_power(edit rng, 7.0, 10.0)
  ratio = draw_power(edit rng, -1.0, 0.5)
  base = 0.1 + 0.3 * rng.float()
  text = """
    species X NH 1 mol/L
    species acid NH 0.01 mol/L
    species base C {base} mol/L
    species free N
    species salt CH
    reaction make: X -> acid; k 1e-3
    reaction take: acid + base -> free + salt; k {forward}; order base 0
    reaction give: free + salt -> acid + base; k {ratio * forward}
    temperature 25 C at 0 s
    sample every 5 min until 1 h
    product free
    limit acid <= 1 mol/L
    """
  for sample in samples_at(text, each(Tolerance {}, Tolerance { absolute: 1e-40 }))[1..] {
    // While there's base, ratio * salt^2 = acid = made - salt.
    made = 1.01 - (-1e-3 * sample.seconds).exp()
    salt = min(((1.0 + 4.0 * ratio * made).sqrt() - 1.0) / (2.0 * ratio), base)
    expect sample.concentrations[4].is_near(salt, 1e-7)
    expect sample.concentrations[2].is_near(base - salt, 1e-7)
  }
}

test "a reactant of order 0 builds up between drawn fast reactions, once its supply passes its use" {
  set_time_limit(120s)
  var rng = random.new(each(0..12))
  supply = Rate { value: draw_power(edit rng, 2.0, 7.0), kilojoules: 70.0 }
  use = supply.value * draw_power(edit rng, 0.2, 1.5)
  drain = draw_power(edit rng, 9.0, 11.0)
  text = """
    species A C
    species B C 1 mol/L
    reaction supply: B -> A; k {supply.value} at 25 C Ea 70 kJ/mol
    reaction use: A -> B; k {use}; order A 0
    reaction drain: A -> B; k {drain}
    temperature 25 C at 0 s
    temperature 80 C at 1 h
    sample every 10 min until 1 h
    product A
    limit B <= 1 mol/L
    """
  for sample in samples_at(text, each(Tolerance {}, checking)) {
    k = supply.at(sample.kelvin)
    steady = max(k - use, 0.0) / (k + drain)
    expect sample.concentrations[0].is_near(steady, 1e-6 * steady + 1e-20)
  }
}

test "drawn slow batches whose reactants run out give what the model does in thin slices" {
  set_time_limit(120s)
  var rng = random.new(each(0..40))
  batch = draw_slow_batch(edit rng)
  coarse = batch.solve(slow_times, slices: 2_000)
  fine = batch.solve(slow_times, slices: 4_000)
  parsed = recipe.parse(recipe_text(batch, slow_times, edit rng), 1000)
  for at, sample in run(parsed.batch).samples {
    moles_through = sample.extents.map(extent => extent * sample.liters)
    for place, found in sample.concentrations + moles_through {
      // Halving the slices halves the model's error, so this takes most of it away.
      expect found.is_near(2.0 * fine[at][place] - coarse[at][place], 1e-5)
    }
  }
}

test "checking a drawn batch whose reactants run out or build up confirms its result" {
  set_time_limit(120s)
  var rng = random.new(each(0..40))
  batch = draw_slow_batch(edit rng)
  text = recipe_text(batch, slow_times, edit rng)
  checked = samples_at(text, checking)
  for at, sample in samples_at(text, Tolerance {}) {
    wanted = checked[at].concentrations + checked[at].extents
    expect_all_near(sample.concentrations + sample.extents, wanted)
  }
}
