// Draws batches for the plain model, and writes them out as recipes for the program.

import random
import ./helpers { draw_power }
import ./plain_model { PlainAddition, PlainBatch, PlainReaction, Rate, species_count }

const carbons = [1, 1, 1, 2, 2, 3]

// The samples, the temperature program's points and the additions' times are drawn from these.
pub const times = [0.0, 1e-4, 0.02, 1.0, 10.0, 25.0, 40.0, 60.0]

// Slow batches are sampled and fed at these.
pub const slow_times = [0.0, 10.0, 25.0, 40.0, 60.0]

// Rate constants run from 1e-3 to 1e5.
fn draw_rate(edit rng: random.Rng) -> Rate {
  Rate {
    value: draw_power(edit rng, -3.0, 5.0),
    kilojoules: if rng.chance(0.25) { 0.0 } else { F64(rng.between(-10, 70)) },
  }
}

fn draw_side(edit rng: random.Rng) -> List<Int> {
  List.filled_by(rng.between(1, 3), _ => rng.below(species_count))
}

fn draw_reaction(edit rng: random.Rng) -> PlainReaction {
  loop {
    left = draw_side(edit rng)
    right = draw_side(edit rng)
    if left.sum(species => carbons[species]) != right.sum(species => carbons[species]) { continue }
    backward: Rate? = if rng.chance(0.4) { draw_rate(edit rng) } else { none }
    return PlainReaction { left, right, forward: draw_rate(edit rng), backward }
  }
}

pub fn draw_batch(edit rng: random.Rng) -> PlainBatch {
  corners = List.filled_by(rng.below(5), _ => rng.below(times.size)) + [0]
  PlainBatch {
    initial: List.filled_by(species_count, _ => if rng.chance(0.3) { 0.0 } else { rng.float() }),
    reactions: List.filled_by(rng.between(2, 6), _ => draw_reaction(edit rng)),
    points: corners.sorted().map(at => (times[at], F64(rng.between(270, 330)))),
  }
}

// Solvents, solids and solutions, whose times often overlap or coincide.
fn draw_addition(edit rng: random.Rng, moments: [F64]) -> PlainAddition {
  first = moments[rng.below(moments.size)]
  second = if rng.chance(0.3) { first } else { moments[rng.below(moments.size)] }
  PlainAddition {
    liters: if rng.chance(0.25) { 0.0 } else { draw_power(edit rng, -2.0, 1.0) },
    moles: List.filled_by(species_count, _ => if rng.chance(0.7) { 0.0 } else { rng.float() }),
    from: min(first, second),
    to: max(first, second),
  }
}

pub fn draw_fed_batch(edit rng: random.Rng, moments: [F64]) -> PlainBatch {
  PlainBatch {
    ..draw_batch(edit rng),
    liters: 0.2 + 2.0 * rng.float(),
    additions: List.filled_by(rng.between(1, 4), _ => draw_addition(edit rng, moments)),
  }
}

// With `lasting` orders, only a species that the reaction doesn't use up gets order 0, so none can
// run out.
pub type Orders = lasting | zero

// Gives orders to some reactants of the one-way reactions.
pub fn with_orders(take batch: PlainBatch, orders: Orders, edit rng: random.Rng) -> PlainBatch {
  for edit reaction in batch.reactions {
    if reaction.backward is not none { continue }
    for species in reaction.left {
      if not rng.chance(0.6) { continue }
      least = if reaction.makes(species) < 0 { 1 } else { 0 }
      reaction.orders[species] = match orders {
        :lasting => rng.between(least, 3)
        :zero => 0
      }
    }
  }

  batch
}

// Reactants of order 0 run out and build up in these, slowly enough for the model's thin slices.
pub fn draw_slow_batch(edit rng: random.Rng) -> PlainBatch {
  var batch = with_orders(draw_fed_batch(edit rng, slow_times), :zero, edit rng)
  batch.points = [(0.0, 290.0), (25.0, 305.0), (25.0, 285.0)]
  for edit reaction in batch.reactions {
    reaction.forward.value = 0.05 * rng.float()
    if edit reaction.backward is some(rate) { rate.value = 0.05 * rng.float() }
  }

  batch
}

// Rate constants run from 1e3 to 1e10 at `kelvin`.
fn draw_fast_rate(edit rng: random.Rng, kelvin: F64, kilojoules: F64) -> Rate {
  shape = Rate { value: 1.0, kilojoules }
  Rate { ..shape, value: draw_power(edit rng, 3.0, 10.0) / shape.at(kelvin) }
}

// Equilibria settle during a hold, and then a ramp slows them, often until they freeze. Some have
// negative activation energies, so it's heat that slows them.
pub fn draw_freezing_batch(edit rng: random.Rng) -> PlainBatch {
  cold = F64(rng.between(150, 270))
  hot = F64(rng.between(350, 450))
  (first, last, sign) = if rng.chance(0.75) { (hot, cold, 1.0) } else { (cold, hot, -1.0) }
  reactions = List.filled_by(rng.between(1, 3), _ => PlainReaction {
    ..draw_reaction(edit rng),
    forward: draw_fast_rate(edit rng, first, sign * F64(rng.between(60, 130))),
    backward: draw_fast_rate(edit rng, first, sign * F64(rng.between(60, 130))),
  })

  PlainBatch {
    initial: List.filled_by(species_count, _ => 0.1 + rng.float()),
    reactions,
    points: [(0.0, first), (40.0, first), (60.0, last)],
  }
}

// Nothing happens at 100 K, and at 420 K everything is over in a flash.
pub fn draw_flash_batch(edit rng: random.Rng) -> PlainBatch {
  reactions = List.filled_by(rng.between(2, 3), _ => PlainReaction {
    ..draw_reaction(edit rng),
    forward: draw_fast_rate(edit rng, 420.0, F64(rng.between(110, 130))),
    backward: none,
  })

  PlainBatch {
    initial: List.filled_by(species_count, _ => draw_power(edit rng, 0.0, -3.0)),
    reactions,
    points: [(0.0, 420.0)],
  }
}

fn addition_text(addition: PlainAddition, edit rng: random.Rng) -> Text {
  var text = if rng.chance(0.5) { "{addition.liters} L" } else { "{1000.0 * addition.liters} mL" }
  text += if addition.from == addition.to {
    " at {addition.from} s"
  } else {
    " from {addition.from} s to {addition.to} s"
  }

  for species, moles in addition.moles {
    if moles == 0.0 { continue }
    as_concentration = addition.liters > 0.0 and rng.chance(0.5)
    text += "; s{species} "
      + if as_concentration { "{moles / addition.liters} mol/L" } else { "{moles} mol" }
  }

  text
}

// The same rate can be written in any of three ways.
fn rate_text(rate: Rate, edit rng: random.Rng) -> Text {
  if rate.kilojoules == 0.0 {
    "k {rate.value}"
  } else if rng.chance(0.5) {
    "k {rate.at(323.15)} at 50 C Ea {rate.kilojoules} kJ/mol"
  } else {
    "A {rate.at(F64.infinity())} Ea {1000.0 * rate.kilojoules} J/mol"
  }
}

fn side_text(molecules: [Int]) -> Text {
  molecules.chunks_by(species => species).map(same => "{same.size} s{same[0]}").join(" + ")
}

pub fn recipe_text(batch: PlainBatch, sample_times: [F64], edit rng: random.Rng) -> Text {
  var text = "product s0\nlimit s1 <= 1 mol/L\n"
  for at, amount in batch.initial { text += "species s{at} C{carbons[at]} {amount} mol/L\n" }
  for (seconds, kelvin) in batch.points { text += "temperature {kelvin} K at {seconds} s\n" }
  for seconds in sample_times { text += "sample at {seconds} s\n" }
  for at, reaction in batch.reactions {
    arrow = if reaction.backward is none { "->" } else { "<=>" }
    text += "reaction r{at}: {side_text(reaction.left)} {arrow} {side_text(reaction.right)}"
    text += "; {rate_text(reaction.forward, edit rng)}"
    if reaction.backward is some(rate) { text += "; reverse {rate_text(rate, edit rng)}" }
    for species, order in reaction.orders { text += "; order s{species} {order}" }
    text += "\n"
  }

  for at, addition in batch.additions { text += "add a{at}: {addition_text(addition, edit rng)}\n" }
  if batch.liters is some(liters) { text += "volume {liters} L\n" }
  text
}
