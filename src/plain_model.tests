// A slow, plain model of a batch, written from README.md. It has to share no code with the program,
// or one slip would change both.

pub const species_count = 6

// `value` is the constant at 25 C.
pub data Rate { value: F64, kilojoules: F64 }

// Each side lists its molecules one by one, so 2 A + B is [A, A, B].
pub data PlainReaction {
  left: List<Int>,
  right: List<Int>,
  forward: Rate,
  backward: Rate?,
  orders: Map<Int, Int> = Map(),  // by species
}

// `moles` has an amount for every species. It goes in all at once if `from` and `to` are equal.
pub data PlainAddition { liters: F64, moles: List<F64>, from: F64, to: F64 }

pub data PlainBatch {
  initial: List<F64>,
  reactions: List<PlainReaction>,
  points: List<(F64, F64)>,  // seconds and kelvin
  liters: F64? = none,
  additions: List<PlainAddition> = [],
}

// What's done to the vessel in each second.
data Forcing { warming: F64 = 0.0, liters: F64, moles: List<F64> }

pub fn Rate.at(self, kelvin: F64) -> F64 {
  @value * (-1000.0 * @kilojoules / 8.314462618 * (1.0 / kelvin - 1.0 / 298.15)).exp()
}

// This is negative for a species that it uses up.
pub fn PlainReaction.makes(self, species: Int) -> Int {
  @right.count(other => other == species) - @left.count(other => other == species)
}

// Returns the forward rate while no reactant has run out.
fn PlainReaction.full_rate(self, values: [F64], kelvin: F64) -> F64 {
  var rate = @forward.at(kelvin)
  for species in @left {
    if not @orders.has(species) { rate *= values[species] }
  }

  for species, order in @orders {
    for _ in 0..order { rate *= values[species] }
  }

  rate
}

fn PlainReaction.can_exhaust(self, species: Int) -> Bool {
  @orders.get(species) is some(0) and @makes(species) < 0
}

// Returns the concentrations, the extents in mol and then the volume, at each of the times. Those
// have to start at 0, rise, and include every time in the temperature program and the additions.
//
// If a reactant of order 0 can run out, say how many `slices` to cut each wait into. That only
// suits slow reactions, and its error is in proportion to a slice's length.
pub fn PlainBatch.solve(self, times: [F64], slices: Int? = none) -> List<List<F64>> {
  first = @initial + List.filled(@reactions.size, 0.0) + [@liters else 1.0]
  var rows: List<List<F64>> = [@charged(first, 0.0)]
  for at in 1..times.size {
    (kelvin, warming) = @heating_from(times[at - 1])
    forcing = Forcing { ..@feeding_from(times[at - 1]), warming }
    start = rows[at - 1] + [kelvin]
    seconds = times[at] - times[at - 1]
    var values = if slices is some(count) {
      @follow_in_slices(start, forcing, seconds / F64(count), count)
    } else {
      @follow(start, forcing, seconds)
    }

    _ = values.pop()
    rows.push(@charged(values, times[at]))
  }

  rows
}

fn PlainBatch.charged(self, take row: List<F64>, now: F64) -> List<F64> {
  for addition in @additions.filter(listed => listed.from == now and listed.to == now) {
    before = row[row.size - 1]
    after = before + addition.liters
    for species, moles in addition.moles { row[species] = (row[species] * before + moles) / after }
    row[row.size - 1] = after
  }

  row
}

fn PlainBatch.feeding_from(self, now: F64) -> Forcing {
  running = @additions.filter(addition => addition.from <= now and now < addition.to)
  Forcing {
    liters: running.sum(flow => flow.liters / (flow.to - flow.from)),
    moles: List.filled_by(
      species_count,
      species => running.sum(flow => flow.moles[species] / (flow.to - flow.from)),
    ),
  }
}

// Returns the temperature, and how fast it rises from then on.
pub fn PlainBatch.heating_from(self, now: F64) -> (F64, F64) {
  for at in 1..@points.size {
    (start, from) = @points[at - 1]
    (end, to) = @points[at]
    warming = (to - from) / (end - start)
    if start <= now < end { return (from + warming * (now - start), warming) }
  }

  (@points[@points.size - 1].1, 0.0)
}

// The rate laws. From here on, the temperature is the last of the values. `shares` says
// how much of the demand for each species can be met.
fn PlainBatch.slopes(self, values: [F64], forcing: Forcing, shares: [F64] = []) -> List<F64> {
  kelvin = values[values.size - 1]
  liters = values[values.size - 2]
  var slopes = List.filled(values.size, 0.0)
  for species, moles in forcing.moles {
    slopes[species] = (moles - values[species] * forcing.liters) / liters
  }

  for at, reaction in @reactions {
    var forward = reaction.full_rate(values, kelvin)
    var backward = reaction.backward?.at(kelvin) else 0.0
    for species, share in shares {
      if share < 1.0 and reaction.can_exhaust(species) { forward *= share }
    }

    for species in reaction.right { backward *= values[species] }
    for species in reaction.left { slopes[species] -= forward - backward }
    for species in reaction.right { slopes[species] += forward - backward }
    slopes[species_count + at] = (forward - backward) * liters
  }

  slopes[values.size - 2] = forcing.liters
  slopes[values.size - 1] = forcing.warming
  slopes
}

// In each slice, the reactions of order 0 can't take more of a species than there is.
fn PlainBatch.follow_in_slices(
  self,
  take values: List<F64>,
  forcing: Forcing,
  slice: F64,
  count: Int,
) -> List<F64> {
  for _ in 0..count {
    var wanted = [0.0; species_count]
    for reaction in @reactions {
      extent = slice * reaction.full_rate(values, values[values.size - 1])
      for species, _ in reaction.orders {
        if reaction.can_exhaust(species) {
          wanted[species] -= F64(reaction.makes(species)) * extent
        }
      }
    }

    shares = List.filled_by(species_count, species => if wanted[species] > 0.0 {
      min(values[species] / wanted[species], 1.0)
    } else {
      1.0
    })

    slopes = @slopes(values, forcing, shares)
    for at, slope in slopes { values[at] += slice * slope }
  }

  values
}

fn PlainBatch.follow(self, take values: List<F64>, forcing: Forcing, seconds: F64) -> List<F64> {
  var left = seconds, step = 1e-7
  while left > 0.0 {
    step = min(step, left)
    if @extrapolate(values, forcing, step) is some(next) {
      values = next
      left -= step
      step *= 1.5
    } else {
      step /= 3.0
    }
  }

  values
}

// Crosses a step in 1, 2, 3 and more Euler steps, and extrapolates to infinitely many (Richardson's
// method). Returns none if that doesn't settle.
fn PlainBatch.extrapolate(self, start: [F64], forcing: Forcing, step: F64) -> List<F64>? {
  columns = @jacobian_columns(start, forcing)
  var coarser = List<List<F64>>()
  for count in 1..=7 {
    var finer: List<List<F64>> = [@euler(start, forcing, columns, step / F64(count), count)]
    for at, before in coarser {
      weight = F64(count - at - 1) / F64(at + 1)
      finer.push(
        List.filled_by(start.size, i => finer[at][i] + weight * (finer[at][i] - before[i]))
      )
    }

    if finer is [.., rough, best] and all_near(rough, best, 1e-9, 1e-14) { return best }
    coarser = finer
  }

  none
}

fn PlainBatch.jacobian_columns(self, values: [F64], forcing: Forcing) -> List<List<F64>> {
  here = @slopes(values, forcing)
  List.filled_by(values.size, column => {
    var nudged = copy values
    nudged[column] += 1e-7
    there = @slopes(nudged, forcing)
    List.filled_by(values.size, row => (there[row] - here[row]) / 1e-7)
  })
}

// Each step solves (I - step J) change = step slopes. J only keeps it stable, so it can be rough.
fn PlainBatch.euler(
  self,
  start: [F64],
  forcing: Forcing,
  columns: [List<F64>],
  step: F64,
  count: Int,
) -> List<F64> {
  size = start.size
  var matrix = List.filled_by(size, row => columns.map(column => -step * column[row]))
  for at in 0..size { matrix[at][at] += 1.0 }
  for pivot in 0..size {
    for row in pivot + 1..size {
      matrix[row][pivot] /= matrix[pivot][pivot]
      for at in pivot + 1..size { matrix[row][at] -= matrix[row][pivot] * matrix[pivot][at] }
    }
  }

  var values = copy start
  for _ in 0..count {
    var change = @slopes(values, forcing)
    for row in 0..size {
      for at in 0..row { change[row] -= matrix[row][at] * change[at] }
    }

    for row in reverse 0..size {
      for at in row + 1..size { change[row] -= matrix[row][at] * change[at] }
      change[row] /= matrix[row][row]
      values[row] += step * change[row]
    }
  }

  values
}

fn all_near(first: [F64], second: [F64], relative: F64, absolute: F64) -> Bool {
  for at, value in first {
    if not ((value - second[at]).abs() <= absolute + relative * value.abs()) { return false }
  }

  true
}

test "the model matches the formula for a slow reaction that feeds a fast one" {
  slow = Rate { value: 1.0, kilojoules: 0.0 }
  batch = PlainBatch {
    initial: [1.0, 0.0, 0.0, 0.0, 0.0, 0.0],
    reactions: [
      PlainReaction { left: [0], right: [1], forward: slow, backward: none },
      PlainReaction { left: [1], right: [2], forward: Rate { ..slow, value: 1e7 }, backward: none },
    ],
    points: [(0.0, 300.0)],
  }

  found = batch.solve([0.0, 2.0])[1]
  expect found[0].is_near((-2.0).exp(), 1e-9)
  expect found[1].is_near((-2.0).exp() / (1e7 - 1.0), 1e-15)
}
