// A slow, plain model of a batch, written from README.md. It has to share no code with the program,
// or one slip would change both.

pub const species_count = 6

// `value` is the constant at 25 C.
pub data Rate { value: F64, kilojoules: F64 }

// Each side lists its molecules one by one, so 2 A + B is [A, A, B].
pub data PlainReaction { left: List<Int>, right: List<Int>, forward: Rate, backward: Rate? }

pub data PlainBatch {
  initial: List<F64>,
  reactions: List<PlainReaction>,
  points: List<(F64, F64)>,  // seconds and kelvin
}

pub fn Rate.at(self, kelvin: F64) -> F64 {
  @value * (-1000.0 * @kilojoules / 8.314462618 * (1.0 / kelvin - 1.0 / 298.15)).exp()
}

// Returns the concentrations and then the extents, at each of the times. Those have to start at 0,
// rise, and include every point of the temperature program.
pub fn PlainBatch.solve(self, times: [F64]) -> List<List<F64>> {
  var rows: List<List<F64>> = [@initial + List.filled(@reactions.size, 0.0)]
  for at in 1..times.size {
    (kelvin, warming) = @heating_from(times[at - 1])
    var values = @follow(rows[at - 1] + [kelvin], warming, times[at] - times[at - 1])
    _ = values.pop()
    rows.push(values)
  }

  rows
}

// Returns the temperature, and how fast it rises from then on.
pub fn PlainBatch.heating_from(self, now: F64) -> (F64, F64) {
  for at in 1..@points.size {
    (start, from) = @points[at - 1]
    (end, to) = @points[at]
    warming = (to - from) / (end - start)
    if start <= now < end { return (from + warming * (now - start), warming) }
  }

  (@points[@points.size - 1].1, 0.0)
}

// The rate laws. From here on, the temperature is the last of the values.
fn PlainBatch.slopes(self, values: [F64], warming: F64) -> List<F64> {
  kelvin = values[values.size - 1]
  var slopes = List.filled(values.size, 0.0)
  for at, reaction in @reactions {
    var forward = reaction.forward.at(kelvin)
    var backward = reaction.backward?.at(kelvin) else 0.0
    for species in reaction.left { forward *= values[species] }
    for species in reaction.right { backward *= values[species] }
    for species in reaction.left { slopes[species] -= forward - backward }
    for species in reaction.right { slopes[species] += forward - backward }
    slopes[species_count + at] = forward - backward
  }

  slopes[values.size - 1] = warming
  slopes
}

fn PlainBatch.follow(self, take values: List<F64>, warming: F64, seconds: F64) -> List<F64> {
  var left = seconds, step = 1e-7
  while left > 0.0 {
    step = min(step, left)
    if @extrapolate(values, warming, step) is some(next) {
      values = next
      left -= step
      step *= 1.5
    } else {
      step /= 3.0
    }
  }

  values
}

// Crosses a step in 1, 2, 3 and more Euler steps, and extrapolates to infinitely many (Richardson's
// method). Returns none if that doesn't settle.
fn PlainBatch.extrapolate(self, start: [F64], warming: F64, step: F64) -> List<F64>? {
  columns = @jacobian_columns(start)
  var coarser = List<List<F64>>()
  for count in 1..=7 {
    var finer: List<List<F64>> = [@euler(start, warming, columns, step / F64(count), count)]
    for at, before in coarser {
      weight = F64(count - at - 1) / F64(at + 1)
      finer.push(
        List.filled_by(start.size, i => finer[at][i] + weight * (finer[at][i] - before[i]))
      )
    }

    if finer is [.., rough, best] and all_near(rough, best, 1e-9, 1e-14) { return best }
    coarser = finer
  }

  none
}

fn PlainBatch.jacobian_columns(self, values: [F64]) -> List<List<F64>> {
  here = @slopes(values, 0.0)
  List.filled_by(values.size, column => {
    var nudged = copy values
    nudged[column] += 1e-7
    there = @slopes(nudged, 0.0)
    List.filled_by(values.size, row => (there[row] - here[row]) / 1e-7)
  })
}

// Each step solves (I - step J) change = step slopes. J only keeps it stable, so it can be rough.
fn PlainBatch.euler(
  self,
  start: [F64],
  warming: F64,
  columns: [List<F64>],
  step: F64,
  count: Int,
) -> List<F64> {
  size = start.size
  var matrix = List.filled_by(size, row => columns.map(column => -step * column[row]))
  for at in 0..size { matrix[at][at] += 1.0 }
  for pivot in 0..size {
    for row in pivot + 1..size {
      matrix[row][pivot] /= matrix[pivot][pivot]
      for at in pivot + 1..size { matrix[row][at] -= matrix[row][pivot] * matrix[pivot][at] }
    }
  }

  var values = copy start
  for _ in 0..count {
    var change = @slopes(values, warming)
    for row in 0..size {
      for at in 0..row { change[row] -= matrix[row][at] * change[at] }
    }

    for row in reverse 0..size {
      for at in row + 1..size { change[row] -= matrix[row][at] * change[at] }
      change[row] /= matrix[row][row]
      values[row] += step * change[row]
    }
  }

  values
}

fn all_near(first: [F64], second: [F64], relative: F64, absolute: F64) -> Bool {
  for at, value in first {
    if not ((value - second[at]).abs() <= absolute + relative * value.abs()) { return false }
  }

  true
}

test "the model matches the formula for a slow reaction that feeds a fast one" {
  slow = Rate { value: 1.0, kilojoules: 0.0 }
  batch = PlainBatch {
    initial: [1.0, 0.0, 0.0, 0.0, 0.0, 0.0],
    reactions: [
      PlainReaction { left: [0], right: [1], forward: slow, backward: none },
      PlainReaction { left: [1], right: [2], forward: Rate { ..slow, value: 1e7 }, backward: none },
    ],
    points: [(0.0, 300.0)],
  }

  found = batch.solve([0.0, 2.0])[1]
  expect found[0].is_near((-2.0).exp(), 1e-9)
  expect found[1].is_near((-2.0).exp() / (1e7 - 1.0), 1e-15)
}
