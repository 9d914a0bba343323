import math

fn solve_dense(rows: [List<F64>], values: [F64]) -> List<F64>? {
  var places = List<(Size, Size)>(), matrix = List.filled(rows.size, List<Entry>())
  for at, row in rows {
    for column, value in row {
      if value == 0.0 { continue }
      places.push((at, column))
      matrix[at].push(Entry { column, value })
    }
  }

  pattern = Pattern(rows.size, places)
  factors = try pattern.factor(matrix)
  factors.solve(values)
}

test "solving undoes multiplying" (entries: [i8?; 36], wanted: [i8; 6]) {
  var rows =
    List.filled_by(6, row => List.filled_by(6, column => F64(entries[6 * row + column] else 0)))
  for at in 0..6 { rows[at][at] += 900.0 }
  vector = wanted.map(value => F64(value))

  solution = solve_dense(rows, rows.map(row => math.dot(row, vector)))
    else panic("a dominant diagonal has good pivots")
  for at, found in solution { expect (found - vector[at]).abs() < 1e-11 }
}

test "a pivot that's zero, mostly rounding or not finite is refused" {
  expect solve_dense([[each(0.0, F64.nan(), F64.infinity())]], [1.0]) is none
  expect solve_dense([[1e15 + 1.0, -1e15], [-1e15, 1e15 + 1.0]], [1.0, 1.0]) is none
  expect solve_dense([[1e12 + 1.0, -1e12], [-1e12, 1e12 + 1.0]], [1.0, 1.0]) is not none
}
