test "solving undoes multiplying" (entries: [i8; 16], wanted: [i8; 4]) {
  var rows = List.filled_by(4, row => List.filled_by(4, column => F64(entries[4 * row + column])))
  for at in 0..4 { rows[at][at] += 600.0 }
  vector = wanted.map(value => F64(value))

  factors = factor(rows) else panic("a dominant diagonal has good pivots")
  for at, found in factors.solve(rows.map(row => math.dot(row, vector))) {
    expect (found - vector[at]).abs() < 1e-11
  }
}

test "a pivot that's zero, mostly rounding or not finite is refused" {
  expect factor([[each(0.0, F64.nan(), F64.infinity())]]) is none
  expect factor([[1e15 + 1.0, -1e15], [-1e15, 1e15 + 1.0]]) is none
  expect factor([[1e12 + 1.0, -1e12], [-1e12, 1e12 + 1.0]]) is not none
}
