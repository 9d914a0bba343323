// Solves the linear systems of an implicit step, by LU factoring.
//
// It never exchanges rows. An exchange would mix the rounding of plentiful species into absent
// ones, and make them negative. The matrix nears the identity as a step shrinks, so the cure for a
// bad pivot is a smaller step.

import math

// A pivot that cancels to less than this share of its first value is mostly rounding.
const least_pivot_share = 1e-14

// L is below the diagonal, and U is on and above it.
pub type Factors { rows: List<List<F64>> }

// Factors a square matrix, or returns none if it has a pivot that can't be trusted.
pub fn factor(take rows: List<List<F64>>) -> Factors? {
  size = rows.size
  diagonal = List.filled_by(size, at => rows[at][at])
  for at in 0..size {
    pivot = rows[at][at]
    if not (pivot.abs() > least_pivot_share * diagonal[at].abs()) { return none }

    for below in at + 1..size {
      if rows[below][at] == 0.0 { continue }  // Most pairs of species never meet.
      rows.edit_two(at, below, (source, target) => {
        multiplier = target[at] / pivot
        target[at] = multiplier
        for column in at + 1..size { target[column] -= multiplier * source[column] }
      })
    }
  }

  Factors { rows }
}

// Returns the vector that the matrix takes to `values`.
pub fn Factors.solve(self, take values: List<F64>) -> List<F64> {
  require values.size == @rows.size

  for at, row in @rows { values[at] -= math.dot(row[..at], values[..at]) }
  for at, row in reverse @rows {
    values[at] = (values[at] - math.dot(row[at + 1..], values[at + 1..])) / row[at]
  }

  values
}
