// Solves the linear systems of an implicit step, by sparse LU factoring.
//
// Pivots always come from the diagonal. Exchanging rows would mix the rounding of plentiful species
// into absent ones, and make them negative. The matrix nears the identity as a step shrinks, so the
// cure for a bad pivot is a smaller step.

// A pivot that cancels to less than this share of its first value is mostly rounding.
const least_pivot_share = 1e-14

// The order in which to eliminate the rows, and the columns that each row's factors can fill.
pub type Pattern {
  order: List<Size>,
  earlier: List<List<Size>>,  // in the order of elimination
  later: List<List<Size>>,
}

// Plans for matrices that are zero except on the diagonal and at the given rows and columns.
//
// The row with the fewest neighbors goes next. A reagent that meets every species would fill the
// whole matrix if it went first.
pub fn Pattern.new(size: Size, places: [(Size, Size)]) -> Pattern {
  var neighbors = List.filled(size, Set<Size>())
  for (row, column) in places {
    if row == column { continue }
    neighbors[row].add(column)
    neighbors[column].add(row)
  }

  empty = List.filled(size, List<Size>())
  var pattern = Pattern { order: [], earlier: empty, later: empty }
  var waiting: List<Size> = List.filled_by(size, row => row)
  while waiting.find_min_by(row => neighbors[row].size) is some(at) {
    next = waiting.swap_remove(at)
    later = neighbors[next].keys()
    for row in later {
      pattern.earlier[row].push(next)
      _ = neighbors[row].swap_remove(next)
      neighbors[row].extend(later.filter(column => column != row))
    }

    pattern.order.push(next)
    pattern.later[next] = later
  }

  pattern
}

// Entries for the same place add up.
pub data Entry { column: Size, value: F64 }

// `lower` has a value for each of the row's earlier columns, and `upper` for each later one.
type Row { lower: List<F64> = [], pivot: F64 = 0.0, upper: List<F64> = [] }

pub type Factors { pattern: read Pattern, rows: List<Row> }

// Factors a matrix that fits the pattern, or returns none if it has a pivot that can't be trusted.
pub fn Pattern.factor(self, matrix: [List<Entry>]) -> Factors? {
  var rows = List.filled(matrix.size, Row {})
  var work = List.filled(matrix.size, 0.0)  // This holds one row, and is all zeros between rows.
  for at in @order {
    for entry in matrix[at] { work[entry.column] += entry.value }
    diagonal = work[at]

    var lower = List.filled(@earlier[at].size, 0.0)
    for index, source in @earlier[at] {
      multiplier = replace(edit work[source], 0.0) / rows[source].pivot
      lower[index] = multiplier
      if multiplier == 0.0 { continue }
      upper = rows[source].upper
      for place, column in @later[source] { work[column] -= multiplier * upper[place] }
    }

    pivot = replace(edit work[at], 0.0)
    if not (pivot.abs() > least_pivot_share * diagonal.abs()) { return none }
    rows[at] = Row {
      lower,
      pivot,
      upper: @later[at].map(column => replace(edit work[column], 0.0)),
    }
  }

  Factors { pattern: self, rows }
}

// Returns the vector that the matrix takes to `values`.
pub fn Factors.solve(self, take values: List<F64>) -> List<F64> {
  require values.size == @rows.size

  for at in @pattern.order {
    values[at] -= dot(@rows[at].lower, @pattern.earlier[at], values)
  }

  for at in reverse @pattern.order {
    values[at] = (values[at] - dot(@rows[at].upper, @pattern.later[at], values)) / @rows[at].pivot
  }

  values
}

fn dot(weights: [F64], columns: [Size], values: [F64]) -> F64 {
  var total = 0.0
  for place, column in columns { total += weights[place] * values[column] }
  total
}
