// Each row is the product and two impurities.
fn samples_of(rows: [[F64; 3]]) -> List<Sample> {
  rows.map(row => Sample { seconds: 0.0, kelvin: 300.0, concentrations: copy row[..], extents: [] })
}

fn stop_among(rows: [[F64; 3]], limit: Limit) -> Size? {
  best_stop(samples_of(rows), Goal { product: 0, impurities: [1, 2], limit })
}

fn near_miss_among(rows: [[F64; 3]], limit: Limit) -> Size? {
  near_miss(samples_of(rows), Goal { product: 0, impurities: [1, 2], limit })
}

test "the limit is on the sum, and may be met exactly" {
  rows = [[0.0, 0.0, 0.0], [4.0, 0.5, 0.5], [8.0, 1.0, 2.0], [6.0, 3.0, 3.0]]
  expect stop_among(rows, :concentration(0.9)) == 0
  expect stop_among(rows, :concentration(1.0)) == 1
  expect stop_among(rows, :concentration(99.0)) == 2
  expect stop_among(rows, :percent_of_product(24.0)) == 0
  expect stop_among(rows, :percent_of_product(25.0)) == 1
}

test "a batch can come back within the limit" {
  expect stop_among([[1.0, 0.0, 0.0], [2.0, 5.0, 0.0], [3.0, 0.1, 0.0]], :concentration(1.0)) == 2
}

test "there's no stop if no sample meets the limit" {
  expect stop_among([[1.0, 1.000000000000001, 0.0]], :concentration(1.0)) is none
  expect stop_among([[0.0, 1e-30, 0.0]], :percent_of_product(50.0)) is none
  expect stop_among([], :concentration(1.0)) is none
}

test "a plateau stops at its start, but near ties don't add up" {
  expect stop_among([[1.0, 0.0, 0.0], [1.0 + 1e-15, 0.0, 0.0]], :concentration(1.0)) == 0
  creeping = [[1.0, 0.0, 0.0], [1.0 + 7e-10, 0.0, 0.0], [1.0 + 14e-10, 0.0, 0.0]]
  expect stop_among(creeping, :concentration(1.0)) == 1
}

test "the stop matches a search in whole numbers" (rows: List<(u8, u8, u8)>, limit: u8) {
  most = rows.filter(row => Int(row.1) + row.2 <= limit).map(row => row.0).max()
  wanted = rows.find_where(row => Int(row.1) + row.2 <= limit and most == row.0)
  expect stop_among(
    rows.map(row => [F64(row.0), F64(row.1), F64(row.2)]),
    :concentration(F64(limit)),
  ) == wanted
}

// With so few amounts, samples often tie and often sit right at the limit.
type Few = Int where 0 <= it <= 5

test "a limit in percent matches a search in whole numbers" (
  rows: List<(Few, Few, Few)>,
  percent: u8,
) {
  whole = rows.map(((product, first, second)) => (20 * product, 7 * first, second))
  allowed = whole.filter(row => 100 * (row.1 + row.2) <= Int(percent) * row.0)
  most = allowed.map(row => row.0).max()
  expect stop_among(
    whole.map(row => [F64(row.0), F64(row.1), F64(row.2)]),
    :percent_of_product(F64(percent)),
  ) == whole.find_where(row => allowed.has(row) and most == row.0)
}

test "a sample exactly at the limit meets it, however floats round its decimals" {
  expect stop_among([[100.0, 29.0, 0.0]], :percent_of_product(29.0)) == 0
  expect stop_among([[1.0, 0.007, 0.0]], :percent_of_product(0.7)) == 0
  expect stop_among([[1.0, 0.1, 0.2]], :concentration(0.3)) == 0
  expect stop_among([[1.0, 0.3.nextafter(1.0), 0.0]], :concentration(0.3)) is none
  expect stop_among([[100.0, 29.0, 1e-300]], :percent_of_product(29.0)) is none
}

test "drawn decimals meet a limit that they equal, and no lower one" (
  product: u16,
  percent: u16,
  share: u32,
) {
  // The product and the percentage each have two places, so the impurity has six.
  total = (Int(product) + 1) * (Int(percent) + 1)
  first = Int(share) % total
  row = [
    F64.from_decimal(Int(product) + 1, -2),
    F64.from_decimal(first, -6),
    F64.from_decimal(total - first, -6),
  ]

  most = F64.from_decimal(total, -6)
  most_percent = F64.from_decimal(Int(percent) + 1, -2)
  expect stop_among([row], :concentration(most)) == 0
  expect stop_among([row], :percent_of_product(most_percent)) == 0
  expect stop_among([row], :concentration(most * (1.0 - 2e-15))) is none
  expect stop_among([row], :percent_of_product(most_percent * (1.0 - 2e-15))) is none
}

test "a near miss is over the limit by a part in a billion or less, and beats the stop" {
  limit = each(Limit.concentration(1.0), Limit.percent_of_product(50.0))
  within = [1.0, 0.0, 0.0]
  barely_over = [2.0, 1.0, 9e-10]
  expect near_miss_among([within, barely_over], limit) == 1
  expect near_miss_among([barely_over], limit) == 0
  expect near_miss_among([within, [2.0, 1.0, 11e-10]], limit) is none
  expect near_miss_among([within, [2.0, 1.0, 0.0]], limit) is none
  expect near_miss_among([barely_over, [each(2.0 - 1e-12, 2.0, 3.0), 0.0, 0.0]], limit) is none
}

// Each row is the product and one impurity in mol/L, and then the volume.
fn diluted_samples(rows: [[F64; 3]]) -> List<Sample> {
  rows.map(row => Sample {
    seconds: 0.0,
    kelvin: 300.0,
    liters: row[2],
    concentrations: [row[0], row[1]],
    extents: [],
  })
}

test "samples are ranked by moles, and judged by concentrations" (
  rows: List<(Few, Few, Few)>,
  limit: Few,
  is_percent: Bool,
) {
  allowed = rows.filter(row => if is_percent { 4 * row.1 <= limit * row.0 } else { row.1 <= limit })
  most = allowed.map(row => row.0 * (row.2 + 1)).max()
  goal = Goal {
    product: 0,
    impurities: [1],
    limit: if is_percent {
      :percent_of_product(25.0 * F64(limit))
    } else {
      :concentration(F64(limit))
    },
  }

  samples = diluted_samples(rows.map(row => [F64(row.0), F64(row.1), F64(row.2 + 1)]))
  expect best_stop(samples, goal)
    == rows.find_where(row => allowed.has(row) and most == row.0 * (row.2 + 1))
}

test "a near miss has to beat the stop in moles" {
  goal = Goal { product: 0, impurities: [1], limit: :concentration(1.0) }
  barely_over = 1.0 + 9e-10
  expect near_miss(diluted_samples([[2.0, 0.0, 1.0], [1.0, barely_over, 3.0]]), goal) == 1
  expect near_miss(diluted_samples([[3.0, barely_over, 1.0], [1.0, 0.0, 3.0]]), goal) is none
}
