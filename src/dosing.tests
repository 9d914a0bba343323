fn portion(liters: F64, moles: F64) -> Portion {
  Portion { liters, moles: Map.of_pairs([(0, moles)]) }
}

// Two flows overlap from 4 s to 6 s, and a charge goes in as the second starts.
fn example() -> Timeline {
  Timeline(Dosing {
    start_liters: 10.0,
    additions: [
      Addition { name: "late", whole: portion(8.0, 2.0), start: 4.0, end: 8.0 },
      Addition { name: "shot", whole: portion(1.0, 3.0), start: 4.0, end: 4.0 },
      Addition { name: "early", whole: portion(4.0, 16.0), start: 2.0, end: 6.0 },
    ],
  })
}

test "there's a change at time 0, and wherever an addition starts or ends" {
  timeline = example()
  expect timeline.changes.times == [0.0, 2.0, 4.0, 6.0, 8.0]
  expect timeline.next_change(each(2.0, 3.0)) == 4.0
  expect timeline.next_change(8.0) == F64.infinity()
  expect timeline.gap_before(each(2.0, 8.0)) == 2.0
}

test "a charge goes in at its own time alone" {
  expect example().charge_at(4.0) == portion(1.0, 3.0)
  expect example().charge_at(each(0.0, 2.0, 5.0, 9.0)) == Portion {}
}

test "flows that overlap add up" {
  timeline = example()
  expect timeline.flow_between(2.0, 3.0) == portion(1.0, 4.0)
  expect timeline.flow_between(4.0, 5.0) == portion(3.0, 4.5)
  expect timeline.flow_between(6.0, 8.0) == portion(4.0, 1.0)
  expect timeline.flow_between(8.0, 9.0) == Portion {}
}

test "the volume has all that has gone in, with a charge at that very time" {
  timeline = example()
  expect [0.0, 3.0, 4.0, 5.0, 6.0, 9.0].map(seconds => timeline.liters_at(seconds))
    == [10.0, 11.0, 13.0, 16.0, 19.0, 23.0]
}

test "a portion is spread over a vessel's liters, and a flow over its seconds too" {
  whole = portion(2.0, 16.0)
  expect whole.per_liter(4.0, share: 0.5)
    == Intake { liters: 0.25, moles: Map.of_pairs([(0, 2.0)]) }
  rates = each(whole.feed_rates(4.0, 8.0), whole.per_liter(4.0).feed_rates(8.0))
  expect rates.for_species(0) == 0.5 and rates.for_species(1) == 0.0
}
