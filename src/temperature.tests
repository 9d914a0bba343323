test "a program ramps, jumps and then holds" {
  var program = Program(300.0)
  program.add(Point { seconds: 100.0, kelvin: 350.0 })
  program.add(Point { seconds: 100.0, kelvin: 280.0 })

  expect program.kelvin_at(0.0) == 300.0
  expect program.ramp_from(40.0) == (Ramp { start_kelvin: 320.0, kelvin_per_second: 0.5 }, 100.0)
  expect program.ramp_from(each(100.0, 1e9)) == (Ramp { start_kelvin: 280.0 }, F64.infinity())
}

test "time can't run backward" {
  var program = Program(300.0)
  program.add(Point { seconds: 100.0, kelvin: 350.0 })
  expect program.add(Point {
    seconds: each(99.0, -1.0, F64.nan()),
    kelvin: 350.0,
  }) fails OutOfOrder {}
}

// A leg of no seconds is a jump.
type Leg { seconds: LegSeconds, kelvin: u8 }
type LegSeconds = Int where 0 <= it <= 4

test "a program matches a walk along its legs" (legs: List<Leg>) {
  var program = Program(300.0), walked = List<F64>(), kelvin = 300.0
  for leg in legs {
    target = 200.0 + F64(leg.kelvin)
    for left in reverse 1..=leg.seconds {
      walked.push(kelvin)
      kelvin += (target - kelvin) / F64(left)
    }

    kelvin = target
    program.add(Point { seconds: F64(walked.size), kelvin })
  }

  for second, wanted in walked + [kelvin, kelvin] {
    expect (program.kelvin_at(F64(second)) - wanted).abs() < 1e-12
  }
}
