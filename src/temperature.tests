test "a program ramps, jumps and then holds" {
  var program = Program(300.0)
  program.add(Point { seconds: 100.0, kelvin: 350.0 })
  program.add(Point { seconds: 100.0, kelvin: 280.0 })

  expect program.kelvin_at(0.0) == 300.0
  expect program.ramp_from(40.0) == (Ramp { start_kelvin: 320.0, kelvin_per_second: 0.5 }, 100.0)
  expect program.ramp_from(each(100.0, 1e9)) == (Ramp { start_kelvin: 280.0 }, F64.infinity())
}

test "time can't run backward" {
  var program = Program(300.0)
  program.add(Point { seconds: 100.0, kelvin: 350.0 })
  expect program.add(Point { seconds: 99.0, kelvin: 350.0 }) fails OutOfOrder {}
}
