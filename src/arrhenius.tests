test "53 kJ/mol doubles a rate from 25 C to 35 C" {
  constant = RateConstant { value: 3.0, reference_kelvin: 298.15, activation_energy: 52_949.0 }
  expect constant.at(298.15) == 3.0
  expect (constant.at(308.15) - 6.0).abs() < 1e-4
}

test "with no reference temperature, the value is the pre-exponential factor" {
  constant = RateConstant { value: 1e13, activation_energy: 100_000.0 }
  expect (constant.at(400.0) - 0.874168).abs() < 1e-6
  expect RateConstant { value: 7.0 }.at(each(1.0, 300.0)) == 7.0
}

test "the slope matches a finite difference" {
  constant = RateConstant { value: 1e9, activation_energy: each(-5e3, 7e4) }
  difference = (constant.at(350.001) - constant.at(349.999)) / 0.002
  expect (constant.slope_at(350.0) / difference - 1.0).abs() < 1e-7
}

test "halvings count how far a constant falls" {
  constant = RateConstant { value: 1e9, activation_energy: each(-5e3, 0.0, 7e4) }
  fall = constant.at(350.0) / constant.at(250.0)
  expect constant.halvings(350.0, 250.0).is_near(fall.log2(), 1e-12)
}
