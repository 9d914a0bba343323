// How a rate constant depends on the temperature.

const gas_constant = 8.31446261815324  // J/(mol K)

// The default reference is infinitely hot, which makes `value` the pre-exponential factor.
pub data RateConstant {
  value: F64,
  reference_kelvin: F64 = F64.infinity(),
  activation_energy: F64 = 0.0,  // J/mol
}

pub fn RateConstant.at(self, kelvin: F64) -> F64 {
  @value * (@activation_energy / gas_constant * (1.0 / @reference_kelvin - 1.0 / kelvin)).exp()
}

// Returns the derivative of `at`, per kelvin.
pub fn RateConstant.slope_at(self, kelvin: F64) -> F64 {
  @at(kelvin) * (@activation_energy / gas_constant / kelvin / kelvin)
}

// Returns how many times the constant halves between two temperatures, which is negative if it
// rises. One that's already zero can't fall any further.
pub fn RateConstant.halvings(self, from_kelvin: F64, to_kelvin: F64) -> F64 {
  if @at(from_kelvin) == 0.0 { return 0.0 }
  @activation_energy / gas_constant * (1.0 / to_kelvin - 1.0 / from_kelvin) / 2.0.ln()
}
