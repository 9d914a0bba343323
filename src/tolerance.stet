// How much error one step may add, and how an error is measured against that. Each measure is a
// multiple of what's allowed, so a step is good up to 1.

import ./cycle { Cycles }

// The error that the user allows in each value. `absolute` is in mol/L.
pub data Tolerance { relative: F64 = 1e-8, absolute: F64 = 1e-20 }

// The share of a computed rate that may be rounding. No step size removes it, so it's allowed for
// in three places:
// - in each extent, by `extent_error` below
// - in a reactant of order 0 that's near zero, by `order_zero.noise`
// - in a stage's correction to a scarce reactant, by `order_zero.rations_are_settled`
pub const rate_rounding = 1e-13

// An error below this share of the tolerance is too small to refine or to allow for.
pub const negligible_share = 0.01

// How far rounding can move each value in one step, in mol/L.
pub data Noise { concentrations: List<F64>, extents: List<F64> }

// The error that one step may add to each value, which can't be less than the noise in it.
pub data Allowance { tolerance: Tolerance, noise: Noise }

pub fn Allowance.for_species(self, species: Size, amount: F64) -> F64 {
  @tolerance.absolute + @noise.concentrations[species] + @tolerance.relative * amount
}

// Returns the worst of the errors, each measured against the larger of two amounts of its species.
pub fn Allowance.concentration_error(self, errors: [F64], first: [F64], second: [F64]) -> F64 {
  worst_ratio(errors, at => @for_species(at, max(first[at].abs(), second[at].abs())))
}

// Whether a correction to a stage's increment is too small to be worth another.
pub fn Allowance.is_settled(self, correction: [F64], start: [F64], increment: [F64]) -> Bool {
  @concentration_error(correction, start, increment) <= negligible_share
}

// `turnover` is what went through each reaction during the step, counting both directions. A net
// rate is the difference of those two, so it has the rounding of both.
pub fn Allowance.extent_error(self, errors: [F64], extents: [F64], turnover: [F64]) -> F64 {
  worst_ratio(
    errors,
    at => @tolerance.absolute
      + @tolerance.relative * extents[at].abs()
      + rate_rounding * turnover[at]
      + @noise.extents[at],
  )
}

// Returns the most times that any concentration halves, leaving out what's too small to matter.
pub fn Allowance.most_halvings(self, before: [F64], after: [F64], cycles: Cycles) -> F64 {
  var steepest = 1.0
  for at, amount in before {
    least = cycles.least_that_matters(at, @tolerance.absolute) + @noise.concentrations[at]
    steepest = max(steepest, (amount + least) / (after[at].abs() + least))
  }

  steepest.log2()
}

// Returns the largest of the errors, each divided by what's allowed at its position.
pub fn worst_ratio(errors: [F64], allowance: fn(Size) -> F64) -> F64 {
  var worst = 0.0
  for at, error in errors {
    allowed = allowance(at)
    if not (error.is_finite() and allowed.is_finite()) { return F64.infinity() }
    worst = max(worst, error.abs() / allowed)
  }

  worst
}
