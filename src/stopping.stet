// Chooses the sample at which to stop the batch.

import big
import ./solver { Sample }

pub type Limit = concentration(F64) | percent_of_product(F64)

// Species are given by position. The limit is on the sum of the impurities.
pub data Goal { product: Size, impurities: List<Size>, limit: Limit }

// Amounts of product this close count as a tie. Otherwise rounding would decide where to stop on a
// plateau, and might add hours to the batch for nothing.
const tie_ratio = 0.999_999_999

pub fn Goal.product_in(self, sample: Sample) -> F64 { sample.concentrations[@product] }

// Samples are ranked by this, since dilution loses no product.
fn Goal.moles_in(self, sample: Sample) -> F64 { @product_in(sample) * sample.liters }

pub fn Goal.impurity_in(self, sample: Sample) -> F64 {
  @impurities.sum(species => sample.concentrations[species])
}

// Returns the most impurity that a sample may have, in mol/L.
pub fn Goal.allowance_in(self, sample: Sample) -> F64 {
  match @limit {
    :concentration(most) => most
    :percent_of_product(percent) => percent / 100.0 * @product_in(sample)
  }
}

pub fn Goal.allows(self, sample: Sample) -> Bool {
  claim result == meets_limit(self, sample)

  impurity = @impurity_in(sample)
  allowance = @allowance_in(sample)
  if impurity <= allowance { return true }

  // In floats, 0.1 + 0.2 is over 0.3. So a miss that rounding could explain is settled exactly.
  impurity <= allowance * 1.000_000_000_001 and @allows_in_decimals(sample)
}

fn Goal.allows_in_decimals(self, sample: Sample) -> Bool {
  var impurity = big.Integer.from_int(0)
  for species in @impurities {
    impurity = impurity.add(exact(sample.concentrations[species]))
  }

  order = match @limit {
    :concentration(most) => impurity.compare(exact(most))
    :percent_of_product(percent) =>
      impurity.mul(exact(100.0)).compare(exact(percent).mul(exact(@product_in(sample))))
  }

  order <= 0
}

// Returns the decimal that a float is written as, in units of 1e-400.
fn exact(value: F64) -> big.Integer {
  (digits, exponent) = value.decimal_digits() else panic("amounts and limits are finite")
  big.Integer.from_int(10).pow(exponent + 400).mul_int(digits)
}

spec fn amount(sample: Sample, species: Size) -> F64 {
  sample.concentrations.get(species) else F64.nan()
}

pub spec fn meets_limit(goal: Goal, sample: Sample) -> Bool {
  impurity = goal.impurities.sum(species => amount(sample, species))
  allowance = match goal.limit {
    :concentration(most) => most
    :percent_of_product(percent) => percent / 100.0 * amount(sample, goal.product)
  }

  // The check in decimals is only tested, so it has no say beyond a part in a trillion.
  impurity <= allowance
    or (impurity <= allowance * 1.000_000_000_001 and goal.allows_in_decimals(sample))
}

spec fn product_moles(goal: Goal, sample: Sample) -> F64 {
  amount(sample, goal.product) * sample.liters
}

// Whether some sample within the limit has more product than this one, by more than a tie.
spec fn is_beaten(goal: Goal, sample: Sample, samples: [Sample]) -> Bool {
  any other in samples {
    meets_limit(goal, other)
      and product_moles(goal, sample) < product_moles(goal, other) * 0.999_999_999
  }
}

// Returns the position of the sample with the most moles of product within the limit, and of those
// that tie, the earliest.
pub fn best_stop(samples: [Sample], goal: Goal) -> Size? {
  require every sample in samples { goal.moles_in(sample) >= 0.0 }
  claim if result is some(at) { at < samples.size and meets_limit(goal, samples[at]) }
  claim if result is none {
    every sample in samples { not meets_limit(goal, sample) }
  }

  claim if result is some(at) {
    every sample in samples {
      if meets_limit(goal, sample) {
        product_moles(goal, sample) * 0.999_999_999 <= product_moles(goal, samples[at])
      }
    }
  }

  // The batch never runs on for nothing: no earlier sample within the limit ties with the best.
  claim if result is some(at) {
    every earlier in 0..at {
      if meets_limit(goal, samples[earlier]) { is_beaten(goal, samples[earlier], samples) }
    }
  }

  // Going backward, a sample takes over unless a later one has clearly more product.
  var best: Size? = none, to_match = 0.0
  for at, sample in reverse samples {
    invariant if best is some(chosen) {
      chosen < samples.size
        and meets_limit(goal, samples[chosen])
        and to_match <= product_moles(goal, samples[chosen])
    } else {
      to_match == 0.0 and every later in samples[at..] { not meets_limit(goal, later) }
    }

    invariant every later in samples[at..] {
      if meets_limit(goal, later) { product_moles(goal, later) * tie_ratio <= to_match }
    }

    invariant to_match == 0.0 or any other in samples {
      meets_limit(goal, other) and to_match <= product_moles(goal, other) * tie_ratio
    }

    invariant if best is some(chosen) {
      every passed in at..chosen {
        if meets_limit(goal, samples[passed]) { is_beaten(goal, samples[passed], samples) }
      }
    }

    product = goal.moles_in(sample)
    if not goal.allows(sample) or product < to_match { continue }
    best = at
    if product * tie_ratio > to_match { to_match = product * tie_ratio }
  }

  best
}

// Chemistry can hold an impurity exactly at a round limit, as when all of its source is used up.
// The solver's rounding then decides which side it falls on. This allows for that many times over.
const near_miss_ratio = 1.000_000_001

// Returns the sample that would be a better stop if the limit were a part in a billion higher.
pub fn near_miss(samples: [Sample], goal: Goal) -> Size? {
  require every sample in samples { goal.moles_in(sample) >= 0.0 }
  claim if result is some(at) { at < samples.size and not meets_limit(goal, samples[at]) }

  limit: Limit = match goal.limit {
    :concentration(most) => :concentration(most * near_miss_ratio)
    :percent_of_product(percent) => :percent_of_product(percent * near_miss_ratio)
  }

  at = try best_stop(samples, Goal { ..goal, limit })
  if goal.allows(samples[at]) { return none }
  stop = best_stop(samples, goal) else return at
  if goal.moles_in(samples[stop]) < goal.moles_in(samples[at]) * tie_ratio { at } else { none }
}
