// How one part fails, and the probability that it has.
import ./allowances { one_rounding }
import ./libm { Libm }
import ./likelihood { Likelihood }
import ./wide { Wide }

pub type Chance = F64 where 0.0 <= it <= 1.0
pub type Demands = Int where it >= 1

pub type FailureModel =
  | tested(rate_per_hour: Wide, interval_hours: Wide)  // Its failure is hidden until the next test.
  | demanded(chance: Chance, demands: Demands)         // It may fail each time that it's called on.

// The C library returned something that the function it was asked for can't.
pub data WrongAnswer {}

pub spec fn FailureModel.can_fail(self) -> Bool {
  match self {
    :tested(rate, interval) => not rate.is_zero() and not interval.is_zero()
    :demanded(chance, _) => chance > 0.0
  }
}

pub spec fn FailureModel.can_work(self) -> Bool {
  match self {
    :tested(_, _) => true
    :demanded(chance, _) => chance < 1.0
  }
}

// All that's known of a part's probability if the C library can't be trusted.
pub spec fn FailureModel.allows(self, probability: Likelihood) -> Bool {
  (probability == likelihood.impossible) != @can_fail()
    and (probability == likelihood.certain) != @can_work()
    and if self is :demanded(chance, 1) { probability == likelihood.of(chance) }
}

// All that's known of two models that restate each other, if the C library can't be trusted.
pub spec fn FailureModel.is_like(self, other: FailureModel) -> Bool {
  @can_fail() == other.can_fail()
    and @can_work() == other.can_work()
    and if self is :demanded(_, 1) and other is :demanded(_, 1) { self == other }
}

// A plain chance is used as written, unless the probability matches it to twelve digits. This says
// what `can_keep` has to work out, so don't merge the two.
pub spec fn FailureModel.is_honored_by(self, probability: Likelihood) -> Bool {
  if self is :demanded(chance, 1) {
    probability == likelihood.of(chance)
      or (probability.of_failing().to_float() - chance).abs() <= chance * 1e-12
  }
}

// Whether this model may take over the probability of one that it restates. Both that probability
// and the judgment that it's restated come from C, so a plain chance is compared with it directly.
pub fn FailureModel.can_keep(self, probability: Likelihood) -> Bool {
  claim result == @is_honored_by(probability)

  :demanded(chance, 1) = self else return true
  gap = (probability.of_failing().to_float() - chance).abs()
  probability == likelihood.of(chance) or gap <= chance * allowances.twelve_digits
}

// Whether the two are the same but for how they're written, as 1/h for 24h and 24/d for 1d are, or
// a chance of 0.19 and two demands with a chance of 0.1.
pub fn FailureModel.restates(self, other: FailureModel) -> Bool {
  claim if succeeds and self == other { result }
  claim if succeeds and result { @is_like(other) }

  if self == other { return true }

  // These take no arithmetic, so any difference is real.
  if self is :demanded(_, 1) and other is :demanded(_, 1) { return false }

  match (@hazard(), other.hazard()) {
    (some(a), some(b)) => {
      gap = if a.is_below(b) { b.minus(a) } else { a.minus(b) }
      a.is_zero() == b.is_zero() and not @error_in(a).plus(other.error_in(b)).is_below(gap)
    }
    (none, none) => true
    else => false
  }
}

// Returns how far this model's hazard can be from that of the figures as they were written.
fn FailureModel.error_in(self, hazard: Wide) -> Wide {
  // Reading a rate and an interval and multiplying them rounds the most. Demands take fewer steps.
  in_arithmetic = hazard.times(wide.of(allowances.roundings_in_hazard * one_rounding))
  :demanded(chance, demands) = self else return in_arithmetic

  // A chance that's near 1 leaves few digits for the chance of working.
  odds = wide.of(chance / (1.0 - chance))
  in_arithmetic.plus(odds.times(wide.of(F64(demands) * one_rounding)))
}

// Returns the probability that the part has failed by its next test, or on any of its demands.
pub fn FailureModel.probability(self) -> Likelihood {
  // This holds whatever the C library returns.
  claim if succeeds { @allows(result) }

  if self is :demanded(chance, 1) { return likelihood.of(chance) }
  at_least_once(@hazard() else return likelihood.certain)
}

// The part works with probability exp(−hazard). Returns none if it never works.
fn FailureModel.hazard(self) -> Wide? {
  claim if succeeds {
    (result is not none) == @can_work() and (result == wide.zero) != @can_fail()
  }

  match self {
    :tested(rate, interval) => rate.times(interval)
    :demanded(chance, demands) => {
      if chance == 0.0 { return wide.zero }
      if chance == 1.0 { return none }
      each_time = -Libm.log1p(-chance)
      if not (each_time > 0.0 and each_time.is_finite()) { fail WrongAnswer {} }
      wide.of(each_time).times(wide.of(F64(demands)))
    }
  }
}

// A part that's expected to fail more often than this is taken to fail this often. It then works
// with a probability of about 1e-434294482, which leaves room to multiply it by every other part's.
const max_hazard = 1e9

// Returns how far this model's probability of working can be from that of the figures as they were
// written, if it's likely to fail. Such a part magnifies their rounding, once for each failure that
// it expects, and more if its chance is near 1.
pub fn FailureModel.error_in_working(self, probability: Likelihood) -> Wide {
  :likely(working) = probability else return wide.zero
  if working.is_zero() { return wide.zero }

  (expected, in_reading) = match self {
    :tested(rate, interval) => (rate.times(interval).to_float(), 0.0)
    :demanded(chance, demands) => (chance * F64(demands), one_rounding / (1.0 - chance))
  }

  in_arithmetic = allowances.roundings_in_probability * one_rounding
  working.times(wide.of(min(expected, max_hazard) * (in_reading + in_arithmetic)))
}

// Returns 1 − exp(−hazard), the probability of a failure when `hazard` of them are expected.
fn at_least_once(hazard: Wide) -> Likelihood {
  expected = hazard.to_float()
  if expected > 1.0 { return :likely(wide.decay(min(expected, max_hazard))) }

  // C's doubles can't hold so small a hazard, but it equals the answer to 300 digits.
  if expected < F64.smallest_normal() { return :unlikely(hazard) }

  probability = -Libm.expm1(-expected)
  if not (0.0 < probability < 1.0) { fail WrongAnswer {} }
  likelihood.of(probability)
}
