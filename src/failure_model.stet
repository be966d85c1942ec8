// How one part fails, and the probability that it has.
import ./libm { Libm }
import ./likelihood { Likelihood }
import ./wide { Wide }

pub type Chance = F64 where 0.0 <= it <= 1.0
pub type Demands = Int where it >= 1

pub type FailureModel =
  | tested(rate_per_hour: Wide, interval_hours: Wide)  // Its failure is hidden until the next test.
  | demanded(chance: Chance, demands: Demands)         // It may fail each time that it's called on.

// The C library returned something that the function it was asked for can't.
pub data WrongAnswer {}

pub spec fn FailureModel.can_fail(self) -> Bool {
  match self {
    :tested(rate, interval) => not rate.is_zero() and not interval.is_zero()
    :demanded(chance, _) => chance > 0.0
  }
}

pub spec fn FailureModel.can_work(self) -> Bool {
  match self {
    :tested(_, _) => true
    :demanded(chance, _) => chance < 1.0
  }
}

// All that's known of a part's probability if the C library can't be trusted.
pub spec fn FailureModel.allows(self, probability: Likelihood) -> Bool {
  (probability == likelihood.impossible) != @can_fail()
    and (probability == likelihood.certain) != @can_work()
    and if self is :demanded(chance, 1) { probability == likelihood.of(chance) }
}

// Reading a rate and an interval and multiplying them rounds five times, each by up to 1.1e-16. So
// two ways of writing the same product can be this share apart.
const reading_error = 1.2e-15

// Whether the two are the same but for how they're written, as 1/h for 24h and 24/d for 1d are.
pub fn FailureModel.restates(self, other: FailureModel) -> Bool {
  claim if self == other { result }
  claim if result {
    every probability: Likelihood { @allows(probability) == other.allows(probability) }
  }

  (:tested(rate, interval), :tested(other_rate, other_interval)) =
    (self, other) else return self == other
  a = rate.times(interval)
  b = other_rate.times(other_interval)
  (low, high) = if a.is_below(b) { (a, b) } else { (b, a) }
  not low.times(wide.of(reading_error)).is_below(high.minus(low))
}

// Returns the probability that the part has failed by its next test, or on any of its demands.
pub fn FailureModel.probability(self) -> Likelihood {
  // This holds whatever the C library returns.
  claim if succeeds { @allows(result) }

  match self {
    :tested(rate, interval) => at_least_once(rate.times(interval))
    :demanded(chance, demands) => {
      if demands == 1 or chance == 0.0 or chance == 1.0 { return likelihood.of(chance) }
      hazard = -Libm.log1p(-chance)
      if not (hazard > 0.0 and hazard.is_finite()) { fail WrongAnswer {} }
      at_least_once(wide.of(hazard).times(wide.of(F64(demands))))
    }
  }
}

// A part that's expected to fail more often than this is taken to fail this often. It then works
// with a probability of about 1e-434294482, which leaves room to multiply it by every other part's.
const max_hazard = 1e9

// Returns 1 − exp(−hazard), the probability of a failure when `hazard` of them are expected.
fn at_least_once(hazard: Wide) -> Likelihood {
  expected = hazard.to_float()
  if expected > 1.0 { return :likely(wide.decay(min(expected, max_hazard))) }

  // C's doubles can't hold so small a hazard, but it equals the answer to 300 digits.
  if expected < F64.smallest_normal() { return :unlikely(hazard) }

  probability = -Libm.expm1(-expected)
  if not (0.0 < probability < 1.0) { fail WrongAnswer {} }
  likelihood.of(probability)
}
