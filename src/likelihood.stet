// How likely one part is to have failed. It keeps whichever is smaller, the probability of failing
// or of working, since taking that from 1 would round its digits away.
import ./wide { Wide }

type AtMostHalf = Wide where not wide.half.is_below(it)
type BelowHalf = Wide where it.is_below(wide.half)

pub type Likelihood = unlikely(failing: AtMostHalf) | likely(working: BelowHalf)

pub const impossible = Likelihood.unlikely(wide.zero)
pub const certain = Likelihood.likely(wide.zero)

pub fn of(failing: F64) -> Likelihood {
  require 0.0 <= failing <= 1.0
  claim (result == impossible) == (failing == 0.0) and (result == certain) == (failing == 1.0)

  if failing <= 0.5 { :unlikely(wide.of(failing)) } else { :likely(wide.of(1.0 - failing)) }
}

pub fn Likelihood.of_failing(self) -> Wide {
  claim result.is_zero() == (self == impossible)

  match self {
    :unlikely(failing) => failing
    :likely(working) => wide.one.minus(working)
  }
}

// Returns the probability that's kept, which is the one that was rounded.
pub fn Likelihood.kept(self) -> Wide {
  match self {
    :unlikely(failing) => failing
    :likely(working) => working
  }
}

pub fn Likelihood.is_below(self, other: Likelihood) -> Bool {
  match (self, other) {
    (:unlikely(a), :unlikely(b)) => a.is_below(b)
    (:unlikely(_), :likely(_)) => true
    (:likely(_), :unlikely(_)) => false
    (:likely(a), :likely(b)) => b.is_below(a)
  }
}

// Claims elsewhere compare likelihoods by `is_below`, so this says that it's an order.
pub proof fn is_an_order(a: Likelihood, b: Likelihood, c: Likelihood) {
  claim Int(a.is_below(b)) + Int(a == b) + Int(b.is_below(a)) == 1
  claim if a.is_below(b) and b.is_below(c) { a.is_below(c) }
  claim not a.is_below(impossible) and not certain.is_below(a)
}

// Returns how much likelier this is to fail than the other.
pub fn Likelihood.minus(self, other: Likelihood) -> Wide {
  require not @is_below(other)
  claim result.is_zero() == (self == other)

  match (self, other) {
    (:unlikely(a), :unlikely(b)) => a.minus(b)
    (:likely(a), :likely(b)) => b.minus(a)
    (:likely(a), :unlikely(b)) | (:unlikely(b), :likely(a)) =>
      wide.half.minus(a).plus(wide.half.minus(b))
  }
}
