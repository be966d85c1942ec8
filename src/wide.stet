// Numbers that are never negative, with the precision of an F64 and an exponent that has no
// practical limit. An F64 would round the chance that sixty one-in-a-million faults coincide to 0.
import ./allowances { kept_bits, near_halfway }

// The number fraction × 2^exponent, which can't be zero.
type Positive { exponent: Int, fraction: F64 } where 0.5 <= fraction < 1.0

// Zero is a case of its own, so that no rounding can produce it.
pub type Wide { positive: Positive? }

pub const zero = Wide { positive: none }
pub const half = Wide { positive: Positive { exponent: 0, fraction: 0.5 } }
pub const one = Wide { positive: Positive { exponent: 1, fraction: 0.5 } }

// Returns value × 2^exponent, where value has to be above zero.
fn scaled(value: F64, exponent: Int) -> Wide {
  (fraction, shift) = value.frexp()
  Wide { positive: Positive { exponent: exponent + shift, fraction } }
}

pub fn of(value: F64) -> Wide {
  require value >= 0.0, value.is_finite()
  claim result.is_zero() == (value == 0.0)

  if value == 0.0 { zero } else { scaled(value, 0) }
}

// Returns exp(−x).
pub fn decay(x: F64) -> Wide {
  claim not result.is_zero()

  power = -x / (2.0).ln()
  whole = power.floor().to_int() else panic("the exponent fits in an Int")
  scaled((power - F64(whole)).exp2(), whole)
}

pub fn Wide.is_zero(self) -> Bool { @positive is none }

// Returns the nearest F64, which may be 0 or infinite.
pub fn Wide.to_float(self) -> F64 {
  number = @positive else return 0.0
  number.fraction.ldexp(number.exponent)
}

pub fn Wide.is_below(self, other: Wide) -> Bool {
  b = other.positive else return false
  a = @positive else return true
  a.exponent < b.exponent or (a.exponent == b.exponent and a.fraction < b.fraction)
}

// Claims elsewhere compare numbers by `is_below`, so this says that it's an order, with 0 lowest.
pub proof fn is_an_order(a: Wide, b: Wide, c: Wide) {
  claim Int(a.is_below(b)) + Int(a == b) + Int(b.is_below(a)) == 1
  claim if a.is_below(b) and b.is_below(c) { a.is_below(c) }
  claim a.is_zero() == (a == zero)
  claim a.is_zero() != zero.is_below(a)
}

pub fn Wide.times(self, other: Wide) -> Wide {
  claim result.is_zero() == (@is_zero() or other.is_zero())

  a = @positive else return zero
  b = other.positive else return zero
  scaled(a.fraction * b.fraction, a.exponent + b.exponent)
}

pub fn Wide.over(self, divisor: Wide) -> Wide {
  require not divisor.is_zero()
  claim result.is_zero() == @is_zero()

  a = @positive else return zero
  b = divisor.positive else panic("the divisor isn't zero")
  scaled(a.fraction / b.fraction, a.exponent - b.exponent)
}

// Returns this number divided by 2^exponent.
fn Positive.fraction_at(self, exponent: Int) -> F64 { @fraction.ldexp(@exponent - exponent) }

pub fn Wide.plus(self, other: Wide) -> Wide {
  claim result.is_zero() == (@is_zero() and other.is_zero())

  a = @positive else return other
  b = other.positive else return self
  exponent = max(a.exponent, b.exponent)
  scaled(a.fraction_at(exponent) + b.fraction_at(exponent), exponent)
}

pub fn Wide.minus(self, other: Wide) -> Wide {
  require not @is_below(other)
  claim result.is_zero() == not other.is_below(self)

  if not other.is_below(self) { return zero }
  b = other.positive else return self
  a = @positive else panic("it's above another number")
  scaled(a.fraction - b.fraction_at(a.exponent), a.exponent)
}

// Keeps about ten digits, so that numbers that differ only in their last bits almost always come
// out the same. Equal changes are then printed alike, and equally likely combinations are listed in
// the order of their parts.
pub fn Wide.rounded(self) -> Wide {
  claim result.is_zero() == @is_zero()

  number = @positive else return zero
  scaled(number.fraction.ldexp(kept_bits).round(), number.exponent - kept_bits)
}

// Whether a reader would take the text for 0 if the number is 0, and for more than 0 if it isn't.
pub spec fn shows_whether_zero(text: [u8], number: Wide) -> Bool {
  if number.is_zero() { text == "0" } else { text.size > 0 and '1' <= text[0] <= '9' }
}

// Writes four significant digits, as in 1.234e-5. Halfway goes up, and so does a number that's
// very near it, so that its last bits don't decide which digit is written.
pub fn Wide.scientific(self) -> Text {
  claim shows_whether_zero(result, self)

  number = @positive else return "0"
  logarithm = number.fraction.log10() + F64(number.exponent) * (2.0).log10()
  power = logarithm.floor().to_int() else panic("the logarithm is smaller than the exponent")
  unrounded = (10.0).pow(logarithm - F64(power) + 3.0)
  digits = (unrounded + near_halfway).round().to_int(1000, 10_000) else panic("it has 4 digits")
  if digits == 10_000 { return "1.000e{power + 1}" }
  "{digits / 1000}.{(digits % 1000).zero_pad(3)}e{power}"
}
