fn power(base: F64, count: Int) -> Wide {
  var product = one
  for _ in 0..count { product = product.times(of(base)) }
  product
}

test "within an F64's range, the arithmetic is an F64's" (m: u32, n: u32, shift: i8) {
  x = F64(m) / 7.0
  y = (F64(n) / 3.0).ldexp(shift)
  expect of(x).times(of(y)).to_float() == x * y
  expect of(x).plus(of(y)).to_float() == x + y
  expect of(x).is_below(of(y)) == (x < y)
  expect of(max(x, y)).minus(of(min(x, y))).to_float() == (x - y).abs()
  if y > 0.0 { expect of(x).over(of(y)).to_float() == x / y }
}

test "numbers far below an F64's range keep their digits" {
  tiny = power(1e-6, 1000)
  expect tiny.scientific() == "1.000e-6000"
  expect tiny.plus(tiny).plus(tiny).scientific() == "3.000e-6000"
  expect tiny.minus(tiny.times(of(0.25))).scientific() == "7.500e-6001"
  expect zero.is_below(tiny) and tiny.is_below(power(1e-6, 999))
  expect one.plus(tiny) == one and one.minus(tiny) == one
}

test "decay matches an F64's exp" (m: u16) {
  x = F64(m) / 100.0
  expect (decay(x).to_float() / (-x).exp() - 1.0).abs() <= (1.0 + x) * 3e-16
}

test "rounding joins what only rounding had parted" {
  expect of(0.1 + 0.2) != of(0.3) and of(0.1 + 0.2).rounded() == of(0.3).rounded()
  expect of(0.5 + 1e-11).rounded() == of(0.5)
  expect of(0.9999999999999999).rounded() == one
  expect of(0.3).rounded().is_below(of(0.3000000001).rounded())
}

test "rounding never swaps two numbers" (m: u32, shift: i16, gap: u8) {
  low = of(F64(m) / 7.0).times(power(0.5, Int(shift).abs() % 2000))
  high = low.plus(low.times(of((1.0).ldexp(-(Int(gap) % 56)))))
  expect not high.rounded().is_below(low.rounded())
}

test "a printed number is right to half of its last digit" (m: u32, shift: i8) {
  x = (F64(m) / 7.0).ldexp(Int(shift) * 7)
  text = of(x).scientific()
  printed = text.to_float() else panic("it's a number")
  exponent = text.cut('e').1?.to_int() else 0
  expect (printed - x).abs() <= (10.0).powi(exponent - 3) * 0.50001
}

test "five digits round to four as they do by hand, whatever the last bits are" (m: u16, e: u8) {
  digits = 10_000 + Int(m) % 8999 * 10 + each(4, 5, 6)
  number = of("{digits}e-{Int(e) + 5}".to_float() else panic("it's a number"))
  by_hand = (digits + 5) / 10
  expected = "{by_hand / 1000}.{(by_hand % 1000).zero_pad(3)}e-{Int(e) + 1}"
  expect number.scientific() == expected and number.rounded().scientific() == expected
}

expect zero.scientific() == "0"
expect one.scientific() == "1.000e0"
expect of(0.001).scientific() == "1.000e-3"
expect of(0.012346).scientific() == "1.235e-2"
expect of(0.099996).scientific() == "1.000e-1"
expect of(5e-324).scientific() == "4.941e-324"
