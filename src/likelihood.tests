test "where an F64 is exact, the arithmetic is an F64's" (m: u8, n: u8) {
  (x, y) = (F64(m) / 256.0, each(F64(n) / 256.0, 0.5, 1.0))
  expect of(y).of_failing().to_float() == y
  expect of(x).is_below(of(y)) == (x < y) and of(y).is_below(of(x)) == (y < x)
  expect of(max(x, y)).minus(of(min(x, y))).to_float() == (x - y).abs()
}

test "two that are almost certain keep their difference" {
  (better, worse) = (Likelihood.likely(wide.of(3e-200)), Likelihood.likely(wide.of(1e-200)))
  expect better.is_below(worse) and worse.is_below(certain)
  expect worse.minus(better).scientific() == "2.000e-200"
  expect certain.minus(worse).scientific() == "1.000e-200"
}
