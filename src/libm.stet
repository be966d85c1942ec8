// Two functions of the GNU C library, which libm.c calls in a sandbox.

pub port Libm {
  // ln(1 + x), which is accurate even where 1 + x would round to 1.
  log1p(x: F64) readonly -> F64

  // exp(x) − 1, which is accurate even where exp(x) would round to 1.
  expm1(x: F64) readonly -> F64
}
