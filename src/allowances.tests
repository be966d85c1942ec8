import ./diagram

const moved_by_kept_bits = (1.0).ldexp(-kept_bits)

test "each allowance covers those that it builds on" {
  expect one_rounding >= F64.epsilon() / 2.0
  expect one_step >= roundings_in_probability * one_rounding
  expect twelve_digits > one_step
  expect ten_digits > F64(diagram.max_parts) * one_step
  expect ten_digits > moved_by_kept_bits
  expect clear_gap > 2.0 * ten_digits + F64(diagram.max_parts) * one_step
  expect near_halfway > 10_000.0 * moved_by_kept_bits
}
