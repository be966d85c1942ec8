// These tests call the real C library, in its sandbox, unless they set its answer.
import ./notation

fn by_rate(rate: F64, hours: F64) -> Wide {
  FailureModel.tested(wide.of(rate), wide.of(hours)).probability().of_failing()
}

fn by_demands(chance: Chance, demands: Demands) -> Wide {
  FailureModel.demanded(chance, demands).probability().of_failing()
}

fn is_accurate(found: Wide, expected: F64) -> Bool {
  (found.to_float() - expected).abs() <= expected * 1e-15
}

test "ordinary parts" {
  expect is_accurate(by_rate(0.5, 2.0), 0.6321205588285577)
  expect is_accurate(by_demands(0.5, 3), 0.875)
  expect by_demands(0.1, 1) == wide.of(0.1)
}

// Both of these would be 0 by the textbook's formulas, 1 − exp(−rt) and 1 − (1 − p)^n.
test "tiny probabilities keep all of their digits, by way of C" {
  expect is_accurate(by_rate(1e-22, 100.0), 1e-20)
  expect Libm.expm1.calls.size == 1
  expect is_accurate(by_demands(1e-20, 500), 5e-18)
  expect Libm.log1p.calls.size == 1 and Libm.expm1.calls.size == 2
}

test "a probability below an F64's range isn't lost" {
  expect by_rate(2e-300, 3e-300).scientific() == "6.000e-600"
}

test "parts that never fail, and parts that always do" {
  expect by_rate(0.0, 100.0) == wide.zero and by_demands(0.0, 9) == wide.zero
  expect by_rate(1e300, 1e300) == wide.one and by_demands(1.0, 9) == wide.one
  expect by_demands(0.5, Int.max_value()) == wide.one
}

test "a part that's almost certain to fail keeps its chance of working" {
  (text, working) = each(
    ("rate 1/w, tested every 1y", "2.263e-23"),
    ("chance 0.5, 2000 demands", "8.710e-603"),
    ("rate 1e9/h, tested every 1h", "1.250e-434294482"),
    ("rate 1e300/h, tested every 1e300h", "1.250e-434294482"),
  )

  expect likelihood.certain.minus(model(text).probability()).scientific() == working
}

fn model(text: Str) -> FailureModel {
  :part(found) = notation.parse("top x part x = {text}").definitions[0].body else panic("a part")
  found
}

test "the same hazard in other units restates a part" (m: u16, n: u8, e: u8) {
  (rate, days, power) = (Int(m), Int(n), Int(e))
  hourly = model("rate {rate}e-{power}/h, tested every {(days + 1) * 24}h")
  expect model("rate {rate * 24}e-{power}/d, tested every {days + 1}d").restates(hourly)
  expect model("rate {rate * 8760}e-{power}/y, tested every {days + 1}d").restates(hourly)
  expect model("rate {rate * 168}e-{power + 1}/w, tested every {days + 1}0d").restates(hourly)
}

test "the same probability by another model restates a part" {
  (a, b) = each(
    ("chance 0.1351", "chance 0.07, 2 demands"),
    ("chance 0.999999", "chance 0.9, 6 demands"),
    ("chance 3e-20", "rate 1e-20/h, tested every 3h"),
    ("chance 0, 5 demands", "rate 0/h, tested every 1h"),
    ("chance 1", "chance 1, 5 demands"),
  )

  expect model(a).restates(model(b)) and model(b).restates(model(a))
  expect model(a).can_keep(model(b).probability())
}

test "a plain chance only keeps a probability that matches it to twelve digits" {
  chance = each(0.9, 0.1, 1e-9, 1e-300)
  (plain, sign) = (FailureModel.demanded(chance, 1), each(-1.0, 1.0))
  expect plain.can_keep(likelihood.of(chance * (1.0 + sign * 9e-13)))
  expect not plain.can_keep(likelihood.of(chance * (1.0 + sign * 11e-13)))
}

test "a change in the fifteenth digit, or from 0, is a real one" {
  (a, b) = each(
    ("rate 1e-5/h, tested every 1d", "rate 1.00000000000001e-5/h, tested every 1d"),
    ("rate 0/h, tested every 1d", "rate 1e-300/h, tested every 1e-300d"),
    ("chance 0.1", "chance 0.1000000000000001"),
    ("chance 0.1", "chance 0.1, 2 demands"),
    ("chance 0.190000000000002", "chance 0.1, 2 demands"),
    ("chance 2.00000000000002e-300", "chance 1e-300, 2 demands"),
    ("chance 1.00000000000001e-20", "rate 1e-20/h, tested every 1h"),
    ("chance 0.99999900000001", "chance 0.9, 6 demands"),
    ("chance 0", "chance 1e-300, 2 demands"),
    ("chance 1", "rate 1e300/h, tested every 1y"),
  )

  expect not model(a).restates(model(b)) and not model(b).restates(model(a))
}

test "an impossible answer from expm1 is refused" {
  Libm.expm1.answer_next(each(0.0, 0.5, -1.0, -1.5, F64.nan()))
  expect by_rate(1e-5, 100.0) fails WrongAnswer {}
}

test "an impossible answer from log1p is refused" {
  Libm.log1p.answer_next(each(0.0, 0.5, -F64.infinity(), F64.nan()))
  expect by_demands(1e-5, 100) fails WrongAnswer {}
}
