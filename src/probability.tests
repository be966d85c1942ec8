import random
import ./samples

fn of_vote(needed: Size, count: Size, chance: F64) -> Text {
  vote = Diagram.of(samples.vote(needed, count), 1_000_000)
  of_stopping(vote, List.filled(count, wide.of(chance))).scientific()
}

test "it matches the sum over every state" (seed: u64) {
  var rng = random.new(seed)
  sample = samples.random_tree(edit rng, 1 + rng.below(6))
  chances = samples.random_chances(edit rng, sample.part_count)
  found = of_stopping(Diagram.of(sample, 10_000), chances.map(wide.of)).to_float()
  expected = samples.probability_slowly(sample, chances)
  expect (found - expected).abs() <= expected * 1e-13
}

test "votes, down to far below an F64's range" {
  expect of_vote(2, 3, 0.1) == "2.800e-2"
  expect of_vote(1, 3, 1e-300) == "3.000e-300"
  expect of_vote(2, 3, 1e-300) == "3.000e-600"
  expect of_vote(999, 1000, 1e-6) == "1.000e-5991"
}

// Fractions at both ends of a power of two are where a rounding is likeliest to cross a branch.
table Fraction | value: F64 {
  lowest       | 0.5
  low          | 0.5000000000000001
  third        | 0.6666666666666666
  high         | 0.9999999999999998
  highest      | 0.9999999999999999
}

test "rounding never takes a node outside its branches" {
  a = wide.of(each(Fraction.all).value)
  b = each(Fraction.all).value
  for shift in 0..60 {
    for chance in Fraction.all.map(it => it.value) + [0.0, 1e-300, 1e-16, 1.0] {
      other = wide.of(b.ldexp(-shift))
      expect is_between(of_node(wide.of(chance), a, other), a, other)
      expect is_between(of_node(wide.of(chance), other, a), a, other)
    }
  }
}

test "a node weighs its branches by the part's chance, whichever is higher" {
  (chance, low, high) = (wide.of(0.25), wide.of(0.125), wide.of(0.625))
  expect of_node(chance, low, high) == wide.of(0.25)
  expect of_node(chance, high, low) == wide.of(0.5)
}

test "the check accepts only what's between, whichever branch is higher" {
  (a, b) = each((wide.of(0.25), wide.of(0.5)), (wide.of(0.5), wide.of(0.25)))
  expect [0.0, 0.24, 0.25, 0.3, 0.5, 0.51].map(value => is_between(wide.of(value), a, b))
    == [false, false, true, true, true, false]
}
