fn outcome(effect: Effect, probability: F64 = 0.5, error: F64 = 0.0) -> Outcome {
  Outcome.new("", wide.of(probability), Comparison { effect, error: wide.of(error) })
}

fn gain(amount: F64, leaving: F64, error: F64 = 0.0) -> Outcome {
  outcome(:lowers(wide.of(amount)), leaving, error)
}

// Returns each row's rank, and its upgrade's position in the file.
fn rows(outcomes: [Outcome]) -> List<(Int, Int)> {
  rank(outcomes).map(row => (row.rank, Int(row.position)))
}

test "gains come first from the largest, and losses last from the smallest" {
  outcomes = [
    outcome(:raises(wide.of(0.2)), 0.7),
    outcome(:cancels_out, 0.5 + 1e-10),
    gain(1e-300, 0.5),
    outcome(:raises(wide.of(0.1)), 0.6),
    gain(0.3, 0.2),
    outcome(:no_change),
    gain(0.3, 0.2),
  ]

  expect rows(outcomes) == [(1, 4), (1, 6), (3, 2), (4, 1), (4, 5), (6, 3), (7, 0)]
}

test "upgrades tie if both their changes and what they leave agree to about ten digits" (n: u16) {
  (share, is_tie) = each((0.0, true), (1e-15, true), (5e-11, true), (5e-10, false), (0.1, false))
  small = (F64(n) + 1.0) * 1e-25
  more = small * (1.0 + share)
  worse_first = each(
    [gain(small, 0.5), gain(more, 0.5)],
    [gain(0.5, more), gain(0.5, small)],
    [outcome(:raises(wide.of(more))), outcome(:raises(wide.of(small)))],
  )

  expect rows(worse_first) == if is_tie { [(1, 0), (1, 1)] } else { [(1, 1), (2, 0)] }
}

test "leaving no risk beats leaving any" {
  expect rows([gain(0.5, 1e-300), gain(0.5, 0.0), gain(0.5, 0.0)]) == [(1, 1), (1, 2), (3, 0)]
}

test "a run of ties shares a rank, in the file's order" {
  outcomes = [0.0, 3.0, 1.5, 9.0].map(step => gain(1e-20 * (1.0 + step * 1e-10), 0.5))
  expect rows(outcomes) == [(1, 3), (2, 0), (2, 1), (2, 2)]
}

test "two that may be equal tie, even if another comes between them" {
  rough = gain(1e-12, 0.5, error: 1e-18)
  outcomes = [gain(0.9999995e-12, 0.5), gain(0.9999998e-12, 0.5), rough, gain(0.99e-12, 0.5)]
  expect rows(outcomes) == [(1, 0), (1, 1), (1, 2), (4, 3)]
}
