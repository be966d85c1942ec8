// Two out of three trains have to fail. Parts 0 to 2 are pumps, and part 3 is a switchboard that
// the first two share.
fn three_trains() -> Tree {
  Tree.new(4, [
    :fault(0),
    :fault(1),
    :fault(2),
    :fault(3),
    :gate(1, [0, 3]),
    :gate(1, [1, 3]),
    :gate(2, [4, 5, 2]),
  ])
}

test "a shared part fails everywhere at once" {
  expect three_trains().is_stopped_by([3])
  expect three_trains().is_stopped_by([0, 2])
  expect not three_trains().is_stopped_by([0])
  expect not three_trains().is_stopped_by([])
}

test "a minimal cut has neither too few faults nor too many" {
  expect three_trains().has_minimal_cut([3]) and three_trains().has_minimal_cut([2, 0])
  expect not three_trains().has_minimal_cut([2])
  expect not three_trains().has_minimal_cut([2, 3])
  expect not three_trains().has_minimal_cut([0, 1, 2])
}
