// Node 0 is a gate over gate 1 and the parts 4 and 3. Gate 1 is over the parts 2 and 3.
fn two_gates() -> Wiring { Wiring.new([[1, 4, 3], [2, 3], [], [], []]) }

test "a walk meets a gate's own parts first, in their order, and each node once" {
  expect two_gates().walk_from(0) == [4, 3, 2, 1, 0]
  expect two_gates().walk_from(1) == [2, 3, 1]
}

test "a walk stops at a node whose inputs are cut off" {
  expect two_gates().without_inputs_of([false, true, false, false, false]).walk_from(0)
    == [4, 3, 1, 0]
}
