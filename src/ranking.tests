test "gains come first from the largest, and losses last from the smallest" {
  effects: List<Effect> = [
    :raises(wide.of(0.2)),
    :cancels_out,
    :lowers(wide.of(1e-300)),
    :raises(wide.of(0.1)),
    :lowers(wide.of(0.3)),
    :no_change,
    :lowers(wide.of(0.3)),
  ]
  outcomes = List.filled_by(effects.size, at => Outcome {
    title: "{at}",
    probability: wide.one,
    effect: effects[at],
  })

  expect rank(outcomes).map(outcome => outcome.title).join(" ") == "4 6 2 1 5 3 0"
  expect places(rank(outcomes)) == [1, 1, 3, 4, 4, 6, 7]
}
