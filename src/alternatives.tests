// Each item is an upgrade's definitions, and its title is its position.
fn pairs_among(upgrades: [Str]) -> List<Text> {
  var text = "top x"
  for at, definitions in upgrades { text.add(" upgrade \"{at}\" \{ {definitions} }") }
  among(notation.parse(text).proposals).map(pair => "{pair.first}/{pair.second} {pair.name}")
}

test "definitions that are alike can be combined" {
  (a, b) = each(
    ("gate x = any of a, b, c", "gate x = 1 of c, a, b"),
    ("gate x = all of a, b", "gate x = 2 of b, a"),
    ("gate x = all of a", "gate x = any of a"),
    ("part x = rate 3e-5/h, tested every 30d", "part x = rate 3e-4/h, tested every 3d"),
    ("part x = chance 0.1351", "part x = chance 0.07, 2 demands"),
    ("part x = chance 0.1", "part y = chance 0.2"),
  )

  expect pairs_among([a, b]).is_empty() and pairs_among([b, a]).is_empty()
}

test "any other two definitions of one name are alternatives" {
  (a, b) = each(
    ("gate x = any of a, b", "gate x = all of a, b"),
    ("gate x = any of a, b", "gate x = any of a, b, c"),
    ("gate x = any of a, b", "gate x = any of a, c"),
    ("gate x = any of a", "part x = chance 0.1"),
    ("part x = chance 0.1", "part x = chance 0.1000000000000001"),
    ("part x = rate 1/y, tested every 1w", "part x = rate 1/y, tested every 8d"),
  )

  expect pairs_among([a, b]) == ["0/1 x"] and pairs_among([b, a]) == ["0/1 x"]
}

test "pairs are in the file's order, each with its first differing name in ASCII order" {
  upgrades = [
    "part a = chance 0 part Z9 = chance 0 part Z10 = chance 0 part A = chance 0",
    "part b = chance 0",
    "part b = chance 1",
    "part a = chance 1 part Z9 = chance 1 part Z10 = chance 1 part A = chance 0 part b = chance 1",
  ]

  expect pairs_among(upgrades) == ["0/3 Z10", "1/2 b", "1/3 b"]
}
