import random
import ./samples

fn sets_from(family: Family, id: Id) -> List<List<Part>> {
  if id == no_sets { return [] }
  if id == empty_set { return [[]] }
  node = family.nodes[id]
  sets_from(family, node.if_absent)
    + sets_from(family, node.if_present).map(set => [node.part] + set)
}

test "it has every minimal cut and nothing else" (seed: u64) {
  var rng = random.new(seed)
  sample = samples.random_tree(edit rng, 1 + rng.below(7))
  family = Family.minimal_cuts(Diagram.of(sample, 10_000), 10_000)
  expected = samples.minimal_cuts_slowly(sample)
  expect sets_from(family, family.root).sorted() == expected
  expect family.count().decimal() == "{expected.size}"
}

test "it counts more cuts than an Int could" {
  family = Family.minimal_cuts(Diagram.of(samples.vote(50, 100), 10_000), 10_000)
  expect family.count().decimal() == "100891344545564193334812497256"
}

test "a family that's too large is refused" {
  vote = Diagram.of(samples.vote(50, 100), 10_000)
  expect Family.minimal_cuts(vote, 100) fails TooLarge.too_many_entries
}
