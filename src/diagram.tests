import random
import ./samples

fn follow(diagram: Diagram, failed: [Part]) -> Id {
  var id = diagram.root
  while id > stops {
    node = diagram.nodes[id]
    id = if failed.has(node.part) { node.if_failed } else { node.if_working }
  }

  id
}

test "a diagram agrees with its tree in every state" (seed: u64) {
  var rng = random.new(seed)
  sample = samples.random_tree(edit rng, 1 + rng.below(6))
  diagram = Diagram.of(sample, 10_000)
  for failed in samples.all_states(sample.part_count) {
    expect (follow(diagram, failed) == stops) == samples.stops_slowly(sample, failed)
  }
}

test "parts that are down have failed in every state" (seed: u64) {
  var rng = random.new(seed)
  sample = samples.random_tree(edit rng, 1 + rng.below(6))
  states = samples.all_states(sample.part_count)
  down = states[rng.below(states.size)]
  under_repair = samples.with_down(sample, down)
  diagram = Diagram.of(under_repair, 10_000)
  for failed in states {
    expected = samples.stops_slowly(sample, failed + down)
    expect (follow(diagram, failed) == stops) == expected
    expect under_repair.is_stopped_by(failed) == expected
  }
}

test "a vote takes needed × (count − needed + 1) nodes, beside the parts' own" {
  needed = each(1, 2, 50, 100)
  size = Diagram.of(samples.vote(needed, 100), 10_000).nodes.size
  expect size == 2 + 99 + needed * (101 - needed)
}

test "a diagram that's too large is refused" {
  expect Diagram.of(samples.vote(50, 100), 2548) fails TooLarge.too_many_entries
  expect Diagram.of(samples.vote(50, 100), 2549).root > stops
  expect Diagram.of(samples.vote(1, 10_001), 1_000_000) fails TooLarge.too_many_parts
}
