import random
import ./diagram { Diagram }
import ./samples
import ./tree { Event }

fn listed(sample: Tree, chances: [F64], limit: Size) -> List<Combination> {
  cuts = Family.minimal_cuts(Diagram.of(sample, 100_000), 100_000)
  smallest(sample, cuts, chances.map(wide.of), limit)
}

fn product(faults: [Part], chances: [F64]) -> F64 {
  var total = 1.0
  for part in faults { total *= chances[part] }
  total
}

// Equally good cuts may come in either order, so the places are compared by size and chance.
fn expect_best_cuts(sample: Tree, chances: [F64], limit: Size) {
  all_cuts =
    samples.minimal_cuts_slowly(sample).sorted_by(cut => (cut.size, -product(cut, chances)))
  found = listed(sample, chances, limit)
  expect found.size == min(limit, all_cuts.size)
  expect Set.of(found.map(combination => combination.faults)).size == found.size
  for place, combination in found {
    chance = product(all_cuts[place], chances)
    expect all_cuts.has(combination.faults) and combination.faults.size == all_cuts[place].size
    expect (product(combination.faults, chances) - chance).abs() <= chance * 1e-9
    expect (combination.chance.to_float() - chance).abs() <= chance * 1e-9
  }
}

test "it lists the smallest cuts, and the likeliest of each size first" (seed: u64) {
  var rng = random.new(seed)
  sample = samples.random_tree(edit rng, 1 + rng.below(7))
  expect_best_cuts(sample, samples.random_chances(edit rng, sample.part_count), rng.below(12))
}

test "with parts down, it lists the further faults" (seed: u64) {
  var rng = random.new(seed)
  sample = samples.random_tree(edit rng, 1 + rng.below(7))
  down = List.filled_by(1 + rng.below(2), _ => Part(rng.below(sample.part_count)))
  chances = samples.random_chances(edit rng, sample.part_count)
  expect_best_cuts(samples.with_down(sample, down), chances, rng.below(12))
}

test "if the parts that are down are enough, the only cut is empty" {
  expect listed(samples.with_down(samples.vote(2, 3), [0, 2]), [0.1, 0.1, 0.1], 9)
    == [Combination { faults: [], chance: wide.one }]
}

test "it picks the likeliest of many cuts" {
  var rng = random.new(each(0..5))
  expect_best_cuts(samples.vote(4, 8), samples.random_chances(edit rng, 8), each(1, 3, 10, 69, 71))
}

// The one-fault cut is the least likely, and each size has several that compete.
test "a likelier but larger cut never takes a smaller one's place" {
  sample = Tree.new(
    9,
    List.filled_by(9, part => Event.fault(part))
      + [:gate(3, [0, 2, 4, 6, 7]), :gate(2, [1, 3, 5]), :gate(1, [9, 8, 10])],
  )

  expect_best_cuts(sample, [0.9, 1e-3, 0.8, 3e-3, 0.7, 2e-3, 0.95, 0.6, 1e-30], each(0..16))
}

// Its combinations are [0], [1, 2] and [1, 3].
fn flaw_with(proposed: [List<Part>], limit: Size) -> Flaw? {
  sample = Tree.new(
    4,
    List.filled_by(4, part => Event.fault(part))
      + [:gate(1, [2, 3]), :gate(2, [1, 4]), :gate(1, [0, 5])],
  )

  cuts = Family.minimal_cuts(Diagram.of(sample, 100), 100)
  flaw_in(proposed.map(faults => Combination { faults, chance: wide.one }), sample, cuts, limit)
}

test flaw_with {
  [], 0                    => none
  [[0], [1, 3]], 2         => none
  [[0], [1, 2], [1, 3]], 9 => none
  [[0], [1, 2]], 1         => :too_long
  [[0], [1]], 2            => :not_a_cut
  [[0], [1, 2, 3]], 2      => :not_a_cut
  [[0], [1, 2], [2, 1]], 3 => :not_a_cut
  [[0], [1, 2], [1, 2]], 3 => :repeated
  [], 1                    => :missing
  [[0], [1, 2]], 3         => :missing
  [[1, 2], [1, 3]], 2      => :missing
}

test "10^29 cuts that tie don't slow it down" {
  found = listed(samples.vote(50, 100), List.filled(100, 0.1), 3)
  expect found.map(it => (it.faults.size, it.chance.scientific()))
    == List.filled(3, (50, "1.000e-50"))
}
