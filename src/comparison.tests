import random
import ./design { Design }
import ./failure_model { FailureModel }
import ./samples
import ./tree { Tree }

fn side_of(take logic: Tree, chances: [F64]) -> Side {
  models = chances.map(chance => FailureModel.demanded(chance, 1))
  Side.of(Design { tree: logic, models }, 10_000)
}

fn effect_of(
  before: Tree,
  old_chances: [F64],
  after: Tree,
  new_chances: [F64],
  max_entries: Size = 10_000,
) -> Effect {
  compare(side_of(before, old_chances), side_of(after, new_chances), max_entries).effect
}

test "it matches the difference of the sums over every state" (seed: u64, is_same_tree: Bool) {
  var rng = random.new(seed)
  count = 1 + rng.below(6)
  before = samples.random_tree(edit rng, count)
  after = if is_same_tree { before } else { samples.random_tree(edit rng, count) }
  old_chances = samples.random_chances(edit rng, count)
  others = samples.random_chances(edit rng, count)
  new_chances =
    List.filled_by(count, part => if rng.chance(0.5) { others[part] } else { old_chances[part] })

  reduction = match effect_of(before, old_chances, after, new_chances) {
    :lowers(amount) => amount.to_float()
    :no_change | :cancels_out => 0.0
    :raises(amount) => -amount.to_float()
  }

  was = samples.probability_slowly(before, old_chances)
  now = samples.probability_slowly(after, new_chances)
  expect (reduction - (was - now)).abs() <= (was + now) * 1e-10
}

test "a change to a rare failure isn't lost beside a common one" {
  either = samples.vote(1, 2)
  saved = Effect.lowers(wide.of(1e-40).rounded())
  expect effect_of(either, [0.5, 3e-40], either, [0.5, 1e-40]) == saved
  expect effect_of(either, [3e-40, 0.5], either, [1e-40, 0.5]) == saved
}

test "changes that come to nothing" {
  both = samples.vote(2, 2)
  expect effect_of(both, [0.1, 0.3], both, [0.1, 0.3]) == :no_change
  expect effect_of(both, [0.1, 0.0], both, [0.01, 0.0]) == :no_change
  expect effect_of(both, [0.1, 0.3], both, [0.15, 0.2]) == :cancels_out
}

// The first part's change gains 0.2 × 0.2, and the second's loses about as much.
test "a gain and a loss only cancel out if they agree to about ten digits" {
  both = samples.vote(2, 2)
  expect effect_of(both, [0.4, 0.2], both, [0.2, 0.4 - 4e-10]) is :lowers(_)
  expect effect_of(both, [0.4, 0.2], both, [0.2, 0.4 + 4e-10]) is :raises(_)
  expect effect_of(both, [0.4, 0.2], both, [0.2, 0.4 + each(-4e-12, 4e-12)]) == :cancels_out
}

// The two designs share no part and seldom stop together, so the gain and the loss are at their
// largest.
test "a probability that's clearly below another is always a gain on it" {
  (first, second) = (Tree.new(2, [:fault(0)]), Tree.new(2, [:fault(1)]))
  (share, is_clear) =
    each((0.0, false), (1e-10, false), (9e-10, false), (11e-10, true), (1.0, true))
  chances = [1e-6, 1e-6 * (1.0 - share)]
  expect is_clearly_below(wide.of(chances[1]), wide.of(chances[0])) == is_clear
  expect (effect_of(first, chances, second, chances) is :lowers(_)) == (share > 2e-10)
}

test "a comparison that's too large is refused" {
  vote = samples.vote(10, 20)
  expect effect_of(
    vote,
    List.filled(20, 0.2),
    vote,
    List.filled(20, 0.1),
    max_entries: 200,
  ) fails TooLarge.too_many_entries
}
