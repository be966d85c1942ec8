import random
import ./samples

// Each upgrade has a cost, and gives one part a chance. So two with one part are alternatives.
data Offer { cost: Int, part: Int }

fn proposals_of(offers: [Offer]) -> List<Proposal> {
  var text = "top x"
  for at, offer in offers {
    text.add(" upgrade \"{at}\" costs {offer.cost} \{ part p{offer.part} = chance 1e-{at % 300} }")
  }

  notation.parse(text).proposals
}

fn unrelated(costs: [Int]) -> List<Proposal> {
  proposals_of(List.filled_by(costs.size, part => Offer { cost: costs[part], part }))
}

test "plans are in order of cost, then of size, then of the earliest upgrade" {
  expect within(5, unrelated([4, 2, 5, 3, 1])).plans.map(plan => "{plan.cost}: {plan.upgrades}")
    == [
      "1: [4]",
      "2: [1]",
      "3: [3]",
      "3: [1, 4]",
      "4: [0]",
      "4: [3, 4]",
      "5: [2]",
      "5: [0, 4]",
      "5: [1, 3]",
    ]
}

test "it lists each set that's affordable and has no alternatives, or refuses" (seed: u64) {
  var rng = random.new(seed)
  offers = List.filled_by(rng.below(9), _ => Offer { cost: rng.below(5), part: rng.below(6) })
  budget = rng.below(16)
  expected = samples.all_states(offers.size)
    .filter(set => set.size > 0 and Set.of(set.map(at => offers[at].part)).size == set.size)
    .map(set => (set.sum(at => offers[at].cost), set))
    .filter(((total, _)) => total <= budget)

  found = within(budget, proposals_of(offers), limit: expected.size).plans
  expect found.map(plan => (Int(plan.cost), plan.upgrades)).sorted() == expected.sorted()
  if expected.size > 0 {
    expect within(budget, proposals_of(offers), limit: expected.size - 1) fails TooMany {}
  }
}

// 446 upgrades and their pairs make 99,681 plans, and each dearer one makes one more.
test "there may be 100,000 plans, and no more" {
  costs = List.filled(446, 1) + List.filled(319, 2)
  expect within(2, unrelated(costs)).plans.size == 100_000
  expect within(2, unrelated(costs + [2])) fails TooMany {}
}

test "astronomically many plans are refused without being counted" {
  expect within(0, unrelated(List.filled(5000, 0))) fails TooMany {}
}

test "a plan is one upgrade, which defines a shared name once" {
  text = """
    top a
    upgrade "A" \{ gate a = all of b, c  part c = chance 0.19 }
    upgrade "B" \{ part a = chance 0.5 }
    upgrade "C" \{ part c = chance 0.1, 2 demands  part b = chance 0.5 }
    """
  merged = Plan { cost: 7, upgrades: [0, 2] }.as_proposal(notation.parse(text).proposals)
  expect merged.title.text == "A + C"
  expect merged.definitions.map(it => it.name.text) == ["a", "c", "b"]
  expect merged.definitions[1].body == :part(:demanded(0.19, 1))
}
