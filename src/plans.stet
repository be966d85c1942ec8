// The sets of upgrades that a budget can buy.
import ./alternatives
import ./cost { Cost }
import ./notation { Definition, Name, Proposal }

part proofs/plans

// `upgrades` are positions among the file's proposals, in rising order.
pub data Plan { cost: Cost, upgrades: List<Size> }

pub data Menu { budget: Cost, plans: List<Plan> }

pub const max_plans = 100_000
pub data TooMany {}

// Its cost is the total of its upgrades' costs, and no two of them are alternatives.
pub spec fn is_plan_of(plan: Plan, proposals: [Proposal]) -> Bool {
  opaque
  (every at in plan.upgrades { at < proposals.size and proposals[at].cost is not none })
    and plan.cost == plan.upgrades.sum(at => proposals.get(at)?.cost else 0)
    and every a in plan.upgrades {
      every b in plan.upgrades {
        a == b or alternatives.can_combine(proposals[a], proposals[b])
      }
    }
}

pub spec fn are_within(budget: Cost, listed: [Plan], proposals: [Proposal]) -> Bool {
  every plan in listed { is_plan_of(plan, proposals) and plan.cost <= budget }
}

// It defines every name that the plan's upgrades do, and each as one of them does.
pub spec fn makes_changes_of(merged: Proposal, plan: Plan, proposals: [Proposal]) -> Bool {
  opaque
  (every at in plan.upgrades {
    at < proposals.size and every definition in proposals[at].definitions {
      merged.definitions.any(it => it.name.text == definition.name.text)
    }
  })
    and every definition in merged.definitions {
      any at in plan.upgrades {
        any other in proposals[at].definitions { identical(other, definition) }
      }
    }
}

// Lists every plan, the cheapest first. Of those that cost the same, one that would win a tie comes
// first: it has fewer upgrades, or else the earliest one that the other lacks.
pub fn within(budget: Cost, proposals: [Proposal], limit: Size = max_plans) -> Menu {
  proved require notation.define_names_once(proposals), notation.have_costs(proposals)
  claim if succeeds {
    result.budget == budget and are_within(budget, result.plans, proposals)
  }

  costs = proposals.map(proposal => proposal.cost else panic("every upgrade has a cost"))
  affordable = List.filled_by(costs.size, at => Size(at)).filter(at => costs[at] <= budget)

  // Each of these is a plan, so there's no need to compare them all first.
  if affordable.size > limit { fail TooMany {} }

  // The upgrades come cheapest first, so a plan that can't afford one is closed to all the rest.
  var found = List<Plan>(), open: List<Plan> = [Plan { cost: 0, upgrades: [] }]
  for next in affordable.sorted_by(at => costs[at]) {
    invariant are_within(budget, found, proposals) and are_within(budget, open, proposals)

    open.retain(plan => plan.cost + costs[next] <= budget)
    added = extensions(open, next, costs[next], proposals)
    found.extend(added)
    if found.size > limit { fail TooMany {} }
    open.append(added)
  }

  found.sort_by(plan => (plan.cost, plan.upgrades.size, plan.upgrades[..]))
  Menu { budget, plans: found }
}

// Adds the upgrade to each plan that holds no alternative to it.
fn extensions(open: [Plan], next: Size, price: Cost, proposals: [Proposal]) -> List<Plan> {
  proved require notation.define_names_once(proposals)
  proved require next < proposals.size and proposals[next].cost == price
  proved require every plan in open { is_plan_of(plan, proposals) }
  claim if succeeds {
    every plan in result {
      is_plan_of(plan, proposals) and any base in open { plan.cost == base.cost + price }
    }
  }

  // An upgrade that's in any open plan is also an open plan by itself.
  var partners = Set<Size>()
  for plan in open {
    invariant every partner in partners { go_together(partner, next, proposals) }

    [other] = plan.upgrades else continue
    if alternatives.first_difference(proposals[other], proposals[next]) is none {
      partners.add(other)
    }
  }

  var added = List<Plan>()
  for plan in open {
    if plan.upgrades.all(other => partners.has(other)) {
      larger = Plan { cost: plan.cost + price, upgrades: (plan.upgrades + [next]).sorted() }
      proof is_still_a_plan(plan, next, larger, proposals)
      added.push(larger)
    }
  }

  added
}

// Returns one upgrade that makes all of the plan's changes. Where several define a name, which they
// do alike, it has the first one's definition.
pub fn Plan.as_proposal(self, proposals: [Proposal]) -> Proposal {
  claim makes_changes_of(result, self, proposals)
  claim result.definitions.all_distinct(it => it.name.text)

  var definitions = List<Definition>(), names = Set<Text>()
  for at in @upgrades {
    for definition in proposals[at].definitions {
      if names.add(definition.name.text) { definitions.push(definition) }
    }
  }

  title = @upgrades.map(at => proposals[at].title.text).join(" + ")
  Proposal { title: Name { text: title, offset: 0 }, cost: @cost, definitions }
}
