// The sets of upgrades that a budget can buy.
import ./alternatives
import ./cost { Cost }
import ./notation { Definition, Mistake, Name, Proposal }

// `upgrades` are positions among the file's proposals, in rising order.
pub data Plan { cost: Cost, upgrades: List<Size> }

pub data Menu { budget: Cost, plans: List<Plan> }

pub const max_plans = 100_000
pub data TooMany {}

// Lists every plan, the cheapest first. Of those that cost the same, one that would win a tie comes
// first: it has fewer upgrades, or else the earliest one that the other lacks.
pub fn within(budget: Cost, proposals: [Proposal], limit: Size = max_plans) -> Menu {
  costs = proposals.map(cost_of)
  affordable = List.filled_by(costs.size, at => Size(at)).filter(at => costs[at] <= budget)

  // Each of these is a plan, so there's no need to compare them all first.
  if affordable.size > limit { fail TooMany {} }

  // The upgrades come cheapest first, so a plan that can't afford one is closed to all the rest.
  var found = List<Plan>(), open: List<Plan> = [Plan { cost: 0, upgrades: [] }]
  for next in affordable.sorted_by(at => costs[at]) {
    open.retain(plan => plan.cost + costs[next] <= budget)
    added = extensions(open, next, costs[next], proposals)
    found.extend(added)
    if found.size > limit { fail TooMany {} }
    open.append(added)
  }

  found.sort_by(plan => (plan.cost, plan.upgrades.size, plan.upgrades[..]))
  Menu { budget, plans: found }
}

fn cost_of(proposal: Proposal) -> Cost {
  proposal.cost else fail Mistake {
    offset: proposal.title.offset,
    message: "{proposal.title.text} has no cost, which --budget needs",
  }
}

// Adds the upgrade to each plan that holds no alternative to it.
fn extensions(open: [Plan], next: Size, price: Cost, proposals: [Proposal]) -> List<Plan> {
  // An upgrade that's in any open plan is also an open plan by itself.
  var partners = Set<Size>()
  for plan in open {
    [other] = plan.upgrades else continue
    if alternatives.first_difference(proposals[other], proposals[next]) is none {
      partners.add(other)
    }
  }

  open
    .filter(plan => plan.upgrades.all(other => partners.has(other)))
    .map(plan => Plan { cost: plan.cost + price, upgrades: (plan.upgrades + [next]).sorted() })
}

// Returns one upgrade that makes all of the plan's changes. Where several define a name, which they
// do alike, it has the first one's definition.
pub fn Plan.as_proposal(self, proposals: [Proposal]) -> Proposal {
  var definitions = List<Definition>(), names = Set<Text>()
  for at in @upgrades {
    for definition in proposals[at].definitions {
      if names.add(definition.name.text) { definitions.push(definition) }
    }
  }

  title = @upgrades.map(at => proposals[at].title.text).join(" + ")
  Proposal { title: Name { text: title, offset: 0 }, cost: @cost, definitions }
}
