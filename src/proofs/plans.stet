// Why adding an upgrade to a plan gives another plan.
part of plans

spec fn go_together(a: Size, b: Size, proposals: [Proposal]) -> Bool {
  a < proposals.size
    and b < proposals.size
    and alternatives.can_combine(proposals[a], proposals[b])
    and alternatives.can_combine(proposals[b], proposals[a])
}

proof fn is_still_a_plan(plan: Plan, next: Size, larger: Plan, proposals: [Proposal]) {
  require is_plan_of(plan, proposals), next < proposals.size
  require every other in plan.upgrades { go_together(other, next, proposals) }
  require proposals[next].cost is some(price) and larger.cost == plan.cost + price
  require is_permutation(larger.upgrades, plan.upgrades + [next])
  claim is_plan_of(larger, proposals)
}
