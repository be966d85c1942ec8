// Chooses the plans to show: the best for each cost, if it beats all that cost less.
part of analysis

pub data ShownPlan { plan: Plan, outcome: Outcome }

pub data Planning { budget: Cost, shown: List<ShownPlan>, alternatives: List<alternatives.Pair> }

// The figures are those of one upgrade that makes all of the plan's changes.
pub spec fn has_figures_of_one_upgrade(source: Station, shown: ShownPlan) -> Bool {
  opaque
  any merged: Proposal {
    plans.makes_changes_of(merged, shown.plan, source.document.proposals)
      and answers(source, merged, shown.outcome)
  }
}

// Nobody is advised to spend more than they have, to buy alternatives, or to buy what does no good.
pub spec fn is_sound_advice(source: Station, budget: Cost, advice: [ShownPlan]) -> Bool {
  every shown in advice {
    plans.is_plan_of(shown.plan, source.document.proposals)
      and shown.plan.cost <= budget
      and shown.outcome.effect is :lowers(_)
      and has_figures_of_one_upgrade(source, shown)
  }
}

// The plans may have been worked out with the same station's parts in another order.
pub spec fn is_sound_in_some_order(source: Station, budget: Cost, advice: [ShownPlan]) -> Bool {
  any numbered: Station {
    station.is_same_station(numbered, source) and is_sound_advice(numbered, budget, advice)
  }
}

fn planning_for(source: Station, present: Side, menu: Menu, max_entries: Size) -> Planning {
  proved require present.is_baseline_for(source.present)
  proved require plans.are_within(menu.budget, menu.plans, source.document.proposals)
  claim if succeeds {
    result.budget == menu.budget and is_sound_in_some_order(source, menu.budget, result.shown)
  }

  Planning {
    budget: menu.budget,
    shown: shown_in_best_order(source, present, menu, max_entries),
    alternatives: alternatives.among(source.document.proposals),
  }
}

fn shown_in_best_order(
  source: Station,
  present: Side,
  menu: Menu,
  max_entries: Size,
) -> List<ShownPlan> {
  proved require present.is_baseline_for(source.present)
  proved require plans.are_within(menu.budget, menu.plans, source.document.proposals)
  claim if succeeds { is_sound_in_some_order(source, menu.budget, result) }

  quicker = order_search.for_plans(source, menu.plans, max_entries)
    else return shown_plans(source, present, menu, max_entries)

  {
    // A diagram only serves the order that it was built in, so the present one is built again.
    renumbered = Side.of(quicker.station.present, quicker.max_entries)
    shown_plans(quicker.station, renumbered, menu, quicker.max_entries)
  } catch diagram.TooLarge(_) {
    // That order was only tried on a few plans, and mustn't get a station refused for the rest.
    shown_plans(source, present, menu, max_entries)
  }
}

fn shown_plans(source: Station, present: Side, menu: Menu, max_entries: Size) -> List<ShownPlan> {
  proved require present.is_baseline_for(source.present)
  proved require plans.are_within(menu.budget, menu.plans, source.document.proposals)
  claim if succeeds { is_sound_advice(source, menu.budget, result) }

  var shown = List<ShownPlan>()
  for plan in leading_plans(source, present, menu.plans, max_entries) {
    invariant is_sound_advice(source, menu.budget, shown)

    row = with_figures(plan, source, present, max_entries)
    if row.outcome.effect is :lowers(_) { shown.push(row) }
  }

  shown
}

fn with_figures(plan: Plan, source: Station, present: Side, max_entries: Size) -> ShownPlan {
  proved require present.is_baseline_for(source.present)
  claim if succeeds {
    result.plan == plan and has_figures_of_one_upgrade(source, result)
  }

  merged = plan.as_proposal(source.document.proposals)
  upgrade = source.combined(merged) else panic("a leader has no loop")
  outcome = outcome_of(upgrade, source.present, present, max_entries)
  ShownPlan { plan, outcome }
}

// Takes the plans in order, and keeps each cost's last one that beats the best so far. Being better
// is transitive, even though a tie by `cancels out` isn't, so a plan that failed to beat one leader
// can't beat a later one. Choosing each cost's best first would lose that.
fn leading_plans(
  source: Station,
  present: Side,
  candidates: [Plan],
  max_entries: Size,
) -> List<Plan> {
  proved require present.is_baseline_for(source.present)
  claim if succeeds {
    every plan in result { candidates.has(plan) }
  }

  var leaders = List<Plan>(), best = copy present
  for plan in candidates {
    upgrade = source.combined(plan.as_proposal(source.document.proposals)) else continue
    challenger = best.upgraded_to(take upgrade.design, max_entries)
    if not comparison.is_gain(best, challenger, max_entries) { continue }

    if leaders.last()?.cost == plan.cost { _ = leaders.pop() }
    leaders.push(plan)
    best = challenger.into_baseline()
  }

  leaders
}
