// Chooses the plans to show: the best for each cost, if it beats all that cost less.
part of analysis

pub data ShownPlan { plan: Plan, outcome: Outcome }

pub data Planning { budget: Cost, shown: List<ShownPlan>, alternatives: List<alternatives.Pair> }

// The figures are those of one upgrade that makes all of the plan's changes.
pub spec fn has_figures_of_one_upgrade(source: Station, shown: ShownPlan) -> Bool {
  opaque
  any merged: Proposal {
    plans.makes_changes_of(merged, shown.plan, source.document.proposals)
      and answers(source, merged, shown.outcome)
  }
}

// Nobody is advised to spend more than they have, to buy alternatives, or to buy what does no good.
pub spec fn is_sound_advice(source: Station, budget: Cost, advice: [ShownPlan]) -> Bool {
  every shown in advice {
    plans.is_plan_of(shown.plan, source.document.proposals)
      and shown.plan.cost <= budget
      and shown.outcome.effect is :lowers(_)
      and has_figures_of_one_upgrade(source, shown)
  }
}

// The plans may have been worked out with the same station's parts in another order.
pub spec fn is_sound_in_some_order(source: Station, budget: Cost, advice: [ShownPlan]) -> Bool {
  any numbered: Station {
    station.is_same_station(numbered, source) and is_sound_advice(numbered, budget, advice)
  }
}

fn planning_for(source: Station, menu: Menu, max_entries: Size) -> Planning {
  proved require plans.are_within(menu.budget, menu.plans, source.document.proposals)
  claim if succeeds {
    result.budget == menu.budget and is_sound_in_some_order(source, menu.budget, result.shown)
  }

  Planning {
    budget: menu.budget,
    shown: shown_in_best_order(source, menu, max_entries),
    alternatives: alternatives.among(source.document.proposals),
  }
}

fn shown_in_best_order(source: Station, menu: Menu, max_entries: Size) -> List<ShownPlan> {
  proved require plans.are_within(menu.budget, menu.plans, source.document.proposals)
  claim if succeeds { is_sound_in_some_order(source, menu.budget, result) }

  quicker = order_search.for_plans(source, menu.plans, max_entries)
    else return shown_plans(source, menu, max_entries)

  // That order was only tried on a few plans, and mustn't get a station refused for the rest.
  shown_plans(quicker.station, menu, quicker.max_entries) catch diagram.TooLarge(_) {
    shown_plans(source, menu, max_entries)
  }
}

fn shown_plans(source: Station, menu: Menu, max_entries: Size) -> List<ShownPlan> {
  proved require plans.are_within(menu.budget, menu.plans, source.document.proposals)
  claim if succeeds { is_sound_advice(source, menu.budget, result) }

  logic = Diagram.of(source.present.tree, max_entries)
  chances = chances_in(source.present)
  present = Side { logic, chances, models: source.present.models }
  var shown = List<ShownPlan>()
  for plan in leading_plans(source, menu.plans, max_entries) {
    invariant is_sound_advice(source, menu.budget, shown)

    row = with_figures(plan, source, present, max_entries)
    if row.outcome.effect is :lowers(_) { shown.push(row) }
  }

  shown
}

fn with_figures(plan: Plan, source: Station, present: Side, max_entries: Size) -> ShownPlan {
  proved require is_side_of(source.present, present),
    are_chances_in(source.present, present.chances)
  claim if succeeds {
    result.plan == plan and has_figures_of_one_upgrade(source, result)
  }

  merged = plan.as_proposal(source.document.proposals)
  upgrade = source.combined(merged) else panic("a leader has no loop")
  outcome = outcome_of(upgrade, source.present, present, max_entries)
  ShownPlan { plan, outcome }
}

// Takes the plans in order, and keeps each cost's last one that beats the best so far. Being better
// is transitive, even though a tie by `cancels out` isn't, so a plan that failed to beat one leader
// can't beat a later one. Choosing each cost's best first would lose that.
fn leading_plans(source: Station, candidates: [Plan], max_entries: Size) -> List<Plan> {
  claim if succeeds {
    every plan in result { candidates.has(plan) }
  }

  var leaders = List<Plan>()
  var best = Leader.new(source.present, Diagram.of(source.present.tree, max_entries))
  for plan in candidates {
    upgrade = source.combined(plan.as_proposal(source.document.proposals)) else continue
    logic = Diagram.of(upgrade.design.tree, max_entries)
    if not best.is_beaten_by(upgrade.design, logic, max_entries) { continue }

    if leaders.last()?.cost == plan.cost { _ = leaders.pop() }
    leaders.push(plan)
    best = Leader.new(upgrade.design, logic)
  }

  leaders
}

// The best design so far, which stands in for the present station when another is compared with it.
type Leader { design: Design, logic: Diagram, chances: List<Likelihood>, risk: Wide }
  claim are_chances_in(@design, @chances)

fn Leader.new(take design: Design, take logic: Diagram) -> Leader {
  chances = chances_in(design)
  risk = risk_given(logic, chances)
  Leader { design, logic, chances, risk }
}

// Whether the design would be a gain, as an upgrade of this one.
fn Leader.is_beaten_by(self, design: Design, logic: Diagram, max_entries: Size) -> Bool {
  chances = chances_after(design, @design, @chances)

  // A full comparison takes far longer, and only a close call needs it.
  risk = risk_given(logic, chances)
  if comparison.is_clearly_below(risk, @risk) { return true }
  if comparison.is_clearly_below(@risk, risk) { return false }

  before = Side { logic: @logic, chances: @chances, models: @design.models }
  after = Side { logic, chances, models: design.models }
  comparison.compare(before, after, max_entries).effect is :lowers(_)
}

fn risk_given(logic: Diagram, chances: [Likelihood]) -> Wide {
  probability.of_stopping(logic, chances.map(chance => chance.of_failing()))
}
