// Answers the engineer's questions about a station.
import big { Nat }
import ./alternatives
import ./combinations { Combination }
import ./comparison { Effect, Side }
import ./cost { Cost }
import ./design { Design }
import ./diagram { Diagram }
import ./failure_model { FailureModel }
import ./family { Family }
import ./likelihood { Likelihood }
import ./notation { Proposal }
import ./order_search
import ./plans { Menu, Plan }
import ./probability
import ./ranking { Outcome, Ranked }
import ./station { Station, Upgrade }
import ./tree { Part, Tree }
import ./wide { Wide }

part planning, proofs/analysis

pub data Limits { max_listed: Size, max_entries: Size, budget: Cost? = none }

pub type Analysis {
  pub readonly probability: Wide,
  pub readonly combination_count: Nat,
  pub readonly combinations: List<Combination>,
  pub readonly upgrades: List<Ranked>,
  pub readonly planning: Planning?,  // It's none if there's no budget.
}
  claim combinations.is_in_order(@combinations) and ranking.is_ranked(@upgrades)

// Each of these parts has a rate or a chance above 0, and together they stop the station.
pub spec fn can_stop(design: Design, failed: [Part]) -> Bool {
  tree.stops(design.tree, failed)
    and every part in failed { part < design.models.size and design.models[part].can_fail() }
}

pub spec fn are_in_service(source: Station, parts: [Part]) -> Bool {
  every part in parts {
    part < source.part_names.size and not source.down.has(source.part_names[part])
  }
}

// If parts that can fail would stop the station, its probability isn't 0.
pub spec fn keeps_risk(design: Design, reported: Wide) -> Bool {
  every failed: List<Part> {
    if can_stop(design, failed) { not reported.is_zero() }
  }
}

pub spec fn are_chances_in(design: Design, chances: [Likelihood]) -> Bool {
  chances.size == design.models.size
    and every part, chance in chances { design.models[part].allows(chance) }
}

// With some luck, the first tree stops the station and the second doesn't.
pub spec fn can_stop_alone(
  first: Tree,
  first_chances: [Likelihood],
  second: Tree,
  second_chances: [Likelihood],
) -> Bool {
  any luck: List<Likelihood> {
    comparison.is_luck(luck, first_chances.size)
      and tree.stops(first, comparison.failed_by(luck, first_chances))
      and not tree.stops(second, comparison.failed_by(luck, second_chances))
  }
}

// A part that the upgrade leaves alone keeps its chance, and so may one that it restates. Any other
// has a chance of its own. Either way, a plain chance is right to twelve digits.
pub spec fn is_chance_after(
  was: FailureModel,
  before: Likelihood,
  model: FailureModel,
  after: Likelihood,
) -> Bool {
  opaque
  is_kept = after == before and model.is_like(was)
  model.is_honored_by(after) and if model == was { is_kept } else { is_kept or model.allows(after) }
}

pub spec fn are_chances_after(
  present: Design,
  before: [Likelihood],
  upgraded: Design,
  after: [Likelihood],
) -> Bool {
  after.size == before.size and after.size == upgraded.models.size and every part, chance in after {
    is_chance_after(present.models[part], before[part], upgraded.models[part], chance)
  }
}

pub spec fn is_effect_given(
  present: Design,
  before: [Likelihood],
  upgraded: Design,
  after: [Likelihood],
  effect: Effect,
) -> Bool {
  are_chances_in(present, before)
    and are_chances_after(present, before, upgraded, after)
    and effect.agrees_with(
      can_help: can_stop_alone(present.tree, before, upgraded.tree, after),
      can_harm: can_stop_alone(upgraded.tree, after, present.tree, before),
    )
}

// The chances come from C, so a claim can only say that there are some that the models allow.
pub spec fn is_outcome_of(present: Design, upgrade: Upgrade, outcome: Outcome) -> Bool {
  opaque
  outcome.title == upgrade.title
    and keeps_risk(upgrade.design, outcome.probability)
    and any before: List<Likelihood> {
      any after: List<Likelihood> {
        is_effect_given(present, before, upgrade.design, after, outcome.effect)
      }
    }
}

// The outcome is that of a design that does what the proposal says.
pub spec fn answers(source: Station, proposal: Proposal, outcome: Outcome) -> Bool {
  opaque
  any upgrade: Upgrade {
    station.is_upgrade_of(upgrade, source, proposal)
      and is_outcome_of(source.present, upgrade, outcome)
  }
}

// No upgrade is lost or invented, and each keeps its own figures.
pub spec fn has_each_outcome(source: Station, ranked: [Ranked]) -> Bool {
  ranked.size == source.document.proposals.size
    and every at, proposal in source.document.proposals {
      any row in ranked {
        row.position == at and answers(source, proposal, row.outcome)
      }
    }
}

pub fn analyze(source: Station, limits: Limits) -> Analysis {
  claim if succeeds { keeps_risk(source.present, result.probability) }
  claim if succeeds {
    every listed in result.combinations { tree.is_minimal_cut(source.present.tree, listed.faults) }
  }

  claim if succeeds {
    combinations.is_shortlist(source.present.tree, result.combinations, limits.max_listed)
  }

  // Nobody is told to watch a part that's already down.
  claim if succeeds {
    every listed in result.combinations { are_in_service(source, listed.faults) }
  }

  // A combination is only given a probability of 0 if one of its parts can't fail.
  claim if succeeds {
    every listed in result.combinations {
      listed.chance.is_zero() != can_stop(source.present, listed.faults)
    }
  }

  // There can be too many combinations for a List, so a Family stands for the list of them.
  claim if succeeds {
    any all: Family {
      tree.are_all_combinations(source.present.tree, all.sets())
        and result.combination_count.value() == all.sets().size
    }
  }

  claim if succeeds { has_each_outcome(source, result.upgrades) }
  claim if succeeds { result.planning?.budget == limits.budget }
  claim if succeeds and result.planning is some(planning) {
    is_sound_in_some_order(source, planning.budget, planning.shown)
  }

  // This comes first so that too many plans are refused promptly.
  menu = limits.budget.map(budget => plans.within(budget, source.document.proposals))

  logic = Diagram.of(source.present.tree, limits.max_entries)
  chances = chances_in(source.present)
  present = Side { logic, chances, models: source.present.models }
  failing = chances.map(chance => chance.of_failing())
  cuts = Family.minimal_cuts(logic, limits.max_entries)

  // The diagram answers as the tree does, so they have the same cuts.
  proof family.cuts_are_the_trees(cuts, logic, source.present.tree)
  proof family.lists_each_cut_once(cuts, source.present.tree)
  proof cuts_are_in_service(source)
  Analysis {
    probability: risk_of(source.present, present),
    combination_count: cuts.count(),
    combinations: combinations.smallest(source.present.tree, cuts, failing, limits.max_listed),
    upgrades: ranked_outcomes(source, present, limits.max_entries),
    planning: menu.map(it => planning_for(source, it, limits.max_entries)),
  }
}

// The side has this design's logic, and the same parts can fail.
spec fn is_side_of(design: Design, side: Side) -> Bool {
  side.chances.size == design.models.size
    and (every part, chance in side.chances {
      (chance == likelihood.impossible) != design.models[part].can_fail()
    })
    and every failed: List<Part> {
      diagram.answer(side.logic.nodes, side.logic.root, failed) == tree.stops(design.tree, failed)
    }
}

fn ranked_outcomes(source: Station, present: Side, max_entries: Size) -> List<Ranked> {
  proved require is_side_of(source.present, present),
    are_chances_in(source.present, present.chances)
  claim if succeeds {
    ranking.is_ranked(result) and has_each_outcome(source, result)
  }

  var outcomes = List<Outcome>()
  for at in 0..source.document.proposals.size {
    invariant outcomes.size == at and every done, outcome in outcomes {
      answers(source, source.document.proposals[done], outcome)
    }

    outcomes.push(outcome_of(source.upgrade(at), source.present, present, max_entries))
  }

  ranking.rank(outcomes)
}

fn outcome_of(upgrade: Upgrade, present: Design, before: Side, max_entries: Size) -> Outcome {
  proved require is_side_of(present, before), are_chances_in(present, before.chances)
  claim if succeeds { is_outcome_of(present, upgrade, result) }

  logic = Diagram.of(upgrade.design.tree, max_entries)
  chances = chances_after(upgrade.design, present, before.chances)
  after = Side { logic, chances, models: upgrade.design.models }
  change = comparison.compare(before, after, max_entries)

  // Whether the upgrade can help is the same for the diagrams as for their trees.
  proof sides_stop_as_trees_do(present, before, upgrade.design, after)

  // The same holds the other way around, for the harm that the upgrade can do.
  proof sides_stop_as_trees_do(upgrade.design, after, present, before)
  prove is_effect_given(present, before.chances, upgrade.design, chances, change.effect)
  Outcome.new(upgrade.title, risk_of(upgrade.design, after), change)
}

fn risk_of(design: Design, side: Side) -> Wide {
  proved require is_side_of(design, side)
  claim keeps_risk(design, result)

  failing = side.chances.map(chance => chance.of_failing())
  prove every failed: List<Part> {
    if can_stop(design, failed) {
      probability.is_possible(fallible(failing), failing)
        and tree.stops(design.tree, fallible(failing))
    }
  } by {
    if can_stop(design, failed) { worst_case_stops(design.tree, failing, failed) }
  }

  probability.of_stopping(side.logic, failing)
}

fn chances_in(design: Design) -> List<Likelihood> {
  claim if succeeds { are_chances_in(design, result) }

  design.models.map(model => model.probability())
}

fn chances_after(upgraded: Design, present: Design, before: [Likelihood]) -> List<Likelihood> {
  proved require are_chances_in(present, before)
  require upgraded.models.size == present.models.size
  claim if succeeds { are_chances_after(present, before, upgraded, result) }

  var after = List<Likelihood>()
  for part, model in upgraded.models {
    invariant after.size == part and every done, chance in after {
      is_chance_after(present.models[done], before[done], upgraded.models[done], chance)
    }

    after.push(chance_after(present.models[part], before[part], model))
  }

  after
}

// A part that's only restated keeps its probability, or rounding would pass for a change, and could
// outrank a real one to a rare failure.
fn chance_after(was: FailureModel, before: Likelihood, model: FailureModel) -> Likelihood {
  proved require was.allows(before)
  claim if succeeds { is_chance_after(was, before, model, result) }

  if model.restates(was) and model.can_keep(before) { before } else { model.probability() }
}
