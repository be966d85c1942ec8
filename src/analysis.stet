// Answers the engineer's questions about a station.
import big { Nat }
import ./alternatives
import ./combinations { Combination }
import ./comparison { Effect }
import ./cost { Cost }
import ./design { Design }
import ./diagram
import ./family { Family }
import ./likelihood { Likelihood }
import ./notation { Proposal }
import ./order_search
import ./plans { Menu, Plan }
import ./ranking { Outcome, Ranked }
import ./side { Side, are_chances_after, are_chances_in, can_stop, keeps_risk }
import ./station { Station, Upgrade }
import ./tree { Part, Tree }
import ./wide { Wide }

part planning, proofs/analysis

pub data Limits { max_listed: Size, max_entries: Size, budget: Cost? = none }

pub type Analysis {
  pub readonly probability: Wide,
  pub readonly combination_count: Nat,
  pub readonly combinations: List<Combination>,
  pub readonly upgrades: List<Ranked>,
  pub readonly planning: Planning?,  // It's none if there's no budget.
}
  claim combinations.is_in_order(@combinations) and ranking.is_ranked(@upgrades)
  claim ranking.follows_figures(@upgrades)

pub spec fn are_in_service(source: Station, parts: [Part]) -> Bool {
  every part in parts {
    part < source.part_names.size and not source.down.has(source.part_names[part])
  }
}

// With some luck, the first tree stops the station and the second doesn't.
pub spec fn can_stop_alone(
  first: Tree,
  first_chances: [Likelihood],
  second: Tree,
  second_chances: [Likelihood],
) -> Bool {
  any luck: List<Likelihood> {
    comparison.is_luck(luck, first_chances.size)
      and tree.stops(first, comparison.failed_by(luck, first_chances))
      and not tree.stops(second, comparison.failed_by(luck, second_chances))
  }
}

pub spec fn is_effect_given(
  present: Design,
  before: [Likelihood],
  upgraded: Design,
  after: [Likelihood],
  effect: Effect,
) -> Bool {
  are_chances_in(present, before)
    and are_chances_after(present, before, upgraded, after)
    and effect.agrees_with(
      can_help: can_stop_alone(present.tree, before, upgraded.tree, after),
      can_harm: can_stop_alone(upgraded.tree, after, present.tree, before),
    )
}

// The chances come from C, so a claim can only say that there are some that the models allow.
pub spec fn is_outcome_of(present: Design, upgrade: Upgrade, outcome: Outcome) -> Bool {
  opaque
  outcome.title == upgrade.title
    and keeps_risk(upgrade.design, outcome.probability)
    and any before: List<Likelihood> {
      any after: List<Likelihood> {
        is_effect_given(present, before, upgrade.design, after, outcome.effect)
      }
    }
}

// The outcome is that of a design that does what the proposal says.
pub spec fn answers(source: Station, proposal: Proposal, outcome: Outcome) -> Bool {
  opaque
  any upgrade: Upgrade {
    station.is_upgrade_of(upgrade, source, proposal)
      and is_outcome_of(source.present, upgrade, outcome)
  }
}

// No upgrade is lost or invented, and each keeps its own figures.
pub spec fn has_each_outcome(source: Station, ranked: [Ranked]) -> Bool {
  ranked.size == source.document.proposals.size
    and every at, proposal in source.document.proposals {
      any row in ranked {
        row.position == at and answers(source, proposal, row.outcome)
      }
    }
}

pub fn analyze(source: Station, limits: Limits) -> Analysis {
  proved require limits.budget is none or notation.have_costs(source.document.proposals)
  claim if succeeds { keeps_risk(source.present, result.probability) }
  claim if succeeds {
    every listed in result.combinations { tree.is_minimal_cut(source.present.tree, listed.faults) }
  }

  claim if succeeds {
    combinations.is_shortlist(source.present.tree, result.combinations, limits.max_listed)
  }

  // Nobody is told to watch a part that's already down.
  claim if succeeds {
    every listed in result.combinations { are_in_service(source, listed.faults) }
  }

  // A combination is only given a probability of 0 if one of its parts can't fail.
  claim if succeeds {
    every listed in result.combinations {
      listed.chance.is_zero() != can_stop(source.present, listed.faults)
    }
  }

  // There can be too many combinations for a List, so a Family stands for the list of them.
  claim if succeeds {
    any all: Family {
      tree.are_all_combinations(source.present.tree, all.sets())
        and result.combination_count.value() == all.sets().size
    }
  }

  claim if succeeds { has_each_outcome(source, result.upgrades) }
  claim if succeeds { result.planning?.budget == limits.budget }
  claim if succeeds and result.planning is some(planning) {
    is_sound_in_some_order(source, planning.budget, planning.shown)
  }

  // This comes first so that too many plans are refused promptly.
  menu = limits.budget.map(budget => plans.within(budget, source.document.proposals))

  present = Side.of(source.present, limits.max_entries)
  failing = present.chances.map(chance => chance.of_failing())
  cuts = Family.minimal_cuts(present.logic, limits.max_entries)

  // The diagram answers as the tree does, so they have the same cuts.
  proof family.cuts_are_the_trees(cuts, present.logic, source.present.tree)
  proof family.lists_each_cut_once(cuts, source.present.tree)
  proof cuts_are_in_service(source)
  Analysis {
    probability: present.risk,
    combination_count: cuts.count(),
    combinations: combinations.smallest(source.present.tree, cuts, failing, limits.max_listed),
    upgrades: ranked_outcomes(source, present, limits.max_entries),
    planning: menu.map(it => planning_for(source, present, it, limits.max_entries)),
  }
}

fn ranked_outcomes(source: Station, present: Side, max_entries: Size) -> List<Ranked> {
  proved require present.is_baseline_for(source.present)
  claim if succeeds {
    ranking.is_ranked(result)
      and ranking.follows_figures(result)
      and has_each_outcome(source, result)
  }

  var outcomes = List<Outcome>()
  for at in 0..source.document.proposals.size {
    invariant outcomes.size == at and every done, outcome in outcomes {
      answers(source, source.document.proposals[done], outcome)
    }

    outcomes.push(outcome_of(source.upgrade(at), source.present, present, max_entries))
  }

  ranking.rank(outcomes)
}

fn outcome_of(take upgrade: Upgrade, present: Design, before: Side, max_entries: Size) -> Outcome {
  proved require before.is_baseline_for(present)
  claim if succeeds { is_outcome_of(present, old upgrade, result) }

  after = before.upgraded_to(take upgrade.design, max_entries)
  change = comparison.compare(before, after, max_entries)

  // Whether the upgrade can help is the same for the diagrams as for their trees.
  proof sides_stop_as_trees_do(before, after)

  // The same holds the other way around, for the harm that the upgrade can do.
  proof sides_stop_as_trees_do(after, before)
  prove is_effect_given(present, before.chances, after.design, after.chances, change.effect)
  Outcome.new(upgrade.title, after.risk, change)
}
