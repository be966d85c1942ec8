// Answers the engineer's questions about a station.
import big { Nat }
import ./combinations { Combination }
import ./comparison { Side }
import ./diagram { Diagram }
import ./family { Family }
import ./probability
import ./ranking { Outcome }
import ./station { Design, Station, Upgrade }
import ./tree { Part }
import ./wide { Wide }

pub data Limits { max_listed: Size, max_entries: Size }

pub data Analysis {
  probability: Wide,
  combination_count: Nat,
  combinations: List<Combination>,
  upgrades: List<Outcome>,
}

// Each of these parts has a rate or a chance above 0, and together they stop the station.
pub spec fn can_stop(design: Design, failed: [Part]) -> Bool {
  tree.stops(design.tree, failed)
    and every part in failed { part < design.models.size and design.models[part].can_fail() }
}

// Every part that can fail.
spec fn fallible(chances: [Wide]) -> [Part] {
  claim result.size <= chances.size
  claim every part in result { part < chances.size }
  claim every part, chance in chances { result.has(part) == not chance.is_zero() }

  last = chances.last() else return []
  earlier = fallible(chances[..chances.size - 1])
  if last.is_zero() { earlier } else { earlier + [chances.size - 1] }
}

proof fn worst_case_stops(source: tree.Tree, chances: [Wide], failed: [Part]) {
  require tree.stops(source, failed),
    every part in failed { part < chances.size and not chances[part].is_zero() }
  claim tree.stops(source, fallible(chances))
    and probability.is_possible(fallible(chances), chances)

  tree.faults_never_help(source.events, failed, fallible(chances))
}

pub fn analyze(source: Station, limits: Limits) -> Analysis {
  claim if succeeds {
    every listed in result.combinations { tree.is_minimal_cut(source.present.tree, listed.faults) }
  }

  // If parts that can fail would stop the station, its probability isn't reported as 0.
  claim if succeeds {
    every failed: List<Part> {
      if can_stop(source.present, failed) { not result.probability.is_zero() }
    }
  }

  present = Diagram.of(source.present.tree, limits.max_entries)
  chances = chances_in(source.present)
  prove every failed: List<Part> {
    if can_stop(source.present, failed) {
      probability.is_possible(fallible(chances), chances)
        and tree.stops(source.present.tree, fallible(chances))
    }
  } by {
    if can_stop(source.present, failed) { worst_case_stops(source.present.tree, chances, failed) }
  }

  cuts = Family.minimal_cuts(present, limits.max_entries)
  Analysis {
    probability: probability.of_stopping(present, chances),
    combination_count: cuts.count(),
    combinations: combinations.smallest(source.present.tree, cuts, chances, limits.max_listed),
    upgrades: ranking.rank(source.upgrades.map(upgrade => {
      outcome_of(upgrade, source.present, Side { logic: present, chances }, limits.max_entries)
    })),
  }
}

fn outcome_of(upgrade: Upgrade, present: Design, before: Side, max_entries: Size) -> Outcome {
  logic = Diagram.of(upgrade.design.tree, max_entries)
  chances = chances_after(upgrade.design, present, before.chances)
  Outcome {
    title: upgrade.title,
    probability: probability.of_stopping(logic, chances),
    effect: comparison.effect(before, Side { logic, chances }, max_entries),
  }
}

fn chances_in(design: Design) -> List<Wide> {
  claim if succeeds {
    result.size == design.models.size
      and every part, chance in result { chance.is_zero() == not design.models[part].can_fail() }
  }

  design.models.map(model => model.probability())
}

// A part that's only restated keeps its probability, or rounding would pass for a change, and could
// outrank a real one to a rare failure.
fn chances_after(upgraded: Design, present: Design, before: [Wide]) -> List<Wide> {
  List.filled_by(upgraded.models.size, part => {
    model = upgraded.models[part]
    if model.restates(present.models[part]) { before[part] } else { model.probability() }
  })
}
