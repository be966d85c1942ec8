// Answers the engineer's questions about a station.
import big { Nat }
import ./combinations { Combination }
import ./comparison { Side }
import ./diagram { Diagram }
import ./family { Family }
import ./probability
import ./ranking { Outcome }
import ./station { Design, Station, Upgrade }
import ./tree
import ./wide { Wide }

pub data Limits { max_listed: Size, max_entries: Size }

pub data Analysis {
  probability: Wide,
  combination_count: Nat,
  combinations: List<Combination>,
  upgrades: List<Outcome>,
}

pub fn analyze(source: Station, limits: Limits) -> Analysis {
  claim if succeeds {
    every listed in result.combinations { tree.is_minimal_cut(source.present.tree, listed.faults) }
  }

  present = Diagram.of(source.present.tree, limits.max_entries)
  chances = chances_in(source.present)
  cuts = Family.minimal_cuts(present, limits.max_entries)
  Analysis {
    probability: probability.of_stopping(present, chances),
    combination_count: cuts.count(),
    combinations: combinations.smallest(source.present.tree, cuts, chances, limits.max_listed),
    upgrades: ranking.rank(source.upgrades.map(upgrade => {
      outcome_of(upgrade, Side { logic: present, chances }, limits.max_entries)
    })),
  }
}

fn outcome_of(upgrade: Upgrade, before: Side, max_entries: Size) -> Outcome {
  logic = Diagram.of(upgrade.design.tree, max_entries)
  chances = chances_in(upgrade.design)
  Outcome {
    title: upgrade.title,
    probability: probability.of_stopping(logic, chances),
    effect: comparison.effect(before, Side { logic, chances }, max_entries),
  }
}

fn chances_in(design: Design) -> List<Wide> { design.models.map(model => model.probability()) }
