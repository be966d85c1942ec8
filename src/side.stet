// A design with all that it takes to judge it, or to compare it with another.
import ./design { Design }
import ./diagram { Diagram }
import ./failure_model { FailureModel }
import ./likelihood { Likelihood }
import ./probability
import ./tree { Part, Tree }
import ./wide { Wide }

part proofs/side

pub type Side {
  pub readonly design: Design,
  pub readonly logic: Diagram,
  pub readonly chances: List<Likelihood>,  // For each part, that it has failed.
  pub readonly risk: Wide,                 // The probability that the station stops.
}
  claim is_logic_of(@design, @logic) and can_fail_as_in(@design, @chances)
  claim keeps_risk(@design, @risk)

pub spec fn is_logic_of(design: Design, logic: Diagram) -> Bool {
  every failed: List<Part> {
    diagram.answer(logic.nodes, logic.root, failed) == tree.stops(design.tree, failed)
  }
}

pub spec fn can_fail_as_in(design: Design, chances: [Likelihood]) -> Bool {
  chances.size == design.models.size and every part, chance in chances {
    (chance == likelihood.impossible) != design.models[part].can_fail()
  }
}

// Each of these parts has a rate or a chance above 0, and together they stop the station.
pub spec fn can_stop(design: Design, failed: [Part]) -> Bool {
  tree.stops(design.tree, failed)
    and every part in failed { part < design.models.size and design.models[part].can_fail() }
}

// If parts that can fail would stop the station, its probability isn't 0.
pub spec fn keeps_risk(design: Design, reported: Wide) -> Bool {
  every failed: List<Part> {
    if can_stop(design, failed) { not reported.is_zero() }
  }
}

pub spec fn are_chances_in(design: Design, chances: [Likelihood]) -> Bool {
  chances.size == design.models.size
    and every part, chance in chances { design.models[part].allows(chance) }
}

// A part that the upgrade leaves alone keeps its chance, and so may one that it restates. Any other
// has a chance of its own. Either way, a plain chance is right to twelve digits.
pub spec fn is_chance_after(
  was: FailureModel,
  before: Likelihood,
  model: FailureModel,
  after: Likelihood,
) -> Bool {
  opaque
  is_kept = after == before and model.is_like(was)
  model.is_honored_by(after) and if model == was { is_kept } else { is_kept or model.allows(after) }
}

pub spec fn are_chances_after(
  present: Design,
  before: [Likelihood],
  upgraded: Design,
  after: [Likelihood],
) -> Bool {
  after.size == before.size and after.size == upgraded.models.size and every part, chance in after {
    is_chance_after(present.models[part], before[part], upgraded.models[part], chance)
  }
}

// Other designs can be judged as upgrades of this one, since each chance is from its own figures.
pub spec fn Side.is_baseline_for(self, design: Design) -> Bool {
  identical(@design, design) and are_chances_in(design, @chances)
}

// Returns a baseline. Building its diagram is the costly step.
pub fn Side.of(take design: Design, max_entries: Size) -> Side {
  claim if succeeds { result.is_baseline_for(old design) }

  logic = Diagram.of(design.tree, max_entries)
  chances = chances_in(design)
  assembled(design, logic, chances)
}

// Judges a design as an upgrade of this baseline, so the parts that it leaves alone keep their
// chances. The two have to number their parts in the same way.
pub fn Side.upgraded_to(self, take design: Design, max_entries: Size) -> Side {
  proved require @is_baseline_for(@design)
  claim if succeeds {
    identical(result.design, old design)
      and are_chances_after(@design, @chances, result.design, result.chances)
  }

  logic = Diagram.of(design.tree, max_entries)
  chances = chances_after(design, @design, @chances)
  assembled(design, logic, chances)
}

// Makes an upgrade the baseline for others, and keeps its diagram.
pub fn Side.into_baseline(take self) -> Side {
  claim if succeeds { result.is_baseline_for(old @design) }

  chances = chances_in(@design)
  assembled(take @design, take @logic, chances)
}

fn assembled(take design: Design, take logic: Diagram, take chances: List<Likelihood>) -> Side {
  proved require is_logic_of(design, logic), can_fail_as_in(design, chances)

  risk = risk_of(design, logic, chances)
  Side { design, logic, chances, risk }
}

fn risk_of(design: Design, logic: Diagram, chances: [Likelihood]) -> Wide {
  proved require is_logic_of(design, logic), can_fail_as_in(design, chances)
  claim keeps_risk(design, result)

  failing = chances.map(chance => chance.of_failing())
  prove every failed: List<Part> {
    if can_stop(design, failed) {
      probability.is_possible(fallible(failing), failing)
        and tree.stops(design.tree, fallible(failing))
    }
  } by {
    if can_stop(design, failed) { worst_case_stops(design.tree, failing, failed) }
  }

  probability.of_stopping(logic, failing)
}

fn chances_in(design: Design) -> List<Likelihood> {
  claim if succeeds { are_chances_in(design, result) }

  design.models.map(model => model.probability())
}

fn chances_after(upgraded: Design, present: Design, before: [Likelihood]) -> List<Likelihood> {
  proved require are_chances_in(present, before)
  require upgraded.models.size == present.models.size
  claim if succeeds { are_chances_after(present, before, upgraded, result) }

  var after = List<Likelihood>()
  for part, model in upgraded.models {
    invariant after.size == part and every done, chance in after {
      is_chance_after(present.models[done], before[done], upgraded.models[done], chance)
    }

    after.push(chance_after(present.models[part], before[part], model))
  }

  after
}

// A part that's only restated keeps its probability, or rounding would pass for a change, and could
// outrank a real one to a rare failure.
fn chance_after(was: FailureModel, before: Likelihood, model: FailureModel) -> Likelihood {
  proved require was.allows(before)
  claim if succeeds { is_chance_after(was, before, model, result) }

  if model.restates(was) and model.can_keep(before) { before } else { model.probability() }
}
