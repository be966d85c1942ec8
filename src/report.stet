// Writes an analysis for people to read.
import big { Nat }
import unicode
import ./allowances { ten_digits }
import ./alternatives { Pair }
import ./analysis { Analysis, Planning }
import ./combinations { Combination }
import ./comparison { Effect }
import ./ranking { Outcome }
import ./station { Station }
import ./tree
import ./wide { Wide }

const headline = "Probability that pumping stops: "
const already_stopped = "\nThe parts that are down stop it by themselves.\n"

pub fn text(findings: Analysis, source: Station) -> Text {
  claim result.starts_with(down_line(source.down) + headline + findings.probability.scientific())

  down_line(source.down)
    + "{headline}{findings.probability.scientific()}{odds(findings.probability)}\n"
    + combinations_section(findings, source)
    + upgrades_section(findings)
    + planning_sections(findings)
}

fn down_line(down: Set<Text>) -> Text {
  claim result.is_empty() == down.is_empty()

  if down.is_empty() { "" } else { "Down for repair: {down.keys().sorted().join(", ")}\n" }
}

// Whole-number odds are too rough for a likely failure, and too long for a very rare one.
fn odds(probability: Wide) -> Text {
  if not 1e-9 <= probability.to_float() <= 0.1 { return "" }
  cases = (1.0 / probability.to_float()).round().to_int() else panic("it's at most a billion")
  " (about 1 in {cases.with_commas()})"
}

fn combinations_section(findings: Analysis, source: Station) -> Text {
  claim (result == already_stopped) == tree.stops(source.present.tree, [])

  if source.present.tree.is_stopped_by([]) { return already_stopped }

  count = findings.combination_count
  listed = findings.combinations
  shown = if count == Nat.from_u64(u64(listed.size)) { "all" } else { "{listed.size} of" }
  heading = "\nSmallest combinations of faults that stop it ({shown} {count.decimal()}):\n"
  if listed.is_empty() { return heading }

  var rows: List<List<Text>> = [["Faults", "Probability", "Parts"]]
  for combination in listed { rows.push(combination_row(combination, source.part_names)) }
  heading + unicode.format_table(rows, [:right])
}

fn combination_row(combination: Combination, part_names: [Text]) -> List<Text> {
  claim result.size == 3 and wide.shows_whether_zero(result[1], combination.chance)

  names = combination.faults.map(part => part_names[part]).sorted()
  ["{names.size}", combination.chance.scientific(), names.join(", ")]
}

fn upgrades_section(findings: Analysis) -> Text {
  upgrades = findings.upgrades
  if upgrades.is_empty() { return "" }

  var rows: List<List<Text>> = [["Rank", "Probability", "Change", "Upgrade"]]
  for row in upgrades {
    rows.push(upgrade_row(row.rank, row.outcome, findings.probability))
  }

  "\nUpgrades, each on its own, with the most helpful first:\n"
    + unicode.format_table(rows, [:right])
}

// The row begins with an upgrade's rank, or a plan's cost.
fn upgrade_row(number: Int, upgrade: Outcome, before: Wide) -> List<Text> {
  claim result.size == 4 and result[0] == "{number}" and result[3] == upgrade.title
  claim wide.shows_whether_zero(result[1], upgrade.probability)
  claim (result[2] == "none") == (upgrade.effect is :no_change)
  claim if upgrade.effect is :lowers(amount) { shows_change(result[2], '-', amount) }
  claim if upgrade.effect is :raises(amount) { shows_change(result[2], '+', amount) }

  ["{number}", upgrade.probability.scientific(), describe(upgrade.effect, before), upgrade.title]
}

fn planning_sections(findings: Analysis) -> Text {
  planning = findings.planning else return ""
  plans_section(planning, findings.probability) + alternatives_section(planning.alternatives)
}

fn plans_section(planning: Planning, before: Wide) -> Text {
  if planning.shown.is_empty() {
    return "\nNo plan within a budget of {planning.budget} lowers the probability.\n"
  }

  var rows: List<List<Text>> = [["Cost", "Probability", "Change", "Upgrades"]]
  for shown in planning.shown {
    rows.push(upgrade_row(shown.plan.cost, shown.outcome, before))
  }

  "\nPlans within a budget of {planning.budget}, each better than any that costs less:\n"
    + unicode.format_table(rows, [:right])
}

fn alternatives_section(pairs: [Pair]) -> Text {
  if pairs.is_empty() { return "" }

  var section = "\nAlternatives, which no plan combines:\n"
  for pair in pairs {
    // As a table's cell, a title has its control characters replaced, as it does everywhere else.
    line = "{pair.first} / {pair.second} (both define {pair.name})"
    section.add(unicode.format_table([[line]], []))
  }

  section
}

spec fn shows_change(cell: [u8], sign: u8, amount: Wide) -> Bool {
  cell.first() == sign and wide.shows_whether_zero(cell[1..], amount)
}

fn describe(effect: Effect, before: Wide) -> Text {
  match effect {
    :lowers(amount) => "-{amount.scientific()} ({percentage(amount.over(before).to_float())})"
    :no_change => "none"
    :cancels_out => "cancels out"
    :raises(amount) => "+{amount.scientific()} (worse)"
  }
}

// It never rounds to 0% or 100%, which would say that nothing was gained or that no risk is left.
// A share that agrees with a bound to about ten digits isn't beyond it.
fn percentage(share: F64) -> Text {
  if share < 0.001 * (1.0 - ten_digits) { return "<0.1%" }
  if share > 0.999 * (1.0 + ten_digits) { ">99.9%" } else { "{(share * 100.0).to_fixed(1)}%" }
}
