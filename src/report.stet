// Writes an analysis for people to read.
import big { Nat }
import unicode
import ./analysis { Analysis }
import ./comparison { Effect }
import ./ranking
import ./wide { Wide }

pub fn text(result: Analysis, part_names: [Text]) -> Text {
  "Probability that pumping stops: {result.probability.scientific()}{odds(result.probability)}\n"
    + combinations_section(result, part_names)
    + upgrades_section(result)
}

// Whole-number odds are too rough for a likely failure, and too long for a very rare one.
fn odds(probability: Wide) -> Text {
  if not 1e-9 <= probability.to_float() <= 0.1 { return "" }
  cases = (1.0 / probability.to_float()).round().to_int() else panic("it's at most a billion")
  " (about 1 in {cases.with_commas()})"
}

fn combinations_section(result: Analysis, part_names: [Text]) -> Text {
  count = result.combination_count
  listed = result.combinations
  shown = if count == Nat.from_u64(u64(listed.size)) { "all" } else { "{listed.size} of" }
  heading = "\nSmallest combinations of faults that stop it ({shown} {count.decimal()}):\n"
  if listed.is_empty() { return heading }

  var rows: List<List<Text>> = [["Faults", "Probability", "Parts"]]
  for combination in listed {
    names = combination.faults.map(part => part_names[part]).sorted()
    rows.push(["{names.size}", combination.chance.scientific(), names.join(", ")])
  }

  heading + unicode.format_table(rows, [:right])
}

fn upgrades_section(result: Analysis) -> Text {
  upgrades = result.upgrades
  if upgrades.is_empty() { return "" }

  var rows: List<List<Text>> = [["Rank", "Probability", "Change", "Upgrade"]], rank = 1
  for at, upgrade in upgrades {
    if at > 0 and ranking.helps_more(upgrades[at - 1].effect, upgrade.effect) { rank = at + 1 }
    change = describe(upgrade.effect, result.probability)
    rows.push(["{rank}", upgrade.probability.scientific(), change, upgrade.title])
  }

  "\nUpgrades, each on its own, with the most helpful first:\n"
    + unicode.format_table(rows, [:right])
}

fn describe(effect: Effect, before: Wide) -> Text {
  match effect {
    :lowers(amount) => "-{amount.scientific()} ({percentage(amount.over(before).to_float())})"
    :no_change => "none"
    :cancels_out => "cancels out"
    :raises(amount) => "+{amount.scientific()} (worse)"
  }
}

// It never rounds to 0% or 100%, which would say that nothing was gained or that no risk is left.
fn percentage(share: F64) -> Text {
  if share < 0.001 { return "<0.1%" }
  if share > 0.999 { ">99.9%" } else { "{(share * 100.0).to_fixed(1)}%" }
}
