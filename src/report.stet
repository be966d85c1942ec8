// Writes an analysis for people to read.
import big { Nat }
import unicode
import ./analysis { Analysis }
import ./wide { Wide }

pub fn text(result: Analysis, part_names: [Text]) -> Text {
  "Probability that pumping stops: {result.probability.scientific()}{odds(result.probability)}\n"
    + combinations_section(result, part_names)
}

// Whole-number odds are too rough for a likely failure, and too long for a very rare one.
fn odds(probability: Wide) -> Text {
  if not 1e-9 <= probability.to_float() <= 0.1 { return "" }
  cases = (1.0 / probability.to_float()).round().to_int() else panic("it's at most a billion")
  " (about 1 in {cases.with_commas()})"
}

fn combinations_section(result: Analysis, part_names: [Text]) -> Text {
  count = result.combination_count
  listed = result.combinations
  shown = if count == Nat.from_u64(u64(listed.size)) { "all" } else { "{listed.size} of" }
  heading = "\nSmallest combinations of faults that stop it ({shown} {count.decimal()}):\n"
  if listed.is_empty() { return heading }

  var rows: List<List<Text>> = [["Faults", "Probability", "Parts"]]
  for combination in listed {
    names = combination.faults.map(part => part_names[part]).sorted()
    rows.push(["{names.size}", combination.chance.scientific(), names.join(", ")])
  }

  heading + unicode.format_table(rows, [:right])
}
