// Writes an analysis for people to read.
import ./analysis { Analysis }
import ./wide { Wide }

pub fn text(result: Analysis) -> Text {
  "Probability that pumping stops: {result.probability.scientific()}{odds(result.probability)}\n"
}

// Whole-number odds are too rough for a likely failure, and too long for a very rare one.
fn odds(probability: Wide) -> Text {
  if not 1e-9 <= probability.to_float() <= 0.1 { return "" }
  cases = (1.0 / probability.to_float()).round().to_int() else panic("it's at most a billion")
  " (about 1 in {cases.with_commas()})"
}
