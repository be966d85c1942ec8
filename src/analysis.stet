// Answers the engineer's questions about a station.
import ./diagram { Diagram }
import ./probability
import ./station { Design, Station }
import ./wide { Wide }

pub data Analysis { probability: Wide }

pub fn analyze(source: Station, max_entries: Size) -> Analysis {
  present = Diagram.of(source.present.tree, max_entries)
  chances = chances_in(source.present)
  Analysis { probability: probability.of_stopping(present, chances) }
}

fn chances_in(design: Design) -> List<Wide> { design.models.map(model => model.probability()) }
