// Looks for an order of the parts in which the plans' diagrams are quicker to build. No rule finds
// one for every station, so this gathers each gate's parts in turn, and measures whether that
// helps.
import ./diagram { Diagram }
import ./notation { Proposal }
import ./ordering { Groups }
import ./plans { Plan }
import ./station { Station }

// A plan that needs more than `max_entries` shows that the order isn't quicker after all.
pub data Quicker { station: Station, max_entries: Size }

// Each order is tried on the present station and this many plans.
const sample_size = 8

// The search gets one try for this many plans, so it adds at most about an eighth to their time.
const plans_per_try = 10 * sample_size

// Putting a tree together takes about as long as this many entries for each event, in any order.
const entries_per_event = 10

// Returns none unless it finds an order that at least halves the work.
pub fn for_plans(source: Station, candidates: [Plan], max_entries: Size) -> Quicker? {
  claim if result is some(quicker) { station.is_same_station(quicker.station, source) }

  tries = candidates.size / plans_per_try
  if tries == 0 { return none }

  sample = List.filled_by(sample_size, n => {
    candidates[(n + 1) * candidates.size / sample_size - 1].as_proposal(source.document.proposals)
  })

  as_written = try work_for(source, sample, max_entries)
  groups = Groups.new(source.document)
  var order = source.part_names, least = as_written, tries_in_vain = 0
  for attempt in 0..tries {
    if tries_in_vain == groups.gates.size { break }
    tries_in_vain += 1
    other = groups.gathered(groups.gates[attempt % groups.gates.size], order)
    if other == order { continue }

    work = work_for(source.renumbered(other), sample, min(least, max_entries)) else continue
    if work < least { (order, least, tries_in_vain) = (other, work, 0) }
  }

  if as_written <= 2 * least { return none }
  Quicker { station: source.renumbered(order), max_entries: min(as_written, max_entries) }
}

// Adds up the work on the present station and each proposal, in entries, unless one is too large.
fn work_for(source: Station, sample: [Proposal], max_entries: Size) -> Size? {
  proved require notation.define_names_once(sample)

  trees = sample.filter_map(proposal => source.combined(proposal)?.design.tree)
  var total = 0
  for tree in [source.present.tree] + trees {
    logic = Diagram.of(tree, max_entries) catch _ { return none }
    total += logic.entries + entries_per_event * tree.events.size
  }

  total
}
