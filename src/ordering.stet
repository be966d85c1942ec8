// Looks for an order of the parts in which the plans' diagrams are quicker to build.
//
// A station is numbered as a walk from its top event meets the parts. If that first passes a gate
// that takes one part from each of many groups, it splits every group up, and a diagram can be
// hundreds of times larger than it need be. No rule avoids that for every station, so this tries
// putting each gate's parts back together, and measures whether that helps.
import graph { Graph }
import ./diagram { Diagram }
import ./notation { Document, Proposal }
import ./plans { Plan }
import ./station { Station }

// A plan that needs more than `max_entries` shows that the order isn't quicker after all.
pub data Quicker { station: Station, max_entries: Size }

// Each order is tried on the present station and this many plans.
const sample_size = 8

// The search gets one try for this many plans, so it adds at most about an eighth to their time.
const plans_per_try = 10 * sample_size

// Putting a tree together takes about as long as this many entries for each event, in any order.
const entries_per_event = 10

// Returns none unless it finds an order that at least halves the work.
pub fn for_plans(source: Station, candidates: [Plan], max_entries: Size) -> Quicker? {
  claim if result is some(quicker) { station.is_same_station(quicker.station, source) }

  tries = candidates.size / plans_per_try
  if tries == 0 { return none }

  sample = List.filled_by(sample_size, n => {
    candidates[(n + 1) * candidates.size / sample_size - 1].as_proposal(source.document.proposals)
  })

  as_written = try work_for(source, sample, max_entries)
  wiring = Wiring.new(source.document)
  gates = wiring.gates_from_top(source.document.top.text)
  var order = source.part_names, least = as_written, tries_in_vain = 0
  for attempt in 0..tries {
    if tries_in_vain == gates.size { break }
    tries_in_vain += 1
    other = gathered(order, wiring.names_below(gates[attempt % gates.size]))
    if other == order { continue }

    work = work_for(source.renumbered(other), sample, min(least, max_entries)) else continue
    if work < least { (order, least, tries_in_vain) = (other, work, 0) }
  }

  if as_written <= 2 * least { return none }
  Quicker { station: source.renumbered(order), max_entries: min(as_written, max_entries) }
}

// Adds up the work on the present station and each proposal, in entries, unless one is too large.
fn work_for(source: Station, sample: [Proposal], max_entries: Size) -> Size? {
  trees = sample.filter_map(proposal => source.combined(proposal)?.design.tree)
  var total = 0
  for tree in [source.present.tree] + trees {
    logic = Diagram.of(tree, max_entries) catch _ { return none }
    total += logic.entries + entries_per_event * tree.events.size
  }

  total
}

// Moves the parts that are in the group to where the first of them is, and into the group's order.
fn gathered(order: [Text], group: Set<Text>) -> List<Text> {
  first = order.find_where(name => group.has(name)) else return copy order
  order[..first] + order[first..].sorted_by(name => group.position(name) else group.size)
}

// Each name has an edge to all of its inputs in any design, so that the parts that an upgrade adds
// stay with those that they stand in for.
type Wiring { names: List<Text>, inputs: Graph }

fn Wiring.new(document: Document) -> Wiring {
  var by_name = Map<Text, List<Text>>()
  for definition in document.definitions + document.proposals.flat_map(it => it.definitions) {
    by_name.get_or_insert(definition.name.text, []).append(definition.inputs().map(it => it.text))
  }

  inputs = Graph.of_lists(by_name.map((_, names) => {
    nodes = names.map(name => Int(by_name.position(name) else panic("every input is defined")))

    // As in the station's own order, a gate's parts go ahead of its sub-gates' parts.
    nodes.sorted_by(node => not by_name.value_at(node).is_empty())
  }))

  Wiring { names: by_name.keys(), inputs }
}

// A higher gate comes first, since it can mend the most at once.
fn Wiring.gates_from_top(self, top: Str) -> List<u32> {
  start = @names.find(top) else panic("the top event is defined")
  @walk_from(start).reversed().filter(node => not @inputs.successors(node).is_empty())
}

// Returns the names as a walk from this gate meets them.
fn Wiring.names_below(self, gate: u32) -> Set<Text> {
  Set.of(@walk_from(gate).map(node => @names[node]))
}

fn Wiring.walk_from(self, node: Int) -> List<u32> {
  // allow(slow-guard): the list that it checks has one item.
  @inputs.postorder([node])
}
