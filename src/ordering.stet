// The orders in which a station's parts can be numbered. A diagram asks about them in that order,
// and stays small if related parts are close together.
//
// Every station starts in its written order, which is that of a walk from its top event. If the
// walk first passes a gate that takes one part from each of many groups, it splits every group up,
// and a diagram can be hundreds of times larger than it need be. `Groups` can put them back
// together, and order_search.stet measures whether that helps.
import ./notation { Document }
import ./wiring { Wiring }

// Each design's parts are given as its walk meets them. A part that an upgrade adds goes after the
// present part that it follows there.
pub type WrittenOrder { present_parts: Set<Text>, places: Map<Text, Int> = Map() }

pub fn WrittenOrder.new(present_parts: [Text]) -> WrittenOrder {
  var order = WrittenOrder { present_parts: Set.of(present_parts) }
  order.add(present_parts)
  order
}

pub fn WrittenOrder.add(edit self, parts: [Text]) {
  var place = -1
  for name in parts {
    place = @present_parts.position(name) else place
    if not @places.has(name) { @places[name] = place }
  }
}

pub fn WrittenOrder.names(self) -> List<Text> {
  @places.entry_list().sorted_by(entry => entry.value).map(entry => entry.key)
}

// A gate's group is all that's below it in any design, so that the parts that an upgrade adds stay
// with those that they stand in for. The higher gates come first, as they can mend the most at
// once.
pub type Groups { names: List<Text>, wiring: Wiring, pub readonly gates: List<u32> }

pub fn Groups.new(document: Document) -> Groups {
  var by_name = Map<Text, List<Text>>()
  for definition in document.definitions + document.proposals.flat_map(it => it.definitions) {
    by_name.get_or_insert(definition.name.text, []).append(definition.inputs().map(it => it.text))
  }

  wiring = Wiring.new(by_name.map((_, inputs) => {
    inputs.map(name => Int(by_name.position(name) else panic("every input is defined")))
  }))

  top = by_name.position(document.top.text) else panic("the top event is defined")
  gates = wiring.walk_from(top).reversed().filter(node => wiring.is_gate(node))
  Groups { names: by_name.keys(), wiring, gates }
}

// Moves the gate's parts to where the first of them is, in the order of a walk from that gate.
pub fn Groups.gathered(self, gate: u32, order: [Text]) -> List<Text> {
  group = Set.of(@wiring.walk_from(gate).map(node => @names[node]))
  first = order.find_where(name => group.has(name)) else return copy order
  order[..first] + order[first..].sorted_by(name => group.position(name) else group.size)
}
