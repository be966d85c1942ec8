// Which definitions are the inputs of which, and the one way in which they're walked.
import graph { Graph }

// Each node has an edge to each of its inputs, so a part is a node that has none.
pub type Wiring { pub readonly inputs: Graph }

// Takes each node's inputs. A gate's own parts go ahead of its sub-gates, so that a chain of gates
// gives a small diagram. Otherwise they stay in the order given.
pub fn Wiring.new(take inputs: List<List<Int>>) -> Wiring {
  is_gate = inputs.map(nodes => not nodes.is_empty())
  for edit nodes in inputs { nodes.sort_by(node => is_gate[node]) }
  Wiring { inputs: Graph.of_lists(inputs) }
}

pub fn Wiring.is_gate(self, node: Size) -> Bool { not @inputs.successors(node).is_empty() }

// Returns the node and all that it depends on, each after its inputs unless there's a loop.
pub fn Wiring.walk_from(self, node: Int) -> List<u32> {
  // allow(slow-guard): the list that it checks has one item.
  @inputs.postorder([node])
}

// Returns the wiring in which these nodes depend on nothing.
pub fn Wiring.without_inputs_of(self, is_cut_off: [Bool]) -> Wiring {
  Wiring { inputs: @inputs.filter_edges((node, _) => not is_cut_off[node]) }
}
