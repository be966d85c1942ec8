// All of a station's minimal cut sets. There can be exponentially many, so they're kept in a
// zero-suppressed decision diagram, where a path's set has only the parts it passes as present.
import big { Nat }
import ./diagram { Diagram, Id, TooLarge }
import ./tree { Part }

// The two ends: a family with no sets, and the family whose one set is empty.
pub const no_sets: Id = 0
pub const empty_set: Id = 1

// `if_present` is never `no_sets`.
pub data Node { part: Part, if_absent: Id, if_present: Id }

// Each node comes after its branches.
pub type Family { pub readonly nodes: List<Node>, pub readonly root: Id }

pub fn Family.minimal_cuts(source: Diagram, max_entries: Size) -> Family {
  end = Node { part: source.nodes[diagram.runs].part, if_absent: no_sets, if_present: no_sets }
  var builder = Builder { nodes: [end, end], max_entries }
  root = builder.minimal_cuts(source.nodes, source.root)
  Family { nodes: builder.nodes, root }
}

pub fn Family.count(self) -> Nat {
  // A count can have thousands of digits, so each is dropped once its last parent has read it.
  var last_parent = List.filled(@nodes.size, 0)
  for id in 2..=@root {
    last_parent[@nodes[id].if_absent] = id
    last_parent[@nodes[id].if_present] = id
  }

  var counts: List<Nat> = [Nat.zero(), Nat.from_u64(1)]
  for id in 2..=@root {
    node = @nodes[id]
    counts.push(counts[node.if_absent].add(counts[node.if_present]))
    for branch in [node.if_absent, node.if_present] {
      if last_parent[branch] == id { counts[branch] = Nat.zero() }
    }
  }

  counts[@root]
}

type Builder {
  nodes: List<Node>,
  ids: Map<Node, Id> = Map(),
  cuts: Map<Id, Id> = Map(),
  survived: Map<(Id, Id), Id> = Map(),
  max_entries: Size,
}

fn Builder.node(edit self, node: Node) -> Id {
  if node.if_present == no_sets { return node.if_absent }
  if @ids.get(node) is some(id) { return id }

  id = @nodes.size
  @nodes.push(node)
  @ids[node] = id
  id
}

// Rauzy's method: a part belongs in a cut only if the rest of the cut isn't enough without it.
fn Builder.minimal_cuts(edit self, logic: [diagram.Node], at: Id) -> Id {
  if at == diagram.runs { return no_sets }
  if at == diagram.stops { return empty_set }
  if @cuts.get(at) is some(id) { return id }

  test = logic[at]
  if_absent = @minimal_cuts(logic, test.if_working)
  candidates = @minimal_cuts(logic, test.if_failed)
  if_present = @survivable(candidates, logic, test.if_working)
  id = @node(Node { part: test.part, if_absent, if_present })
  @cuts[at] = id
  id
}

// Returns those of the sets that don't stop the station, by the logic from node `at` down.
fn Builder.survivable(edit self, sets: Id, logic: [diagram.Node], at: Id) -> Id {
  if sets == no_sets or at == diagram.stops { return no_sets }

  // With no faults, every path but `stops` itself ends at `runs`, since no gate negates.
  if sets == empty_set or at == diagram.runs { return sets }
  if @survived.get((sets, at)) is some(id) { return id }

  node = @nodes[sets]
  id = if logic[at].part < node.part {
    @survivable(sets, logic, logic[at].if_working)
  } else {
    (if_working, if_failed) = diagram.branches(logic, at, node.part)
    if_absent = @survivable(node.if_absent, logic, if_working)
    if_present = @survivable(node.if_present, logic, if_failed)
    @node(Node { part: node.part, if_absent, if_present })
  }

  if @survived.size >= @max_entries { fail TooLarge.too_many_entries }
  @survived[(sets, at)] = id
  id
}
