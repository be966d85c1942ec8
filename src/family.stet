// All of a station's minimal cut sets. There can be exponentially many, so they're kept in a
// zero-suppressed decision diagram, where a path's set has only the parts it passes as present.
import big { Nat }
import ./diagram { Diagram, Id, TooLarge }
import ./tree { Part, Tree }

part proofs/family

// The two ends: a family with no sets, and the family whose one set is empty.
pub const no_sets: Id = 0
pub const empty_set: Id = 1

// `if_present` is never `no_sets`.
pub data Node { part: Part, if_absent: Id, if_present: Id }

pub type Family { pub readonly nodes: List<Node>, pub readonly root: Id }
  claim is_ordered(@nodes) and @root < @nodes.size

// Each branch leads to an earlier node and a later part.
pub spec fn is_ordered(nodes: [Node]) -> Bool {
  nodes.size >= 2 and nodes[no_sets].part == nodes[empty_set].part and every id in 2..nodes.size {
    nodes[id].if_absent < id
      and nodes[id].if_present < id
      and nodes[id].part < nodes[nodes[id].if_absent].part
      and nodes[id].part < nodes[nodes[id].if_present].part
      and nodes[id].part < nodes[no_sets].part
  }
}

// Whether some path from a node passes just these parts as present, and in this order.
pub spec fn has_set(nodes: [Node], id: Int, faults: [Part]) -> Bool {
  decreases max(id, 0)

  if not 2 <= id < nodes.size { return id == empty_set and faults.is_empty() }
  node = nodes[id]
  if faults.first() == node.part {
    node.if_present < id and has_set(nodes, node.if_present, faults[1..])
  } else {
    node.if_absent < id and has_set(nodes, node.if_absent, faults)
  }
}

// The faults are in order, and are a minimal cut of the logic from node `at` down.
pub spec fn is_cut(logic: [diagram.Node], at: Id, faults: [Part]) -> Bool {
  opaque
  tree.is_rising(faults) and diagram.answer(logic, at, faults) and every removed in faults {
    not diagram.answer(logic, at, faults.filter(part => part != removed))
  }
}

pub spec fn Family.is_of(self, source: Tree) -> Bool {
  every faults: List<Part> {
    has_set(@nodes, @root, faults) == tree.is_combination(source, faults)
  }
}

// A diagram that answers as a tree does has that tree's cuts.
pub proof fn cuts_are_the_trees(cuts: Family, logic: Diagram, source: Tree) {
  require every failed: List<Part> {
    diagram.answer(logic.nodes, logic.root, failed) == tree.stops(source, failed)
  }

  require every faults: List<Part> {
    has_set(cuts.nodes, cuts.root, faults) == is_cut(logic.nodes, logic.root, faults)
  }

  claim cuts.is_of(source)
}

// Lists the sets, each once.
pub spec fn sets_below(nodes: [Node], id: Int) -> [[Part]] {
  decreases max(id, 0)

  if id == empty_set { return [[]] }
  if not (2 <= id < nodes.size and nodes[id].if_absent < id and nodes[id].if_present < id) {
    return []
  }

  node = nodes[id]
  sets_below(nodes, node.if_absent)
    + sets_below(nodes, node.if_present).map(rest => [node.part] + rest)
}

pub spec fn Family.sets(self) -> [[Part]] { sets_below(@nodes, @root) }

pub proof fn lists_each_cut_once(cuts: Family, source: Tree) {
  require cuts.is_of(source)
  claim tree.are_all_combinations(source, cuts.sets())

  sets_differ(cuts.nodes, cuts.root)
  sets_are_small(cuts.nodes, cuts.root)
  prove every faults: List<Part> {
    cuts.sets().has(faults) == has_set(cuts.nodes, cuts.root, faults)
  } by {
    sets_are_listed(cuts.nodes, cuts.root, faults)
  }
}

pub fn Family.minimal_cuts(source: Diagram, max_entries: Size) -> Family {
  require needs_a_fault(source.nodes)
  claim if succeeds {
    every faults: List<Part> {
      has_set(result.nodes, result.root, faults) == is_cut(source.nodes, source.root, faults)
    }
  }

  end = Node { part: source.nodes[diagram.runs].part, if_absent: no_sets, if_present: no_sets }
  var builder = Builder { logic: source.nodes, nodes: [end, end], max_entries }
  root = builder.minimal_cuts(source.root)
  Family { nodes: builder.nodes, root }
}

// A part that works never stops the station, since no gate negates.
fn needs_a_fault(logic: [diagram.Node]) -> Bool {
  logic.all(node => node.if_working != diagram.stops)
}

pub fn Family.count(self) -> Nat {
  claim result.value() == @sets().size

  // A count can have thousands of digits, so each is dropped once its last parent has read it.
  var last_parent = List.filled(@nodes.size, 0)
  for id in 2..@root + 1 {
    invariant every parent in 2..id {
      last_parent[@nodes[parent].if_absent] >= parent
        and last_parent[@nodes[parent].if_present] >= parent
    }

    last_parent[@nodes[id].if_absent] = id
    last_parent[@nodes[id].if_present] = id
  }

  var counts: List<Nat> = [Nat.zero(), Nat.from_u64(1)]
  for id in 2..@root + 1 {
    invariant counts.size == id and every done, count in counts {
      count.value() == sets_below(@nodes, done).size or done < last_parent[done] < id
    }

    node = @nodes[id]
    counts.push(counts[node.if_absent].add(counts[node.if_present]))
    for branch in [node.if_absent, node.if_present] {
      if last_parent[branch] == id { counts[branch] = Nat.zero() }
    }
  }

  counts[@root]
}

// Whether `known` has every one of the sets that has fewer than `size` parts. This only follows
// paths that lead to such a set, and stops at the first that's missing, so it takes about as long
// as listing `known` did.
pub fn Family.has_none_smaller_but(self, known: Set<List<Part>>, size: Int) -> Bool {
  claim if result {
    every faults: List<Part> {
      if has_set(@nodes, @root, faults) and faults.size < size { known.has(faults) }
    }
  }

  var path = List<Part>()
  Audit { nodes: @nodes, fewest: fewest_parts(@nodes), known, size }.passes(@root, edit path)
}

// No set below a node has fewer parts than this gives for it.
fn fewest_parts(nodes: [Node]) -> List<Size> {
  proved require is_ordered(nodes)
  claim are_lower_bounds(nodes, result) and result.size == nodes.size

  var fewest: List<Size> = [0, 0]
  for id in 2..nodes.size {
    invariant fewest.size == id and are_lower_bounds(nodes, fewest)

    node = nodes[id]
    with_part = fewest[node.if_present] + 1
    fewest.push(
      if node.if_absent == no_sets { with_part } else { min(with_part, fewest[node.if_absent]) }
    )
  }

  fewest
}

type Audit { nodes: [Node], fewest: List<Size>, known: read Set<List<Part>>, size: Int }
  claim is_ordered(@nodes) and are_lower_bounds(@nodes, @fewest) and @fewest.size == @nodes.size

// `path` has the parts that were passed as present on the way to the node.
fn Audit.passes(self, id: Id, edit path: List<Part>) -> Bool {
  claim path == old path
  claim if result {
    every rest: List<Part> {
      if has_set(@nodes, id, rest) and path.size + rest.size < @size {
        @known.keys().has(path + rest)
      }
    }
  }

  if id == no_sets or path.size + @fewest[id] >= @size { return true }
  if id == empty_set { return @known.has(path) }

  node = @nodes[id]
  if not @passes(node.if_absent, edit path) { return false }
  path.push(node.part)
  passed = @passes(node.if_present, edit path)
  _ = path.pop()
  passed
}

type Builder {
  logic: [diagram.Node],
  nodes: List<Node>,
  ids: Map<Node, Id> = Map(),
  cuts: Map<Id, Id> = Map(),
  survived: Map<(Id, Id), Id> = Map(),
  max_entries: Size,
}
  claim diagram.is_ordered(@logic) and needs_a_fault(@logic)
  claim is_ordered(@nodes) and @nodes[no_sets].part == @logic[diagram.runs].part
  claim every node, id in @ids { 2 <= id < @nodes.size and @nodes[id] == node }
  claim every at, id in @cuts { are_cuts(@nodes, id, @logic, at) }
  claim every (sets, at), id in @survived { are_survivors(@nodes, id, sets, @logic, at) }

fn Builder.node(edit self, node: Node) -> Id {
  proved require fits(@nodes, node)
  claim @logic == old @logic and (old @nodes).is_prefix_of(@nodes)
  claim stands_for(@nodes, result, node)

  proof can_be_skipped(@nodes, node)
  if node.if_present == no_sets { return node.if_absent }
  if @ids.get(node) is some(id) { return id }

  id = @nodes.size
  @nodes.push(node)
  @ids[node] = id
  id
}

// Rauzy's method: a part belongs in a cut only if the rest of the cut isn't enough without it.
fn Builder.minimal_cuts(edit self, at: Id) -> Id {
  proved require at < @logic.size
  claim @logic == old @logic and (old @nodes).is_prefix_of(@nodes)
  claim if succeeds { are_cuts(@nodes, result, @logic, at) }

  if at == diagram.runs { return no_sets }
  if at == diagram.stops { return empty_set }
  if @cuts.get(at) is some(id) { return id }

  test = @logic[at]
  if_absent = @minimal_cuts(test.if_working)
  candidates = @minimal_cuts(test.if_failed)
  if_present = @survivable(candidates, test.if_working)
  node = Node { part: test.part, if_absent, if_present }
  id = @node(node)
  proof cuts_split(@nodes, id, node, candidates, @logic, at)
  @cuts[at] = id
  id
}

// Returns those of the sets that don't stop the station, by the logic from node `at` down.
fn Builder.survivable(edit self, sets: Id, at: Id) -> Id {
  proved require sets < @nodes.size and at < @logic.size
  claim @logic == old @logic and (old @nodes).is_prefix_of(@nodes)
  claim if succeeds { are_survivors(@nodes, result, sets, @logic, at) }

  proof survivors_at_the_ends(@nodes, sets, @logic, at)
  if sets == no_sets or at == diagram.stops { return no_sets }

  // With no faults, every path but `stops` itself ends at `runs`, since no gate negates.
  if sets == empty_set or at == diagram.runs { return sets }
  if @survived.get((sets, at)) is some(id) { return id }

  node = @nodes[sets]
  id = if @logic[at].part < node.part {
    later = @survivable(sets, @logic[at].if_working)

    // None of the sets has the logic's part, so only its working branch matters.
    proof survivors_skip(@nodes, later, sets, @logic, at)
    later
  } else {
    (if_working, if_failed) = diagram.branches(@logic, at, node.part)
    if_absent = @survivable(node.if_absent, if_working)
    if_present = @survivable(node.if_present, if_failed)
    split = Node { part: node.part, if_absent, if_present }
    joined = @node(split)
    proof survivors_split(@nodes, joined, split, sets, @logic, at)
    joined
  }

  if @survived.size >= @max_entries { fail TooLarge.too_many_entries }
  @survived[(sets, at)] = id
  id
}
