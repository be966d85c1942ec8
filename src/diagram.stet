// Binary decision diagrams. Each node asks whether one part has failed, and every path ends in the
// answer to whether the station stops.
import ./tree { Event, Part, Tree }

// A position in a list of nodes. The first two are the answers.
pub type Id = Size
pub const runs: Id = 0
pub const stops: Id = 1

// The two answers have no branches, and have a `part` that comes after every real one.
pub data Node { part: Part, if_working: Id, if_failed: Id }

// The work needed a table with more entries than were allowed, or more levels than `max_parts`.
pub type TooLarge = too_many_entries | too_many_parts

// Work on a diagram recurses once for each part, and this many levels fit on the stack.
pub const max_parts = 10_000

pub type Diagram {
  pub readonly nodes: List<Node>,
  pub readonly root: Id,
  pub readonly entries: Size,  // How many it took to build, which is a measure of the time too.
}
  claim is_ordered(@nodes) and @root < @nodes.size

// Each branch leads to an earlier node and a later part, so no path asks about a part twice.
pub spec fn is_ordered(nodes: [Node]) -> Bool {
  nodes.size >= 2 and nodes[runs].part == nodes[stops].part and every id in 2..nodes.size {
    nodes[id].if_working < id
      and nodes[id].if_failed < id
      and nodes[id].part < nodes[nodes[id].if_working].part
      and nodes[id].part < nodes[nodes[id].if_failed].part
      and nodes[id].part < nodes[runs].part
  }
}

// Whether the path that these faults take from a node ends at `stops`.
pub spec fn answer(nodes: [Node], id: Int, failed: [Part]) -> Bool {
  decreases max(id, 0)

  if not 2 <= id < nodes.size { return id == stops }
  next = if failed.has(nodes[id].part) { nodes[id].if_failed } else { nodes[id].if_working }
  next < id and answer(nodes, next, failed)
}

// A node's answer doesn't depend on any part before its own.
pub proof fn earlier_parts_are_ignored(nodes: [Node], id: Id, failed: [Part], other: [Part]) {
  require is_ordered(nodes), id < nodes.size
  require every part in nodes[id].part..nodes[runs].part { failed.has(part) == other.has(part) }
  claim answer(nodes, id, failed) == answer(nodes, id, other)
}

// Returns where a node leads if `part` works and if it has failed. The node can't ask about an
// earlier part.
pub fn branches(nodes: [Node], id: Id, part: Part) -> (Id, Id) {
  node = nodes[id]
  if node.part == part { (node.if_working, node.if_failed) } else { (id, id) }
}

pub fn Diagram.of(source: Tree, max_entries: Size) -> Diagram {
  claim if succeeds {
    every failed: List<Part> {
      answer(result.nodes, result.root, failed) == tree.stops(source, failed)
    }
  }

  if source.part_count > max_parts { fail TooLarge.too_many_parts }

  var builder = Builder.new(source.part_count, max_entries), roots = List<Id>()
  for at, event in source.events {
    invariant builder.nodes[runs].part == source.part_count
    invariant roots.size == at and every root in roots { root < builder.nodes.size }
    invariant every failed: List<Part> {
      every i in 0..at {
        answer(builder.nodes, roots[i], failed) == tree.outcomes(source.events[..at], failed)[i]
      }
    }

    roots.push(match event {
      :fault(part) => builder.node(Node { part, if_working: runs, if_failed: stops })
      :down => stops
      :gate(needed, inputs) => builder.at_least(needed, inputs.map(input => roots[input]))
    })
  }

  Diagram { nodes: builder.nodes, root: roots[roots.size - 1], entries: builder.chosen.size }
}

// The node that answers as `then` does wherever `condition` stops, and as `otherwise` elsewhere.
data Choice { condition: Id, then: Id, otherwise: Id }

type Builder {
  nodes: List<Node>,
  ids: Map<Node, Id> = Map(),
  chosen: Map<Choice, Id> = Map(),
  max_entries: Size,
}
  claim is_ordered(@nodes)
  claim every node, id in @ids { id < @nodes.size and @nodes[id] == node }
  claim every choice, id in @chosen { is_choice(@nodes, choice, id) }

spec fn has_choice(nodes: [Node], choice: Choice) -> Bool {
  choice.condition < nodes.size and choice.then < nodes.size and choice.otherwise < nodes.size
}

// The node answers as the choice does, and asks about no earlier part than its three nodes do.
spec fn is_choice(nodes: [Node], choice: Choice, id: Id) -> Bool {
  has_choice(nodes, choice)
    and id < nodes.size
    and nodes[id].part >= min(
      nodes[choice.condition].part,
      min(nodes[choice.then].part, nodes[choice.otherwise].part),
    )
    and every failed: List<Part> {
      answer(nodes, id, failed)
        == if answer(nodes, choice.condition, failed) {
          answer(nodes, choice.then, failed)
        } else {
          answer(nodes, choice.otherwise, failed)
        }
    }
}

// Adding nodes changes no answer.
proof fn answer_is_kept(before: [Node], after: [Node], id: Int, failed: [Part]) {
  about before.is_prefix_of(after), answer(before, id, failed)

  require before.is_prefix_of(after), id < before.size

  claim answer(after, id, failed) == answer(before, id, failed)
}

fn Builder.new(part_count: Size, max_entries: Size) -> Builder {
  claim result.nodes[runs].part == part_count

  end = Node { part: part_count, if_working: runs, if_failed: runs }
  Builder { nodes: [end, end], max_entries }
}

// Returns a node that answers as this one does, and only adds it if there's none yet.
fn Builder.node(edit self, node: Node) -> Id {
  proved require node.if_working < @nodes.size and node.part < @nodes[node.if_working].part
  proved require node.if_failed < @nodes.size and node.part < @nodes[node.if_failed].part
  claim (old @nodes).is_prefix_of(@nodes)
  claim result < @nodes.size and @nodes[result].part >= node.part
  claim every failed: List<Part> {
    answer(@nodes, result, failed) == answer(
      old @nodes,
      if failed.has(node.part) { node.if_failed } else { node.if_working },
      failed,
    )
  }

  if node.if_working == node.if_failed { return node.if_working }
  if @ids.get(node) is some(id) { return id }

  id = @nodes.size
  @nodes.push(node)
  @ids[node] = id
  id
}

fn Builder.choose(edit self, choice: Choice) -> Id {
  proved require has_choice(@nodes, choice)
  claim (old @nodes).is_prefix_of(@nodes)
  claim if succeeds { is_choice(@nodes, choice, result) }

  Choice { condition, then, otherwise } = choice
  if condition == stops or then == otherwise { return then }
  if condition == runs { return otherwise }
  if then == stops and otherwise == runs { return condition }
  if @chosen.get(choice) is some(id) { return id }

  part = min(@nodes[condition].part, min(@nodes[then].part, @nodes[otherwise].part))
  a = branches(@nodes, condition, part)
  b = branches(@nodes, then, part)
  c = branches(@nodes, otherwise, part)
  if_working = @choose(Choice { condition: a.0, then: b.0, otherwise: c.0 })
  if_failed = @choose(Choice { condition: a.1, then: b.1, otherwise: c.1 })

  // This limits the nodes too, since each is either a part's own or is made here.
  if @chosen.size >= @max_entries { fail TooLarge.too_many_entries }
  id = @node(Node { part, if_working, if_failed })
  @chosen[choice] = id
  id
}

spec fn is_quorum(nodes: [Node], id: Id, needed: Int, inputs: [Id]) -> Bool {
  id < nodes.size and every failed: List<Part> {
    answer(nodes, id, failed) == (inputs.count(input => answer(nodes, input, failed)) >= needed)
  }
}

proof fn quorum_is_kept(before: [Node], after: [Node], id: Id, needed: Int, inputs: [Id]) {
  require before.is_prefix_of(after), every input in inputs { input < before.size }
  require is_quorum(before, id, needed, inputs)
  claim is_quorum(after, id, needed, inputs)
}

proof fn quorum_grows(nodes: [Node], choice: Choice, id: Id, needed: Int, inputs: [Id]) {
  require inputs.size > 0, choice.condition == inputs[0], is_choice(nodes, choice, id)
  require is_quorum(nodes, choice.then, needed - 1, inputs[1..])
  require is_quorum(nodes, choice.otherwise, needed, inputs[1..])
  claim is_quorum(nodes, id, needed, inputs)
}

// Returns the node that stops wherever at least `needed` of the inputs do.
fn Builder.at_least(edit self, needed: Size, inputs: [Id]) -> Id {
  proved require needed <= inputs.size and every input in inputs { input < @nodes.size }
  claim (old @nodes).is_prefix_of(@nodes)
  claim if succeeds { is_quorum(@nodes, result, needed, inputs) }

  // quorums[n] stops wherever at least n of the inputs so far do.
  var quorums = List.filled(needed + 1, runs)
  quorums[0] = stops

  // Going backward puts each input on top of the later ones' nodes, which needn't be copied.
  for at, input in reverse inputs {
    invariant (old @nodes).is_prefix_of(@nodes)
      and quorums.size == needed + 1
      and quorums[0] == stops
    invariant every n in max(needed - at, 0)..needed + 1 {
      is_quorum(@nodes, quorums[n], n, inputs[at..])
    }

    // Only these can have changed and still matter, with `at` inputs to come.
    for n in reverse max(needed - at, 1)..min(needed, inputs.size - at) + 1 {
      invariant (old @nodes).is_prefix_of(@nodes)
        and quorums.size == needed + 1
        and quorums[0] == stops
      invariant every m in max(needed - at - 1, 0)..n {
        is_quorum(@nodes, quorums[m], m, inputs[at + 1..])
      }

      invariant every m in n..needed + 1 { is_quorum(@nodes, quorums[m], m, inputs[at..]) }

      spec before = @nodes
      choice = Choice { condition: input, then: quorums[n - 1], otherwise: quorums[n] }
      id = @choose(choice)
      proof quorum_is_kept(before, @nodes, choice.then, n - 1, inputs[at + 1..])
      proof quorum_is_kept(before, @nodes, choice.otherwise, n, inputs[at + 1..])
      proof quorum_grows(@nodes, choice, id, n, inputs[at..])
      prove every m in n + 1..needed + 1 { is_quorum(@nodes, quorums[m], m, inputs[at..]) } by {
        quorum_is_kept(before, @nodes, quorums[m], m, inputs[at..])
      }

      quorums[n] = id
    }
  }

  quorums[needed]
}
