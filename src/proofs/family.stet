// Why a Family has every minimal cut, and nothing else.
part of family

spec fn fits(nodes: [Node], node: Node) -> Bool {
  node.if_absent < nodes.size
    and node.part < nodes[node.if_absent].part
    and node.if_present < nodes.size
    and node.part < nodes[node.if_present].part
}

// `id` has the sets that `node` would have.
spec fn stands_for(nodes: [Node], id: Id, node: Node) -> Bool {
  id < nodes.size and nodes[id].part >= node.part and every faults: List<Part> {
    has_set(nodes, id, faults)
      == if faults.first() == node.part {
        has_set(nodes, node.if_present, faults[1..])
      } else {
        has_set(nodes, node.if_absent, faults)
      }
  }
}

spec fn are_cuts(nodes: [Node], id: Id, logic: [diagram.Node], at: Id) -> Bool {
  id < nodes.size
    and at < logic.size
    and nodes[id].part >= logic[at].part
    and every faults: List<Part> { has_set(nodes, id, faults) == is_cut(logic, at, faults) }
}

spec fn are_survivors(nodes: [Node], id: Id, sets: Id, logic: [diagram.Node], at: Id) -> Bool {
  id < nodes.size
    and sets < nodes.size
    and nodes[id].part >= nodes[sets].part
    and every faults: List<Part> {
      has_set(nodes, id, faults)
        == (has_set(nodes, sets, faults) and not diagram.answer(logic, at, faults))
    }
}

spec fn are_lower_bounds(nodes: [Node], fewest: [Size]) -> Bool {
  every id, bound in fewest {
    every faults: List<Part> {
      if has_set(nodes, id, faults) { faults.size >= bound }
    }
  }
}

// Adding nodes changes no node's sets.
proof fn sets_are_kept(before: [Node], after: [Node], id: Int, faults: [Part]) {
  about before.is_prefix_of(after), has_set(before, id, faults)

  require before.is_prefix_of(after), id < before.size

  claim has_set(after, id, faults) == has_set(before, id, faults)
}

proof fn has_no_earlier_part(nodes: [Node], id: Id, faults: [Part]) {
  decreases id
  require is_ordered(nodes), id < nodes.size
  claim if has_set(nodes, id, faults) {
    every part in faults { part >= nodes[id].part }
  }

  if id >= 2 and has_set(nodes, id, faults) {
    if faults.first() == nodes[id].part {
      has_no_earlier_part(nodes, nodes[id].if_present, faults[1..])
    } else {
      has_no_earlier_part(nodes, nodes[id].if_absent, faults)
    }
  }
}

proof fn can_be_skipped(nodes: [Node], node: Node) {
  require is_ordered(nodes), fits(nodes, node)
  claim if node.if_present == no_sets { stands_for(nodes, node.if_absent, node) }

  prove every faults: List<Part> {
    if faults.first() == node.part { not has_set(nodes, node.if_absent, faults) }
  } by {
    has_no_earlier_part(nodes, node.if_absent, faults)
  }
}

proof fn survivors_at_the_ends(nodes: [Node], sets: Id, logic: [diagram.Node], at: Id) {
  require is_ordered(nodes),
    sets < nodes.size,
    every node in logic { node.if_working != diagram.stops }
  claim if sets == no_sets or at == diagram.stops {
    are_survivors(nodes, no_sets, sets, logic, at)
  } else if sets == empty_set or at == diagram.runs {
    are_survivors(nodes, sets, sets, logic, at)
  }
}

// None of the sets has the part that the logic asks about next.
proof fn survivors_skip(nodes: [Node], id: Id, sets: Id, logic: [diagram.Node], at: Id) {
  require is_ordered(nodes), diagram.is_ordered(logic), 2 <= at < logic.size
  require are_survivors(nodes, id, sets, logic, logic[at].if_working),
    logic[at].part < nodes[sets].part
  claim are_survivors(nodes, id, sets, logic, at)

  prove every faults: List<Part> {
    if has_set(nodes, sets, faults) { not faults.has(logic[at].part) }
  } by {
    has_no_earlier_part(nodes, sets, faults)
  }
}

proof fn survivors_split(
  nodes: [Node],
  id: Id,
  split: Node,
  sets: Id,
  logic: [diagram.Node],
  at: Id,
) {
  require is_ordered(nodes), diagram.is_ordered(logic), 2 <= at < logic.size, 2 <= sets < nodes.size
  require split.part == nodes[sets].part, split.part <= logic[at].part, stands_for(nodes, id, split)
  require are_survivors(
    nodes,
    split.if_absent,
    nodes[sets].if_absent,
    logic,
    if logic[at].part == split.part { logic[at].if_working } else { at },
  )
  require are_survivors(
    nodes,
    split.if_present,
    nodes[sets].if_present,
    logic,
    if logic[at].part == split.part { logic[at].if_failed } else { at },
  )
  claim are_survivors(nodes, id, sets, logic, at)

  prove every faults: List<Part> {
    has_set(nodes, id, faults)
      == (has_set(nodes, sets, faults) and not diagram.answer(logic, at, faults))
  } by {
    if faults.first() == split.part {
      first_is_ignored(
        logic,
        if logic[at].part == split.part { logic[at].if_failed } else { at },
        faults,
      )
    } else {
      has_no_earlier_part(nodes, nodes[sets].if_absent, faults)
    }
  }
}

proof fn first_is_ignored(logic: [diagram.Node], at: Id, faults: [Part]) {
  require diagram.is_ordered(logic), at < logic.size, faults.size > 0, faults[0] < logic[at].part
  claim diagram.answer(logic, at, faults) == diagram.answer(logic, at, faults[1..])
}

proof fn cuts_split(
  nodes: [Node],
  id: Id,
  node: Node,
  candidates: Id,
  logic: [diagram.Node],
  at: Id,
) {
  require diagram.is_ordered(logic), 2 <= at < logic.size, node.part == logic[at].part
  require stands_for(nodes, id, node), are_cuts(nodes, node.if_absent, logic, logic[at].if_working)
  require are_cuts(nodes, candidates, logic, logic[at].if_failed)
  require are_survivors(nodes, node.if_present, candidates, logic, logic[at].if_working)
  claim are_cuts(nodes, id, logic, at)

  prove every faults: List<Part> { has_set(nodes, id, faults) == is_cut(logic, at, faults) } by {
    if faults.first() == node.part {
      cut_with_part(logic, at, faults)
    } else {
      cut_without_part(logic, at, faults)
    }
  }
}

// A fault that the logic no longer asks about could be removed.
proof fn cut_has_no_earlier_part(logic: [diagram.Node], at: Id, faults: [Part]) {
  require diagram.is_ordered(logic), at < logic.size
  claim if is_cut(logic, at, faults) {
    every part in faults { part >= logic[at].part }
  }

  prove every removed in faults {
    if removed < logic[at].part {
      diagram.answer(logic, at, faults)
        == diagram.answer(logic, at, faults.filter(part => part != removed))
    }
  } by {
    diagram.earlier_parts_are_ignored(logic, at, faults, faults.filter(part => part != removed))
  }
}

proof fn cut_without_part(logic: [diagram.Node], at: Id, faults: [Part]) {
  require diagram.is_ordered(logic), 2 <= at < logic.size, faults.first() != logic[at].part
  claim is_cut(logic, at, faults) == is_cut(logic, logic[at].if_working, faults)

  // On either side, a cut that doesn't begin with the part doesn't have it at all.
  cut_has_no_earlier_part(logic, at, faults)
  cut_has_no_earlier_part(logic, logic[at].if_working, faults)
  if not faults.has(logic[at].part) {
    prove every removed in faults {
      diagram.answer(logic, at, faults.filter(part => part != removed))
        == diagram.answer(logic, logic[at].if_working, faults.filter(part => part != removed))
    }
  }
}

// This is Rauzy's rule: the rest of the cut has to be needed, and not be enough without the part.
proof fn cut_with_part(logic: [diagram.Node], at: Id, faults: [Part]) {
  require diagram.is_ordered(logic), 2 <= at < logic.size, faults.first() == logic[at].part
  claim is_cut(logic, at, faults)
    == (is_cut(logic, logic[at].if_failed, faults[1..])
      and not diagram.answer(logic, logic[at].if_working, faults[1..]))

  test = logic[at]
  rest = faults[1..]
  cut_has_no_earlier_part(logic, test.if_failed, rest)
  if is_cut(logic, test.if_failed, rest) { prove tree.is_rising(faults) }
  if tree.is_rising(faults) {
    prove tree.is_rising(rest)
    first_is_ignored(logic, test.if_failed, faults)
    diagram.earlier_parts_are_ignored(
      logic,
      test.if_working,
      faults.filter(part => part != faults[0]),
      rest,
    )
    prove diagram.answer(logic, at, faults.filter(part => part != faults[0]))
      == diagram.answer(logic, test.if_working, rest)
    prove every removed in rest {
      diagram.answer(logic, at, faults.filter(part => part != removed))
        == diagram.answer(logic, test.if_failed, rest.filter(part => part != removed))
    } by {
      diagram.earlier_parts_are_ignored(
        logic,
        test.if_failed,
        faults.filter(part => part != removed),
        rest.filter(part => part != removed),
      )
    }
  }
}

proof fn sets_are_listed(nodes: [Node], id: Id, faults: [Part]) {
  decreases id
  require is_ordered(nodes), id < nodes.size
  claim sets_below(nodes, id).has(faults) == has_set(nodes, id, faults)

  if id >= 2 {
    node = nodes[id]
    sets_are_listed(nodes, node.if_absent, faults)
    has_no_earlier_part(nodes, node.if_absent, faults)
    prefixed_has(sets_below(nodes, node.if_present), node.part, faults)
    if faults.size > 0 { sets_are_listed(nodes, node.if_present, faults[1..]) }
  }
}

proof fn prefixed_has(sets: [[Part]], part: Part, faults: [Part]) {
  claim sets.map(rest => [part] + rest).has(faults)
    == (faults.first() == part and sets.has(faults[1..]))
}

proof fn sets_differ(nodes: [Node], id: Id) {
  decreases id
  require is_ordered(nodes), id < nodes.size
  claim sets_below(nodes, id).all_distinct(set => set)

  if id >= 2 {
    node = nodes[id]
    sets_differ(nodes, node.if_absent)
    sets_differ(nodes, node.if_present)
    prove every set in sets_below(nodes, node.if_absent) { set.first() != node.part } by {
      sets_are_listed(nodes, node.if_absent, set)
      has_no_earlier_part(nodes, node.if_absent, set)
    }
  }
}

// So each set is a list that code could hold, which is all that `every faults: List<Part>` covers.
proof fn sets_are_small(nodes: [Node], id: Id) {
  decreases id
  require is_ordered(nodes), id < nodes.size
  claim every set in sets_below(nodes, id) { set.size <= id }

  if id >= 2 {
    sets_are_small(nodes, nodes[id].if_absent)
    sets_are_small(nodes, nodes[id].if_present)
  }
}
