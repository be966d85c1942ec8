// Carries what's proved of the diagrams over to the designs that they were built from.
part of analysis

// Every part that can fail.
spec fn fallible(chances: [Wide]) -> [Part] {
  claim result.size <= chances.size
  claim every part in result { part < chances.size }
  claim every part, chance in chances { result.has(part) == not chance.is_zero() }

  last = chances.last() else return []
  earlier = fallible(chances[..chances.size - 1])
  if last.is_zero() { earlier } else { earlier + [chances.size - 1] }
}

proof fn worst_case_stops(source: Tree, chances: [Wide], failed: [Part]) {
  require tree.stops(source, failed),
    every part in failed { part < chances.size and not chances[part].is_zero() }
  claim tree.stops(source, fallible(chances))
    and probability.is_possible(fallible(chances), chances)

  tree.faults_never_help(source.events, failed, fallible(chances))
}

proof fn cuts_are_in_service(source: Station) {
  claim every faults: List<Part> {
    if tree.is_minimal_cut(source.present.tree, faults) { are_in_service(source, faults) }
  } by {
    if tree.is_minimal_cut(source.present.tree, faults) {
      // The tree names no fault for a part that's down.
      prove every part in faults { source.present.tree.events.has(:fault(part)) } by {
        // A cut only has faults that the tree names.
        tree.cuts_have_named_faults(source.present.tree, faults, part)
      }
    }
  }
}

proof fn sides_stop_as_trees_do(
  first: Design,
  first_side: Side,
  second: Design,
  second_side: Side,
) {
  require is_side_of(first, first_side), is_side_of(second, second_side)
  claim comparison.can_stop_alone(
    first_side, first_side.logic.root, second_side, second_side.logic.root,
  ) == can_stop_alone(first.tree, first_side.chances, second.tree, second_side.chances)
}
