// Carries what's proved of the diagrams over to the designs that they were built from.
part of analysis

proof fn cuts_are_in_service(source: Station) {
  claim every faults: List<Part> {
    if tree.is_minimal_cut(source.present.tree, faults) { are_in_service(source, faults) }
  } by {
    if tree.is_minimal_cut(source.present.tree, faults) {
      // The tree names no fault for a part that's down.
      prove every part in faults { source.present.tree.events.has(:fault(part)) } by {
        // A cut only has faults that the tree names.
        tree.cuts_have_named_faults(source.present.tree, faults, part)
      }
    }
  }
}

proof fn sides_stop_as_trees_do(first: Side, second: Side) {
  claim comparison.can_stop_alone(first, first.logic.root, second, second.logic.root)
    == can_stop_alone(first.design.tree, first.chances, second.design.tree, second.chances)
}
