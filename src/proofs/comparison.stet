// Why the walk in comparison.stet meets every kind of luck, and no impossible kind.
part of comparison

proof fn at_the_ends(first: Side, a: Id, second: Side, b: Id) {
  claim if a == diagram.runs or b == diagram.stops { not can_stop_alone(first, a, second, b) }
  claim if a == diagram.stops and b == diagram.runs { can_stop_alone(first, a, second, b) }

  if a == diagram.stops and b == diagram.runs {
    witness(first, a, second, b, first.chances.map(_ => likelihood.impossible))
  }
}

proof fn witness(first: Side, a: Id, second: Side, b: Id, luck: [Likelihood]) {
  require is_luck(luck, first.chances.size),
    stops_with(first, a, luck),
    not stops_with(second, b, luck)
  claim can_stop_alone(first, a, second, b)
}

// Where a node leads, given the draw for `part`.
spec fn next(side: Side, id: Id, part: Part, draw: Likelihood) -> Id {
  node = side.logic.nodes.get(id) else return id
  if node.part != part { return id }
  if part < side.chances.size and draw.is_below(side.chances[part]) {
    node.if_failed
  } else {
    node.if_working
  }
}

// Neither node asks about an earlier part.
spec fn is_next_part(first: Side, a: Id, second: Side, b: Id, part: Part) -> Bool {
  are_comparable(first, second)
    and part < first.chances.size
    and a < first.logic.nodes.size
    and part <= first.logic.nodes[a].part
    and b < second.logic.nodes.size
    and part <= second.logic.nodes[b].part
}

spec fn can_stop_alone_after(
  first: Side,
  a: Id,
  second: Side,
  b: Id,
  part: Part,
  draw: Likelihood,
) -> Bool {
  draw.is_below(likelihood.certain)
    and can_stop_alone(first, next(first, a, part, draw), second, next(second, b, part, draw))
}

// Only three draws need trying: 0, and each of the part's two chances. Any other draw fails the
// same versions of the part as the highest of those that isn't above it.
proof fn by_one_draw(first: Side, a: Id, second: Side, b: Id, part: Part) {
  require is_next_part(first, a, second, b, part)
  claim can_stop_alone(first, a, second, b)
    == (can_stop_alone_after(first, a, second, b, part, likelihood.impossible)
      or can_stop_alone_after(first, a, second, b, part, first.chances[part])
      or can_stop_alone_after(first, a, second, b, part, second.chances[part]))

  draw_is_possible(first, a, second, b, part, likelihood.impossible)
  draw_is_possible(first, a, second, b, part, first.chances[part])
  draw_is_possible(first, a, second, b, part, second.chances[part])
}

proof fn draw_is_possible(first: Side, a: Id, second: Side, b: Id, part: Part, draw: Likelihood) {
  require is_next_part(first, a, second, b, part)
  claim if can_stop_alone_after(first, a, second, b, part, draw) {
    can_stop_alone(first, a, second, b)
  }

  prove every luck: List<Likelihood> {
    if draw.is_below(likelihood.certain)
        and is_luck(luck, first.chances.size)
        and stops_with(first, next(first, a, part, draw), luck)
        and not stops_with(second, next(second, b, part, draw), luck) {
      can_stop_alone(first, a, second, b)
    }
  } by {
    // The luck that works from the branches, with this draw put in, works from the nodes.
    redraw(first, a, part, luck, draw)
    redraw(second, b, part, luck, draw)
    witness(first, a, second, b, luck.with_item_at(part, draw))
  }
}

// Changing the draw for `part` picks a branch, and changes nothing below it.
proof fn redraw(side: Side, id: Id, part: Part, luck: [Likelihood], draw: Likelihood) {
  require id < side.logic.nodes.size, part <= side.logic.nodes[id].part, part < luck.size
  require luck.size == side.chances.size, side.logic.nodes[diagram.runs].part == luck.size
  claim stops_with(side, id, luck.with_item_at(part, draw))
    == stops_with(side, next(side, id, part, draw), luck)

  redrawn = luck.with_item_at(part, draw)
  diagram.earlier_parts_are_ignored(
    side.logic.nodes,
    next(side, id, part, draw),
    failed_by(redrawn, side.chances),
    failed_by(luck, side.chances),
  )
}
