// The probability that the station stops, given each part's probability of having failed.
import ./diagram { Diagram }
import ./tree { Part }
import ./wide { Wide }

// Exactly these parts could be the ones that have failed: none of them is perfect, and none of the
// others is certain to fail.
pub spec fn is_possible(failed: [Part], chances: [Wide]) -> Bool {
  every part, chance in chances {
    if failed.has(part) { not chance.is_zero() } else { chance.is_below(wide.one) }
  }
}

pub fn of_stopping(source: Diagram, chances: [Wide]) -> Wide {
  // A failure that can happen is never reported as impossible.
  claim every failed: List<Part> {
    if is_possible(failed, chances) and diagram.answer(source.nodes, source.root, failed) {
      not result.is_zero()
    }
  }

  claim not wide.one.is_below(result)

  var by_node: List<Wide> = [wide.zero, wide.one]
  for id in 2..source.nodes.size {
    invariant by_node.size == id and every value in by_node { not wide.one.is_below(value) }

    // No node from which a possible state leads to a stop has been given 0.
    invariant every failed: List<Part> {
      every done in 0..id {
        if is_possible(failed, chances) and diagram.answer(source.nodes, done, failed) {
          not by_node[done].is_zero()
        }
      }
    }

    // No node escapes the check in `of_node`.
    invariant every done in 2..id {
      is_between(
        by_node[done],
        by_node[source.nodes[done].if_working],
        by_node[source.nodes[done].if_failed],
      )
    }

    node = source.nodes[id]
    by_node.push(of_node(chances[node.part], by_node[node.if_working], by_node[node.if_failed]))
  }

  by_node[source.root]
}

// Returns (1 − chance) × if_working + chance × if_failed. Worked out as written, that could round
// to just outside the two, so this starts from the lower one and adds a share of the gap.
fn of_node(chance: Wide, if_working: Wide, if_failed: Wide) -> Wide {
  claim is_between(result, if_working, if_failed)
  claim if not chance.is_zero() and not if_failed.is_zero() { not result.is_zero() }
  claim if chance.is_below(wide.one) and not if_working.is_zero() { not result.is_zero() }

  // A fault never helps, but rounding can swap two branches that are almost equal.
  value = if if_failed.is_below(if_working) {
    part_way(if_failed, if_working, wide.one.minus(chance))
  } else {
    part_way(if_working, if_failed, chance)
  }

  if not is_between(value, if_working, if_failed) {
    panic("a node's probability isn't between those of its branches")
  }

  value
}

fn part_way(low: Wide, high: Wide, share: Wide) -> Wide {
  // The gap may round up, so adding all of it could overshoot. Any smaller share rounds below it.
  if share == wide.one { high } else { low.plus(share.times(high.minus(low))) }
}

fn is_between(value: Wide, a: Wide, b: Wide) -> Bool {
  claim result
    == ((is_at_most(a, value) and is_at_most(value, b))
      or (is_at_most(b, value) and is_at_most(value, a)))

  not (value.is_below(a) and value.is_below(b)) and not (a.is_below(value) and b.is_below(value))
}

spec fn is_at_most(a: Wide, b: Wide) -> Bool { a == b or a.is_below(b) }
