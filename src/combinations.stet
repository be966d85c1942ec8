// Picks the combinations of faults to report: the smallest, and of those the likeliest.
import ./diagram { Id }
import ./family { Family }
import ./tree { Part, Tree }
import ./wide { Wide }

// `chance` is the probability that all of the faults are present together.
pub data Combination { faults: List<Part>, chance: Wide }

// The diagrams only propose the combinations. Each is checked against the tree itself.
pub fn smallest(source: Tree, cuts: Family, chances: [Wide], limit: Size) -> List<Combination> {
  claim every combination in result { tree.is_minimal_cut(source, combination.faults) }
  claim every combination in result {
    combination.chance.is_zero() == any part in combination.faults { chances[part].is_zero() }
  }

  var found = search(cuts, chances, limit).map(faults => {
    Combination { faults, chance: score_of(faults, chances).chance.rounded() }
  })

  found.sort_with(is_listed_before)
  if not found.all(combination => source.has_minimal_cut(combination.faults)) {
    panic("a combination isn't a minimal cut of the tree")
  }

  found
}

fn is_listed_before(a: Combination, b: Combination) -> Bool {
  if a.faults.size != b.faults.size { return a.faults.size < b.faults.size }
  if a.chance != b.chance { return b.chance.is_below(a.chance) }
  a.faults < b.faults
}

type Score { size: Int, chance: Wide }

const no_faults = Score { size: 0, chance: wide.one }

fn Score.with_fault(self, chance: Wide) -> Score { @joined(Score { size: 1, chance }) }

fn Score.joined(self, other: Score) -> Score {
  Score { size: @size + other.size, chance: @chance.times(other.chance) }
}

fn Score.beats(self, other: Score) -> Bool {
  @size < other.size or (@size == other.size and other.chance.is_below(@chance))
}

fn score_of(faults: [Part], chances: [Wide]) -> Score {
  claim every part in faults { part < chances.size }
  claim result.chance.is_zero() == any part in faults { chances[part].is_zero() }

  var score = no_faults
  for part in faults { score = score.with_fault(chances[part]) }
  score
}

// The score of the best set below a node, and whether that set has the node's own part.
type Best { score: Score, has_part: Bool }

fn best_below_each(cuts: Family, chances: [Wide]) -> List<Best> {
  // The first item stands for `no_sets`, and is never used.
  var best = List.filled(2, Best { score: no_faults, has_part: false })
  for node in cuts.nodes[2..] {
    present = best[node.if_present].score.with_fault(chances[node.part])
    absent = best[node.if_absent].score
    has_part = node.if_absent == family.no_sets or not absent.beats(present)
    best.push(Best { score: if has_part { present } else { absent }, has_part })
  }

  best
}

// A branch that the path to an earlier set passed by. Its sets begin with the first `shared` faults
// of set number `origin`, and then any `extra`, and end with one of the sets below `node`.
type Turning { best: Score, origin: Size, shared: Size, extra: Part?, node: Id }

fn is_sooner(a: Turning, b: Turning) -> Bool { a.best.beats(b.best) }

// Returns the best `limit` sets. Each is found by taking the best turning that's left and following
// it to its end, so the time doesn't depend on how many sets there are, or how many tie.
fn search(cuts: Family, chances: [Wide], limit: Size) -> List<List<Part>> {
  best = best_below_each(cuts, chances)
  var found = List<List<Part>>(), turnings = Heap<Turning>()
  var faults = List<Part>(), id = cuts.root
  while found.size < limit {
    var so_far = score_of(faults, chances)
    while id > family.empty_set {
      node = cuts.nodes[id]
      has_part = best[id].has_part
      with_part = so_far.with_fault(chances[node.part])
      other = if has_part { node.if_absent } else { node.if_present }
      if other != family.no_sets {
        score = (if has_part { so_far } else { with_part }).joined(best[other].score)
        extra: Part? = if has_part { none } else { node.part }
        turning = Turning {
          best: score,
          origin: found.size,
          shared: faults.size,
          extra,
          node: other,
        }

        turnings.push(turning, is_sooner)
      }

      if has_part {
        faults.push(node.part)
        so_far = with_part
      }

      id = if has_part { node.if_present } else { node.if_absent }
    }

    found.push(faults)
    forget_worst(edit turnings, limit - found.size)
    next = turnings.pop(is_sooner) else break
    faults = copy found[next.origin][..next.shared]
    if next.extra is some(part) { faults.push(part) }
    id = next.node
  }

  found
}

// Each turning has a set of its own, so only the best `wanted` of them can ever be taken.
fn forget_worst(edit turnings: Heap<Turning>, wanted: Size) {
  if turnings.size / 2 <= wanted { return }
  var kept = copy turnings.unordered()
  kept.sort_with(is_sooner)
  kept.truncate(wanted)
  turnings = Heap.of(kept, is_sooner)
}
