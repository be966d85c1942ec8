// Picks the combinations of faults to report: the smallest, and of those the likeliest.
import ./diagram { Id }
import ./family { Family }
import ./tree { Part, Tree }
import ./wide { Wide }

// `chance` is the probability that all of the faults are present together.
pub data Combination { faults: List<Part>, chance: Wide }

// The list has up to `limit` of the tree's combinations, each once. It only leaves one out if it's
// full, and then has none that's larger.
pub spec fn is_shortlist(source: Tree, listed: [Combination], limit: Size) -> Bool {
  listed.size <= limit
    and (every combination in listed { tree.is_combination(source, combination.faults) })
    and listed.all_distinct(combination => combination.faults)
    and every faults: List<Part> {
      if tree.is_combination(source, faults) and not listed.any(it => it.faults == faults) {
        listed.size == limit
          and every combination in listed { combination.faults.size <= faults.size }
      }
    }
}

// The smallest come first, and of each size the likeliest.
pub spec fn is_in_order(listed: [Combination]) -> Bool {
  every j, later in listed {
    every earlier in listed[..j] {
      earlier.faults.size < later.faults.size
        or (earlier.faults.size == later.faults.size and not earlier.chance.is_below(later.chance))
    }
  }
}

// The search only proposes the combinations. Each is checked against the tree itself, and the list
// as a whole against `cuts`.
pub fn smallest(source: Tree, cuts: Family, chances: [Wide], limit: Size) -> List<Combination> {
  proved require cuts.is_of(source)
  claim is_shortlist(source, result, limit) and is_in_order(result)
  claim every combination in result {
    combination.chance.is_zero() == any part in combination.faults { chances[part].is_zero() }
  }

  found = in_order(search(cuts, chances, limit).map(faults => {
    Combination { faults, chance: score_of(faults, chances).chance.rounded() }
  }))

  if flaw_in(found, source, cuts, limit) is some(flaw) {
    panic("the list of combinations {flaw.text}")
  }

  found
}

table Flaw  | text: Str {
  too_long  | "is too long"
  not_a_cut | "has one that isn't a minimal cut of the tree"
  repeated  | "has the same one twice"
  missing   | "leaves out one that belongs in it"
}

fn flaw_in(listed: [Combination], source: Tree, cuts: Family, limit: Size) -> Flaw? {
  proved require cuts.is_of(source)
  claim if result is none { is_shortlist(source, listed, limit) }

  if listed.size > limit { return :too_long }

  var known = Set<List<Part>>(), largest = 0
  for at, combination in listed {
    invariant every faults: List<Part> {
      known.has(faults) == listed[..at].any(it => it.faults == faults)
    }

    invariant listed[..at].all_distinct(it => it.faults)
    invariant every done in listed[..at] {
      tree.is_combination(source, done.faults) and done.faults.size <= largest
    }

    if not source.has_combination(combination.faults) { return :not_a_cut }
    if not known.add(combination.faults) { return :repeated }
    largest = max(largest, combination.faults.size)
  }

  // While there's room, every combination belongs in the list.
  belongs_below = if listed.size < limit { Int.max_value() } else { largest }
  if cuts.has_none_smaller_but(known, belongs_below) { none } else { :missing }
}

fn in_order(take found: List<Combination>) -> List<Combination> {
  claim is_in_order(result) and is_permutation(result, old found)

  // The second sort leaves ties as the first one put them.
  found.sort_with((a, b) => a.faults < b.faults)
  found.sort_with(is_listed_before)
  found
}

fn is_listed_before(a: Combination, b: Combination) -> Bool {
  if a.faults.size != b.faults.size { return a.faults.size < b.faults.size }
  b.chance.is_below(a.chance)
}

type Score { size: Int, chance: Wide }

const no_faults = Score { size: 0, chance: wide.one }

fn Score.with_fault(self, chance: Wide) -> Score { @joined(Score { size: 1, chance }) }

fn Score.joined(self, other: Score) -> Score {
  Score { size: @size + other.size, chance: @chance.times(other.chance) }
}

fn Score.beats(self, other: Score) -> Bool {
  @size < other.size or (@size == other.size and other.chance.is_below(@chance))
}

fn score_of(faults: [Part], chances: [Wide]) -> Score {
  claim every part in faults { part < chances.size }
  claim result.chance.is_zero() == any part in faults { chances[part].is_zero() }

  var score = no_faults
  for part in faults { score = score.with_fault(chances[part]) }
  score
}

// The score of the best set below a node, and whether that set has the node's own part.
type Best { score: Score, has_part: Bool }

fn best_below_each(cuts: Family, chances: [Wide]) -> List<Best> {
  // The first item stands for `no_sets`, and is never used.
  var best = List.filled(2, Best { score: no_faults, has_part: false })
  for node in cuts.nodes[2..] {
    present = best[node.if_present].score.with_fault(chances[node.part])
    absent = best[node.if_absent].score
    has_part = node.if_absent == family.no_sets or not absent.beats(present)
    best.push(Best { score: if has_part { present } else { absent }, has_part })
  }

  best
}

// A branch that the path to an earlier set passed by. Its sets begin with the first `shared` faults
// of set number `origin`, and then any `extra`, and end with one of the sets below `node`.
type Turning { best: Score, origin: Size, shared: Size, extra: Part?, node: Id }

fn is_sooner(a: Turning, b: Turning) -> Bool { a.best.beats(b.best) }

// Returns the best `limit` sets. Each is found by taking the best turning that's left and following
// it to its end, so the time doesn't depend on how many sets there are, or how many tie.
fn search(cuts: Family, chances: [Wide], limit: Size) -> List<List<Part>> {
  best = best_below_each(cuts, chances)
  var found = List<List<Part>>(), turnings = Heap<Turning>()
  var faults = List<Part>(), id = cuts.root
  while found.size < limit {
    var so_far = score_of(faults, chances)
    while id > family.empty_set {
      node = cuts.nodes[id]
      has_part = best[id].has_part
      with_part = so_far.with_fault(chances[node.part])
      other = if has_part { node.if_absent } else { node.if_present }
      if other != family.no_sets {
        score = (if has_part { so_far } else { with_part }).joined(best[other].score)
        extra: Part? = if has_part { none } else { node.part }
        turning = Turning {
          best: score,
          origin: found.size,
          shared: faults.size,
          extra,
          node: other,
        }

        turnings.push(turning, is_sooner)
      }

      if has_part {
        faults.push(node.part)
        so_far = with_part
      }

      id = if has_part { node.if_present } else { node.if_absent }
    }

    found.push(faults)
    forget_worst(edit turnings, limit - found.size)
    next = turnings.pop(is_sooner) else break
    faults = copy found[next.origin][..next.shared]
    if next.extra is some(part) { faults.push(part) }
    id = next.node
  }

  found
}

// Each turning has a set of its own, so only the best `wanted` of them can ever be taken.
fn forget_worst(edit turnings: Heap<Turning>, wanted: Size) {
  if turnings.size / 2 <= wanted { return }
  var kept = copy turnings.unordered()
  kept.sort_with(is_sooner)
  kept.truncate(wanted)
  turnings = Heap.of(kept, is_sooner)
}
