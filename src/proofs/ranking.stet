// What's known of the ranks while the spans are still in order of their best scores.
part of ranking

// Each rank is one more than the position at which it begins, and all before that are wholly above.
spec fn are_ranks_of(spans: [Span], ranks: [Int]) -> Bool {
  ranks.size <= spans.size and every at, rank in ranks {
    1 <= rank <= at + 1
      and (every i in 0..rank - 1 { ranks[i] < rank and spans[i].is_above(spans[at]) })
      and every i in rank - 1..at { ranks[i] == rank }
  }
}

spec fn are_parted_at(spans: [Span], ranks: [Int], gap: Score) -> Bool {
  ranks.size <= spans.size
    and if every span in spans { span.avoids(gap) } {
      every at, rank in ranks {
        every i in 0..at {
          if spans[i].best.beats(gap) and not spans[at].best.beats(gap) { ranks[i] < rank }
        }
      }
    }
}

proof fn counts_those_before(rows: [Ranked], rank: Int) {
  require 1 <= rank <= rows.size, every at, row in rows { (row.rank < rank) == (at < rank - 1) }
  claim rows.count(row => row.rank < rank) == rank - 1
}
