// What's known of the ranks while the spans are still in order of their best scores.
part of ranking

spec fn are_best_first(spans: [Span]) -> Bool {
  every j, later in spans {
    every earlier in spans[..j] { not later.best.beats(earlier.best) }
  }
}

// Each rank is one more than the position at which it begins, and all before that are wholly above.
spec fn are_ranks_of(spans: [Span], ranks: [Int]) -> Bool {
  ranks.size <= spans.size and every at, rank in ranks {
    1 <= rank <= at + 1
      and (every i in 0..rank - 1 { ranks[i] < rank and spans[i].is_above(spans[at]) })
      and every i in rank - 1..at { ranks[i] == rank }
  }
}

spec fn are_parted_at(spans: [Span], ranks: [Int], gap: Score) -> Bool {
  ranks.size <= spans.size
    and if every span in spans { span.avoids(gap) } {
      every at, rank in ranks {
        every i in 0..at {
          if spans[i].best.beats(gap) and not spans[at].best.beats(gap) { ranks[i] < rank }
        }
      }
    }
}

proof fn counts_those_before(rows: [Ranked], rank: Int) {
  require 1 <= rank <= rows.size, every at, row in rows { (row.rank < rank) == (at < rank - 1) }
  claim rows.count(row => row.rank < rank) == rank - 1
}

proof fn rows_are_parted(rows: [Ranked], spans: [Span], ranks: [Int], gap: Score) {
  require rows.size == spans.size and rows.size == ranks.size
  require every at, row in rows { row.rank == ranks[at] and row.outcome.span == spans[at] }
  require are_best_first(spans), are_parted_at(spans, ranks, gap)
  claim is_parted_at(rows, gap)
}
