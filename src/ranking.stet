// Puts upgrades in order, with the one that helps most first.
import ./allowances
import ./comparison { Comparison, Effect }
import ./wide { Wide }

part proofs/ranking

// A gain is scored by the risk that it leaves for each unit that it takes off. Two such scores
// agree only if the changes do and the probabilities do too, so neither a tiny change nor a tiny
// probability is lost beside the other. A loss is never more than the probability that it leaves,
// so its amount is enough.
pub type Score = gain(left_per_saved: Wide) | neutral | loss(amount: Wide)

pub fn Score.beats(self, other: Score) -> Bool {
  match (self, other) {
    (:gain(a), :gain(b)) | (:loss(a), :loss(b)) => a.is_below(b)
    (:gain(_), _) | (_, :loss(_)) => true
    else => false
  }
}

pub spec fn Score.fits(self, effect: Effect) -> Bool {
  (self is :gain(_)) == (effect is :lowers(_)) and (self is :loss(_)) == (effect is :raises(_))
}

pub spec fn Score.is_for(self, probability: Wide, effect: Effect) -> Bool {
  match effect {
    :lowers(amount) => self is :gain(ratio) and ratio == probability.over(amount)
    :no_change | :cancels_out => self is :neutral
    :raises(amount) => self is :loss(size) and size == amount
  }
}

// An upgrade's computed score, and the scores that it can't be told apart from. Two upgrades tie if
// their spans overlap.
pub data Span { best: Score, computed: Score, worst: Score }
  where not computed.beats(best) and not worst.beats(computed)

pub spec fn Span.is_above(self, other: Span) -> Bool { @worst.beats(other.best) }

pub spec fn Span.avoids(self, gap: Score) -> Bool { @best.beats(gap) == @worst.beats(gap) }

pub type Outcome {
  pub readonly title: Text,
  pub readonly probability: Wide,  // That of stopping once this upgrade, and no other, is made.
  pub readonly effect: Effect,
  pub readonly span: Span,
}
  claim @span.best.fits(@effect) and @span.worst.fits(@effect)
  claim @span.computed.is_for(@probability, @effect)

// Of two gains, the better leaves less risk for each unit that it takes off. Of two losses, it's
// the smaller. This says what the scores have to work out, so don't merge it with `Score.beats`.
pub spec fn Outcome.has_better_figures_than(self, other: Outcome) -> Bool {
  match (@effect, other.effect) {
    (:lowers(ours), :lowers(theirs)) =>
      @probability.over(ours).is_below(other.probability.over(theirs))
    (:raises(ours), :raises(theirs)) => ours.is_below(theirs)
    (:lowers(_), _) | (_, :raises(_)) => true
    else => false
  }
}

pub fn Outcome.new(take title: Text, probability: Wide, change: Comparison) -> Outcome {
  span = match change.effect {
    :lowers(amount) => {
      left_per_saved = probability.over(amount)
      (low, high) = around(left_per_saved, change.error.over(amount))
      Span { best: :gain(low), computed: :gain(left_per_saved), worst: :gain(high) }
    }
    :no_change | :cancels_out => Span { best: :neutral, computed: :neutral, worst: :neutral }
    :raises(amount) => {
      (low, high) = around(amount, change.error.over(amount))
      Span { best: :loss(low), computed: :loss(amount), worst: :loss(high) }
    }
  }

  Outcome { title, probability, effect: change.effect, span }
}

// Two such ranges overlap if their numbers agree to about ten digits, or as far as those are right.
fn around(number: Wide, error_share: Wide) -> (Wide, Wide) {
  factor = wide.one.plus(wide.of(allowances.ten_digits)).plus(error_share)
  (number.over(factor), number.times(factor))
}

// `position` is the upgrade's place in the file.
pub data Ranked { rank: Int, position: Size, outcome: Outcome }

// Those that share a rank are in the file's order. Each is wholly above all of the later ranks, so
// any two that tie share a rank.
pub spec fn is_ranked(rows: [Ranked]) -> Bool {
  every j, later in rows {
    every earlier in rows[..j] {
      if earlier.rank == later.rank {
        earlier.position <= later.position
      } else {
        earlier.rank < later.rank and earlier.outcome.span.is_above(later.outcome.span)
      }
    }
  }
}

// A higher rank always has the better computed figures.
pub spec fn follows_figures(rows: [Ranked]) -> Bool {
  every a in rows {
    every b in rows {
      if a.rank < b.rank { a.outcome.has_better_figures_than(b.outcome) }
    }
  }
}

// Upgrades only share a rank through a run of ties. So if no span crosses this score, those on its
// two sides have different ranks.
pub spec fn is_parted_at(rows: [Ranked], gap: Score) -> Bool {
  if every row in rows { row.outcome.span.avoids(gap) } {
    every above in rows {
      every below in rows {
        if above.outcome.span.best.beats(gap) and not below.outcome.span.best.beats(gap) {
          above.rank < below.rank
        }
      }
    }
  }
}

pub fn rank(outcomes: [Outcome]) -> List<Ranked> {
  claim result.size == outcomes.size and every at, outcome in outcomes {
    any row in result { row.position == at and identical(row.outcome, outcome) }
  }

  claim follows_figures(result)
  claim is_ranked(result) and every gap: Score { is_parted_at(result, gap) }
  claim every row in result { row.rank == 1 + result.count(other => other.rank < row.rank) }

  // Nobody is advised to make the station worse while there's a way to make it better.
  claim if outcomes.any(outcome => outcome.effect is :lowers(_)) {
    result[0].outcome.effect is :lowers(_)
  }

  var rows = best_first(outcomes)
  rows.sort_with((a, b) => a.rank < b.rank or (a.rank == b.rank and a.position < b.position))

  // A gain shares its rank only with gains, and has nothing but gains above it.
  prove is_parted_at(rows, :neutral)
  prove every row in rows {
    if row.outcome.effect is :lowers(_) { rows[0].outcome.effect is :lowers(_) }
  }

  rows
}

fn best_first(outcomes: [Outcome]) -> List<Ranked> {
  claim result.size == outcomes.size and every at, outcome in outcomes {
    any row in result { row.position == at and identical(row.outcome, outcome) }
  }

  claim every a in result {
    every b in result {
      if a.rank < b.rank { a.outcome.span.is_above(b.outcome.span) }
    }
  }

  claim every gap: Score { is_parted_at(result, gap) }
  claim every row in result { row.rank == 1 + result.count(other => other.rank < row.rank) }

  var order = List.filled_by(outcomes.size, at => Size(at))
  order.sort_with((a, b) => outcomes[a].span.best.beats(outcomes[b].span.best))
  spans = order.map(at => outcomes[at].span)
  ranks = ranks_of(spans)
  rows = List.filled_by(order.size, n => {
    Ranked { rank: ranks[n], position: order[n], outcome: outcomes[order[n]] }
  })

  prove every gap: Score { is_parted_at(rows, gap) } by { rows_are_parted(rows, spans, ranks, gap) }
  prove every row in rows { row.rank == 1 + rows.count(other => other.rank < row.rank) } by {
    counts_those_before(rows, row.rank)
  }

  rows
}

// A new rank begins wherever no earlier span reaches the next. Looking only at the one before could
// part two that tie, since spans differ in width.
fn ranks_of(spans: [Span]) -> List<Int> {
  proved require are_best_first(spans)
  claim result.size == spans.size and are_ranks_of(spans, result)
  claim every gap: Score { are_parted_at(spans, result, gap) }

  var ranks = List<Int>(), reach = Score.gain(wide.zero)
  for at, span in spans {
    invariant ranks.size == at and are_ranks_of(spans, ranks)
    invariant every gap: Score { are_parted_at(spans, ranks, gap) }
    invariant every earlier in spans[..at] { not reach.beats(earlier.worst) }
    invariant if at == 0 {
      reach == :gain(wide.zero)
    } else {
      any earlier in spans[..at] { earlier.worst == reach }
    }

    ranks.push(if at == 0 or reach.beats(span.best) { at + 1 } else { ranks[at - 1] })
    if reach.beats(span.worst) { reach = span.worst }
  }

  ranks
}
