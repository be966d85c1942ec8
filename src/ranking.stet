// Puts upgrades in order, with the one that helps most first.
import ./comparison { Effect }
import ./wide { Wide }

// `probability` is that of the station stopping once this upgrade, and no other, has been made.
pub data Outcome { title: Text, probability: Wide, effect: Effect }

// What the effect takes off the probability, and what it adds.
pub spec fn saving(effect: Effect) -> Wide {
  if effect is :lowers(amount) { amount } else { wide.zero }
}

pub spec fn harm(effect: Effect) -> Wide {
  if effect is :raises(amount) { amount } else { wide.zero }
}

// This says what `helps_more` has to work out, so don't merge the two.
pub spec fn is_better(a: Effect, b: Effect) -> Bool {
  saving(b).is_below(saving(a)) or harm(a).is_below(harm(b))
}

pub spec fn is_ranked(outcomes: [Outcome]) -> Bool {
  every j in 0..outcomes.size {
    every i in 0..j { not is_better(outcomes[j].effect, outcomes[i].effect) }
  }
}

fn helps_more(a: Effect, b: Effect) -> Bool {
  claim result == is_better(a, b)

  match (a, b) {
    (:lowers(x), :lowers(y)) => y.is_below(x)
    (:raises(x), :raises(y)) => x.is_below(y)
    (:lowers(_), _) | (_, :raises(_)) => true
    else => false
  }
}

// Upgrades that tie stay in the order they were proposed in.
pub fn rank(take outcomes: List<Outcome>) -> List<Outcome> {
  claim is_permutation(result, old outcomes)
  claim is_ranked(result)

  // Nobody is advised to make the station worse while there's a way to make it better.
  claim if (old outcomes).any(outcome => outcome.effect is :lowers(_)) {
    result[0].effect is :lowers(_)
  }

  outcomes.sort_with((a, b) => helps_more(a.effect, b.effect))
  outcomes
}

// Each upgrade's rank is one more than the number of better ones, so equal ones share a rank.
pub fn places(ranked: [Outcome]) -> List<Int> {
  proved require is_ranked(ranked)
  claim result.size == ranked.size
  claim every at, place in result {
    place == 1 + ranked.count(other => is_better(other.effect, ranked[at].effect))
  }

  var found = List<Int>()
  for at, outcome in ranked {
    invariant found.size == at
    invariant every i, place in found {
      1 <= place <= i + 1 and every j, other in ranked {
        is_better(other.effect, ranked[i].effect) == (j < place - 1)
      }
    }

    is_tied = at > 0 and not helps_more(ranked[at - 1].effect, outcome.effect)
    found.push(if is_tied { found[at - 1] } else { at + 1 })
  }

  found
}
