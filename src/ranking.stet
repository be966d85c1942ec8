// Puts upgrades in order, with the one that helps most first.
import ./comparison { Effect }
import ./wide { Wide }

// `probability` is that of the station stopping once this upgrade, and no other, has been made.
pub data Outcome { title: Text, probability: Wide, effect: Effect }

pub fn helps_more(a: Effect, b: Effect) -> Bool {
  match (a, b) {
    (:lowers(x), :lowers(y)) => y.is_below(x)
    (:raises(x), :raises(y)) => x.is_below(y)
    (:lowers(_), _) | (_, :raises(_)) => true
    else => false
  }
}

// Upgrades that tie stay in the order they were proposed in.
pub fn rank(take outcomes: List<Outcome>) -> List<Outcome> {
  claim is_permutation(result, old outcomes)
  claim every j in 0..result.size {
    every i in 0..j { not helps_more(result[j].effect, result[i].effect) }
  }

  // Nobody is advised to make the station worse while there's a way to make it better.
  claim if (old outcomes).any(outcome => outcome.effect is :lowers(_)) {
    result[0].effect is :lowers(_)
  }

  outcomes.sort_with((a, b) => helps_more(a.effect, b.effect))
  outcomes
}
