// How much an upgrade changes the probability that the station stops.
//
// Subtracting the two probabilities would round away a change to a rare failure whenever there's
// also a common one. So this imagines both stations meeting the same luck, and adds up the cases in
// which only one of them stops.
import ./allowances
import ./diagram { Id, TooLarge }
import ./likelihood { Likelihood }
import ./side { Side }
import ./tree { Part }
import ./wide { Wide }

part proofs/comparison

pub type Amount = Wide where not it.is_zero()

pub type Effect =
  | lowers(Amount)
  | no_change
  | cancels_out  // It helps in some cases and harms in others, equally as far as rounding can tell.
  | raises(Amount)

// `error` is the most that reading the figures and the arithmetic can have moved the effect's
// amount. It's only a noticeable share of that if a part barely changes or is all but certain to
// fail, or a gain and a loss nearly cancel.
pub data Comparison { effect: Effect, error: Wide }

const one_step = wide.of(allowances.one_step)

// Whether two stations' probabilities are so far apart that `compare` has to agree with them.
fn is_clearly_below(low: Wide, high: Wide) -> Bool {
  low.times(wide.of(1.0 + allowances.clear_gap)).is_below(high)
}

// Luck is a draw for each part, from 0 up to but not including 1.
pub spec fn is_luck(luck: [Likelihood], part_count: Int) -> Bool {
  luck.size == part_count and every draw in luck { draw.is_below(likelihood.certain) }
}

// A part fails if its draw is below its chance.
pub spec fn failed_by(luck: [Likelihood], chances: [Likelihood]) -> [Part] {
  claim result.size <= chances.size
  claim every part in result { part < chances.size and part < luck.size }
  claim every part in 0..min(luck.size, chances.size) {
    result.has(part) == luck[part].is_below(chances[part])
  }

  last = chances.last() else return []
  part = chances.size - 1
  earlier = failed_by(luck, chances[..part])
  if part < luck.size and luck[part].is_below(last) { earlier + [part] } else { earlier }
}

pub spec fn stops_with(side: Side, id: Id, luck: [Likelihood]) -> Bool {
  diagram.answer(side.logic.nodes, id, failed_by(luck, side.chances))
}

// With some luck, the first diagram stops from node `a` while the second runs from `b`.
pub spec fn can_stop_alone(first: Side, a: Id, second: Side, b: Id) -> Bool {
  opaque
  any luck: List<Likelihood> {
    is_luck(luck, first.chances.size)
      and stops_with(first, a, luck)
      and not stops_with(second, b, luck)
  }
}

// What an effect has to be, given whether the upgrade ever helps and whether it ever harms.
pub spec fn Effect.agrees_with(self, can_help: Bool, can_harm: Bool) -> Bool {
  match self {
    :lowers(_) => can_help
    :no_change => not can_help and not can_harm
    :cancels_out => can_help and can_harm
    :raises(_) => can_harm
  }
}

fn are_comparable(first: Side, second: Side) -> Bool {
  first.logic.nodes[diagram.runs].part == first.chances.size
    and second.logic.nodes[diagram.runs].part == second.chances.size
    and first.chances.size == second.chances.size
}

// The two have to number their parts in the same way.
pub fn compare(before: Side, after: Side, max_entries: Size) -> Comparison {
  require are_comparable(before, after)
  claim if succeeds {
    result.effect.agrees_with(
      can_help: can_stop_alone(before, before.logic.root, after, after.logic.root),
      can_harm: can_stop_alone(after, after.logic.root, before, before.logic.root),
    )
  }

  gain = only_first_stops(before, after, max_entries)
  loss = only_first_stops(after, before, max_entries)
  in_steps = gain.value.plus(loss.value).times(one_step).times(wide.of(F64(before.chances.size)))
  Comparison {
    effect: net_effect(gain.value, loss.value),
    error: gain.error.plus(loss.error).plus(in_steps),
  }
}

// Whether `compare` would find a gain. That takes far longer, so only a close call is left to it.
pub fn is_gain(before: Side, after: Side, max_entries: Size) -> Bool {
  if is_clearly_below(after.risk, before.risk) { return true }
  if is_clearly_below(before.risk, after.risk) { return false }
  compare(before, after, max_entries).effect is :lowers(_)
}

fn net_effect(gain: Wide, loss: Wide) -> Effect {
  claim result.agrees_with(can_help: not gain.is_zero(), can_harm: not loss.is_zero())

  if gain.is_zero() and loss.is_zero() { return :no_change }

  helps = loss.is_below(gain)
  net = if helps { gain.minus(loss) } else { loss.minus(gain) }
  is_mixed = not gain.is_zero() and not loss.is_zero()
  if is_mixed and not gain.plus(loss).times(wide.of(allowances.ten_digits)).is_below(net) {
    return :cancels_out
  }

  // This makes it a proof, and not a check at run time, that the amount isn't 0.
  prove not net.is_zero()

  // Ties don't need this rounding, but the report does. Equal changes can differ in their last
  // bits, and without it a share of exactly 43.75% would be 43.8% in one row and 43.7% in the next.
  if helps { :lowers(net.rounded()) } else { :raises(net.rounded()) }
}

// `error` is what comes of subtracting each changed part's two rounded probabilities, and of parts
// that are likely to fail.
type Estimate { value: Wide, error: Wide = wide.zero }

fn Estimate.add_product(edit self, a: Estimate, b: Estimate) {
  claim @value.is_zero() == ((old @value).is_zero() and (a.value.is_zero() or b.value.is_zero()))

  @value = @value.plus(a.value.times(b.value))
  if not b.error.is_zero() { @error = @error.plus(a.value.times(b.error)) }
  if not a.error.is_zero() { @error = @error.plus(a.error.times(b.value)) }
}

// The probabilities of what a draw can do to a part's two versions. Whenever the better one fails,
// so does the worse.
type Weights { both_fail: Estimate, only_worse_fails: Estimate, both_work: Estimate }

// A weight is 0 just if no draw has that result.
spec fn Weights.fit(self, p: Likelihood, q: Likelihood) -> Bool {
  @both_fail.value.is_zero() == (p == likelihood.impossible or q == likelihood.impossible)
    and @only_worse_fails.value.is_zero() == (p == q)
    and @both_work.value.is_zero() == (p == likelihood.certain or q == likelihood.certain)
}

fn weights_for(part: Int, first: Side, second: Side) -> Weights {
  claim result.fit(first.chances[part], second.chances[part])

  (p, q) = (first.chances[part], second.chances[part])
  p_error = first.design.models[part].error_in_working(p)
  q_error = second.design.models[part].error_in_working(q)
  (better, worse, worse_error) = if q.is_below(p) { (q, p, p_error) } else { (p, q, q_error) }
  gap_error = p.kept().plus(q.kept()).times(one_step).plus(p_error).plus(q_error)
  Weights {
    both_fail: Estimate { value: better.of_failing() },
    only_worse_fails: Estimate { value: worse.minus(better), error: gap_error },
    both_work: Estimate { value: likelihood.certain.minus(worse), error: worse_error },
  }
}

fn only_first_stops(first: Side, second: Side, max_entries: Size) -> Estimate {
  proved require are_comparable(first, second)
  claim if succeeds {
    result.value.is_zero() != can_stop_alone(first, first.logic.root, second, second.logic.root)
  }

  weights = List.filled_by(first.chances.size, part => weights_for(part, first, second))
  var walk = Walk { first, second, weights, max_entries }
  walk.only_first_stops(first.logic.root, second.logic.root)
}

type Walk {
  first: read Side,
  second: read Side,
  weights: List<Weights>,
  known: Map<(Id, Id), Estimate> = Map(),
  max_entries: Size,
}
  claim are_comparable(@first, @second) and @weights.size == @first.chances.size
  claim every part, weights in @weights { weights.fit(@first.chances[part], @second.chances[part]) }
  claim every (a, b), found in @known {
    found.value.is_zero() != can_stop_alone(@first, a, @second, b)
  }

// Returns the probability that the first diagram stops from node `a`, and the second runs from `b`.
fn Walk.only_first_stops(edit self, a: Id, b: Id) -> Estimate {
  claim identical(@first, old @first) and identical(@second, old @second)
  claim if succeeds {
    result.value.is_zero() != can_stop_alone(@first, a, @second, b)
  }

  proof at_the_ends(@first, a, @second, b)
  if a == diagram.runs or b == diagram.stops { return Estimate { value: wide.zero } }
  if a == diagram.stops and b == diagram.runs { return Estimate { value: wide.one } }
  if @known.get((a, b)) is some(found) { return found }

  part = min(@first.logic.nodes[a].part, @second.logic.nodes[b].part)
  (a_working, a_failed) = diagram.branches(@first.logic.nodes, a, part)
  (b_working, b_failed) = diagram.branches(@second.logic.nodes, b, part)
  is_first_worse = @second.chances[part].is_below(@first.chances[part])
  if_only_worse = if is_first_worse { (a_failed, b_working) } else { (a_working, b_failed) }

  proof by_one_draw(@first, a, @second, b, part)
  var total = Estimate { value: wide.zero }
  for (weight, (next_a, next_b)) in [
    (@weights[part].both_fail, (a_failed, b_failed)),
    (@weights[part].only_worse_fails, if_only_worse),
    (@weights[part].both_work, (a_working, b_working)),
  ] {
    if not weight.value.is_zero() { total.add_product(weight, @only_first_stops(next_a, next_b)) }
  }

  if @known.size >= @max_entries { fail TooLarge.too_many_entries }
  @known[(a, b)] = total
  total
}
