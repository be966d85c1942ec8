// How much an upgrade changes the probability that the station stops.
//
// Subtracting the two probabilities would round away a change to a rare failure whenever there's
// also a common one. So this imagines both stations meeting the same luck, and adds up the cases in
// which only one of them stops.
import ./diagram { Diagram, Id, TooLarge }
import ./wide { Wide }

// Two stations that are compared have to number their parts in the same way.
pub data Side { logic: read Diagram, chances: [Wide] }

pub type Effect =
  | lowers(Wide)
  | no_change
  | cancels_out  // It helps in some cases and harms in others, equally as far as rounding can tell.
  | raises(Wide)

// A gain and a loss that differ by no more than this share of their sum cancel out. Each is only
// rounded a few times for each part, so its error is smaller even with the most parts allowed.
const tolerance = 1e-10

pub fn effect(before: Side, after: Side, max_entries: Size) -> Effect {
  gain = only_first_stops(before, after, max_entries)
  loss = only_first_stops(after, before, max_entries)
  if gain.is_zero() and loss.is_zero() { return :no_change }

  is_gain = loss.is_below(gain)
  net = if is_gain { gain.minus(loss) } else { loss.minus(gain) }
  if not gain.plus(loss).times(wide.of(tolerance)).is_below(net) { return :cancels_out }
  if is_gain { :lowers(net.rounded()) } else { :raises(net.rounded()) }
}

fn only_first_stops(first: Side, second: Side, max_entries: Size) -> Wide {
  var walk = Walk { first, second, max_entries }
  walk.only_first_stops(first.logic.root, second.logic.root)
}

type Walk { first: Side, second: Side, known: Map<(Id, Id), Wide> = Map(), max_entries: Size }

// Returns the probability that the first diagram stops from node `a`, and the second runs from `b`.
fn Walk.only_first_stops(edit self, a: Id, b: Id) -> Wide {
  if a == diagram.runs or b == diagram.stops { return wide.zero }
  if a == diagram.stops and b == diagram.runs { return wide.one }
  if @known.get((a, b)) is some(value) { return value }

  part = min(@first.logic.nodes[a].part, @second.logic.nodes[b].part)
  (a_working, a_failed) = diagram.branches(@first.logic.nodes, a, part)
  (b_working, b_failed) = diagram.branches(@second.logic.nodes, b, part)

  // Whenever the better version of the part fails, so does the worse.
  p = @first.chances[part]
  q = @second.chances[part]
  (better, worse, if_only_worse) = if q.is_below(p) {
    (q, p, (a_failed, b_working))
  } else {
    (p, q, (a_working, b_failed))
  }

  var total = wide.zero
  for (weight, (next_a, next_b)) in [
    (better, (a_failed, b_failed)),
    (worse.minus(better), if_only_worse),
    (wide.one.minus(worse), (a_working, b_working)),
  ] {
    if not weight.is_zero() {
      total = total.plus(weight.times(@only_first_stops(next_a, next_b)))
    }
  }

  if @known.size >= @max_entries { fail TooLarge.too_many_entries }
  @known[(a, b)] = total
  total
}
