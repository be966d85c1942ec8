// Small random trees, and slow, obvious answers about them that use none of the program's logic.
import random { Rng }
import ./tree { Event, Part, Tree }

// Gates take their inputs from all the earlier events, so parts and gates are often shared.
pub fn random_tree(edit rng: Rng, part_count: Size) -> Tree {
  var events = List.filled_by(part_count, part => Event.fault(part))
  for _ in 0..1 + rng.below(6) {
    earlier = List.filled_by(events.size, at => Size(at))
    inputs = rng.sample(earlier, 1 + rng.below(min(earlier.size, 5)))
    events.push(:gate(1 + rng.below(inputs.size), inputs))
  }

  Tree.new(part_count, events)
}

// The same tree, with these parts down for repair.
pub fn with_down(sample: Tree, down: [Part]) -> Tree {
  Tree.new(sample.part_count, sample.events.map(event => {
    if event is :fault(part) and down.has(part) { Event.down } else { event }
  }))
}

// Every combination of failed parts.
pub fn all_states(part_count: Size) -> List<List<Part>> {
  var states: List<List<Part>> = [[]]
  for part in 0..part_count { states = states + states.map(state => state + [Part(part)]) }
  states
}

pub fn stops_slowly(sample: Tree, failed: [Part]) -> Bool {
  occurs_slowly(sample.events, sample.events.size - 1, failed)
}

fn occurs_slowly(events: [Event], at: Int, failed: [Part]) -> Bool {
  match events[at] {
    :fault(part) => failed.has(part)
    :down => true
    :gate(needed, inputs) => inputs.count(input => occurs_slowly(events, input, failed)) >= needed
  }
}

// A single gate over parts 0 to `count` − 1.
pub fn vote(needed: Size, count: Size) -> Tree {
  gate = Event.gate(needed, List.filled_by(count, part => Size(part)))
  Tree.new(count, List.filled_by(count, part => Event.fault(part)) + [gate])
}

pub fn random_chances(edit rng: Rng, part_count: Size) -> List<F64> {
  usual = [0.0, 1.0, 0.5, 0.1, 0.1, 1e-3, 1e-9, 1e-30]
  List.filled_by(part_count, _ => usual.get(rng.below(usual.size + 4)) else rng.float())
}

// Adds up the probabilities of all the states in which the station stops.
pub fn probability_slowly(sample: Tree, chances: [F64]) -> F64 {
  var total = 0.0
  for failed in all_states(sample.part_count) {
    var product = 1.0
    for part, chance in chances {
      product *= if failed.has(part) { chance } else { 1.0 - chance }
    }

    if stops_slowly(sample, failed) { total += product }
  }

  total
}

// The states that stop the station and contain no other state that does, in sorted order.
pub fn minimal_cuts_slowly(sample: Tree) -> List<List<Part>> {
  cuts = all_states(sample.part_count).filter(failed => stops_slowly(sample, failed))
  cuts.filter(cut => cuts.count(other => other.all(part => cut.has(part))) == 1).sorted()
}
