// The logic of a fault tree, with numbers in place of names.

// A part's number. A decision diagram asks about parts in the order of their numbers.
pub type Part = Size

pub type Event =
  | fault(Part)
  | down  // A part that's down for repair. It has already failed, so this always occurs.
  | gate(needed: Size, inputs: List<Size>)  // At least `needed` of these earlier events occur.

// The last event is the top one: the station stops pumping.
pub type Tree { pub readonly part_count: Size, pub readonly events: List<Event> }
  claim @events.size > 0
  claim every at, event in @events { event.fits(at, @part_count) }

pub fn Event.fits(self, position: Int, part_count: Size) -> Bool {
  match self {
    :fault(part) => part < part_count
    :down => true
    :gate(needed, inputs) => 1 <= needed <= inputs.size and inputs.all(input => input < position)
  }
}

pub fn Tree.new(part_count: Size, take events: List<Event>) -> Tree {
  require events.size > 0
  require every at, event in events { event.fits(at, part_count) }

  Tree { part_count, events }
}

// What an event means, given which of the earlier ones occur. A part is either in `failed` or
// not, however many events name it.
pub spec fn occurs(event: Event, earlier: [Bool], failed: [Part]) -> Bool {
  match event {
    :fault(part) => failed.has(part)
    :down => true
    :gate(needed, inputs) => inputs.count(input => earlier.get(input) == true) >= needed
  }
}

// Whether each event occurs.
pub spec fn outcomes(events: [Event], failed: [Part]) -> [Bool] {
  claim result.size == events.size

  last = events.last() else return []
  earlier = outcomes(events[..events.size - 1], failed)
  earlier + [occurs(last, earlier, failed)]
}

pub spec fn stops(tree: Tree, failed: [Part]) -> Bool {
  outcomes(tree.events, failed).last() == true
}

// These faults stop the station, and no longer do if any one of them is removed.
pub spec fn is_minimal_cut(tree: Tree, faults: [Part]) -> Bool {
  stops(tree, faults)
    and every removed in faults { not stops(tree, faults.filter(part => part != removed)) }
}

// A set of faults has just one such spelling, so two of them are the same set only if they're
// equal.
pub spec fn is_rising(faults: [Part]) -> Bool {
  every j in 0..faults.size {
    every i in 0..j { faults[i] < faults[j] }
  }
}

pub spec fn is_combination(tree: Tree, faults: [Part]) -> Bool {
  is_rising(faults) and is_minimal_cut(tree, faults)
}

// The list has each of the tree's combinations once, and nothing else.
pub spec fn are_all_combinations(tree: Tree, all: [[Part]]) -> Bool {
  all.all_distinct(faults => faults)
    and (every faults in all { is_combination(tree, faults) })
    and every faults: List<Part> {
      if is_combination(tree, faults) { all.has(faults) }
    }
}

// One more fault never starts a station that has stopped.
pub proof fn faults_never_help(events: [Event], some_faults: [Part], more_faults: [Part]) {
  require every part in some_faults { more_faults.has(part) }
  claim every at in 0..events.size {
    if outcomes(events, some_faults)[at] { outcomes(events, more_faults)[at] }
  }

  if events.size > 0 {
    faults_never_help(events[..events.size - 1], some_faults, more_faults)
  }
}

// A fault that no event names makes no difference, so it's in no minimal cut.
pub proof fn cuts_have_named_faults(tree: Tree, faults: [Part], part: Part) {
  require is_minimal_cut(tree, faults), faults.has(part)
  claim tree.events.has(:fault(part))

  if not tree.events.has(:fault(part)) { unnamed_fault_is_ignored(tree.events, faults, part) }
}

proof fn unnamed_fault_is_ignored(events: [Event], faults: [Part], removed: Part) {
  require not events.has(:fault(removed))
  claim outcomes(events, faults.filter(part => part != removed)) == outcomes(events, faults)

  if events.size > 0 {
    unnamed_fault_is_ignored(events[..events.size - 1], faults, removed)
  }
}

pub fn Tree.is_stopped_by(self, failed: [Part]) -> Bool {
  claim result == stops(self, failed)

  var is_failed = List.filled(@part_count, false)
  for at, part in failed {
    invariant every other, value in is_failed { value == failed[..at].has(other) }

    is_failed[part] = true
  }

  var occurred = List<Bool>()
  for at, event in @events {
    invariant occurred == outcomes(@events[..at], failed)

    occurred.push(match event {
      :fault(part) => is_failed[part]
      :down => true
      :gate(needed, inputs) => inputs.count(input => occurred[input]) >= needed
    })
  }

  occurred[@events.size - 1]
}

pub fn Tree.has_minimal_cut(self, faults: [Part]) -> Bool {
  claim result == is_minimal_cut(self, faults)

  if not @is_stopped_by(faults) { return false }
  for removed in faults {
    if @is_stopped_by(faults.filter(part => part != removed)) { return false }
  }

  true
}

pub fn Tree.has_combination(self, faults: [Part]) -> Bool {
  claim result == is_combination(self, faults)

  for at in 1..faults.size {
    if faults[at - 1] >= faults[at] { return false }
  }

  @has_minimal_cut(faults)
}
