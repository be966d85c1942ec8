// Upgrades that can't be made together, because they define one name differently.
import ./notation { Body, Name, Proposal }

// The upgrades' titles, and the first name in ASCII order that they define differently.
pub data Pair { first: Text, second: Text, name: Text }

// For two parts, this is all that's known if the C library can't be trusted.
pub spec fn may_be_alike(a: Body, b: Body) -> Bool {
  opaque
  match (a, b) {
    (:part(model), :part(other)) => model.is_like(other)
    (:gate(needed, inputs), :gate(other_needed, others)) => needed == other_needed
      and (every input in inputs { others.any(other => other.text == input.text) })
      and every other in others { inputs.any(input => input.text == other.text) }
    else => false
  }
}

pub spec fn can_combine(a: Proposal, b: Proposal) -> Bool {
  opaque
  every ours in a.definitions {
    every theirs in b.definitions {
      if ours.name.text == theirs.name.text { may_be_alike(ours.body, theirs.body) }
    }
  }
}

// Lists every pair, in the file's order.
pub fn among(proposals: [Proposal]) -> List<Pair> {
  var pairs = List<Pair>()
  for at, first in proposals {
    for second in proposals[at + 1..] {
      if first_difference(first, second) is some(name) {
        pairs.push(Pair { first: first.title.text, second: second.title.text, name })
      }
    }
  }

  pairs
}

// Returns the first name in ASCII order that the two define differently.
pub fn first_difference(a: Proposal, b: Proposal) -> Text? {
  claim if succeeds and result is none and b.definitions.all_distinct(it => it.name.text) {
    can_combine(a, b) and can_combine(b, a)
  }

  names = Set.of(b.definitions.map(it => it.name.text))
  var differing = List<Text>()
  for done, ours in a.definitions {
    invariant if differing.is_empty() and b.definitions.all_distinct(it => it.name.text) {
      every earlier in a.definitions[..done] {
        every theirs in b.definitions {
          if earlier.name.text == theirs.name.text {
            may_be_alike(earlier.body, theirs.body) and may_be_alike(theirs.body, earlier.body)
          }
        }
      }
    }

    at = names.position(ours.name.text) else continue
    if not are_alike(ours.body, b.definitions[at].body) { differing.push(ours.name.text) }
  }

  differing.min()
}

fn are_alike(a: Body, b: Body) -> Bool {
  claim if succeeds and result { may_be_alike(a, b) and may_be_alike(b, a) }

  match (a, b) {
    (:part(model), :part(other)) => model.restates(other)
    (:gate(needed, inputs), :gate(other_needed, others)) =>
      needed == other_needed and texts_of(inputs) == texts_of(others)
    else => false
  }
}

fn texts_of(names: [Name]) -> Set<Text> { Set.of(names.map(name => name.text)) }
