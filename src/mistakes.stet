// Finds the mistakes in how a document's statements fit together, and words them. It checks the
// file as it's written, with nothing down.
import ./notation { Definition, Document, Mistake, Name, Proposal }
import ./schematic { Outline, Schematic }

// The names around a loop of gates. Its message depends on whose loop it is.
data Loop { names: List<Name> }

pub fn check_present(document: Document) -> Outline {
  claim if succeeds {
    schematic.is_outline_of(result, document.top, document.definitions)
  }

  check_design(document.top, inherited: [], document.definitions) catch Loop(found) {
    fail mistake(found.names[0], "depends on itself: {path_around(found.names, 0)}")
  }
}

// Hands over each upgrade's outline in turn, since together they could be far larger than the file.
pub fn check_upgrades(document: Document, handle: fn(Outline)) {
  proved require document.definitions.all_distinct(it => it.name.text)
  claim if succeeds { notation.define_names_once(document.proposals) }

  var titles = Set<Text>()
  for proposal in document.proposals {
    if not titles.add(proposal.title.text) {
      fail mistake(proposal.title, "is the title of two upgrades")
    }

    used = check_design(
      document.top, document.definitions, proposal.definitions,
    ) catch Loop(found) {
      fail loop_made_by(proposal, found.names)
    }

    handle(used)
  }
}

// An upgrade only needs a cost if there's a budget.
pub fn check_costs(proposals: [Proposal]) {
  claim succeeds == notation.have_costs(proposals)

  if proposals.first_where(proposal => proposal.cost is none) is some(unpriced) {
    fail mistake(unpriced.title, "has no cost, which --budget needs")
  }
}

// A design's own definitions all have to be used, but those that it inherits needn't be.
fn check_design(top: Name, inherited: [Definition], own: [Definition]) -> Outline {
  proved require inherited.all_distinct(it => it.name.text)
  claim if succeeds { own.all_distinct(it => it.name.text) }
  claim if succeeds {
    schematic.is_outline_of(result, top, schematic.in_force(inherited, own))
  }

  check_defined_once(own)
  used = {
    whole = Schematic.new(inherited, own)
    if whole.first_loop() is some(names) { fail Loop { names } }
    whole.outline(top, down: Set())
  } catch schematic.Undefined(missing) {
    fail mistake(missing.name, "isn't defined")
  }

  if own.first_where(definition => not used.has(definition.name.text)) is some(unused) {
    fail mistake(unused.name, "doesn't lead to the top event, {top.text}")
  }

  used
}

fn check_defined_once(definitions: [Definition]) {
  claim succeeds == definitions.all_distinct(it => it.name.text)

  var names = Set<Text>()
  for at, definition in definitions {
    invariant every name: Text {
      names.has(name) == definitions[..at].any(it => it.name.text == name)
    }

    if not names.add(definition.name.text) { fail mistake(definition.name, "is defined twice") }
  }
}

// An upgrade's loop is listed from the first of its own definitions that's on it.
fn loop_made_by(upgrade: Proposal, names: [Name]) -> Mistake {
  on_loop = Set.of(names.map(name => name.text))
  start = upgrade.definitions.filter_map(it => on_loop.position(it.name.text)).first()
    else panic("the present station has no loop")
  path = path_around(names, start)
  mistake(names[start], "depends on itself in the upgrade \"{upgrade.title.text}\": {path}")
}

fn path_around(names: [Name], start: Size) -> Text {
  (names[start..] + names[..start + 1]).map(name => name.text).join(" -> ")
}

fn mistake(name: Name, problem: Str) -> Mistake {
  Mistake { offset: name.offset, message: "{name.text} {problem}" }
}
