// Checks that a document's definitions fit together, and turns them into numbered fault trees.
import ./failure_model { FailureModel }
import ./mistakes
import ./notation { Definition, Document, Name, Proposal }
import ./ordering { WrittenOrder }
import ./schematic { Outline, Schematic, in_force, is_outline_of }
import ./tree { Event, Part, Tree }

part proofs/station

// `models` has an item for each of the station's parts, including those that the tree doesn't use.
pub data Design { tree: Tree, models: List<FailureModel> }
pub data Upgrade { title: Text, design: Design }

// The name isn't that of a part of the present station, so it can't be down.
pub data NotAPart { name: Text }

// A part has the same number in every design, which is its position in `part_names`. An upgrade's
// design is as large as the whole station, so it's built when it's needed, and isn't kept.
pub type Station {
  pub readonly document: Document,
  pub readonly part_names: List<Text>,
  // These names have failed in every design, however it defines them.
  pub readonly down: Set<Text>,
  pub readonly present: Design,
}
  claim @part_names.all_distinct(name => name)
  claim is_design_of(@present, @part_names, @down, @document.top, @document.definitions)
  claim notation.define_names_once(@document.proposals)

// What a definition says, by names alone, given the names of all that occurs. A name that's down
// occurs, whatever its definition says.
pub spec fn is_obeyed(
  definition: Definition,
  occurring: [Text],
  failed: [Part],
  part_names: [Text],
  down: Set<Text>,
) -> Bool {
  if down.has(definition.name.text) { return occurring.has(definition.name.text) }
  occurring.has(definition.name.text) == match definition.body {
    :part(_) => any part in failed {
      part < part_names.size and part_names[part] == definition.name.text
    }
    :gate(needed, inputs) => inputs.count(input => occurring.has(input.text)) >= needed
  }
}

// The tree stops exactly when the definitions say that the top event occurs.
pub spec fn has_logic_of(
  design: Design,
  part_names: [Text],
  down: Set<Text>,
  top: Name,
  definitions: [Definition],
) -> Bool {
  every failed: List<Part> {
    every occurring: List<Text> {
      if definitions.all(definition => is_obeyed(definition, occurring, failed, part_names, down)) {
        tree.stops(design.tree, failed) == occurring.has(top.text)
      }
    }
  }
}

// Each part that the tree uses has the failure model that's defined under its name.
pub spec fn has_models_of(design: Design, part_names: [Text], definitions: [Definition]) -> Bool {
  design.models.size == part_names.size
    and design.tree.part_count == part_names.size
    and every event in design.tree.events {
      if event is :fault(part) {
        any definition in definitions {
          definition.name.text == part_names[part]
            and definition.body is :part(model)
            and identical(model, design.models[part])
        }
      }
    }
}

// No part that's down is left in the tree as a fault that may or may not happen.
pub spec fn has_no_fault_in(design: Design, part_names: [Text], down: Set<Text>) -> Bool {
  every event in design.tree.events {
    if event is :fault(part) { part < part_names.size and not down.has(part_names[part]) }
  }
}

pub spec fn is_design_of(
  design: Design,
  part_names: [Text],
  down: Set<Text>,
  top: Name,
  definitions: [Definition],
) -> Bool {
  opaque
  definitions.all_distinct(definition => definition.name.text)
    and has_logic_of(design, part_names, down, top, definitions)
    and has_models_of(design, part_names, definitions)
    and has_no_fault_in(design, part_names, down)
}

pub spec fn is_upgrade_of(upgrade: Upgrade, station: Station, proposal: Proposal) -> Bool {
  definitions = in_force(station.document.definitions, proposal.definitions)
  upgrade.title == proposal.title.text
    and is_design_of(
      upgrade.design, station.part_names, station.down, station.document.top, definitions,
    )
}

pub fn read(text: Str) -> Station {
  claim if succeeds { result.down.is_empty() }
  claim if succeeds {
    any notation.parse(parsed) returned document {
      parsed == text and identical(result.document, document)
    }
  }

  station_of(notation.parse(text))
}

fn station_of(document: Document) -> Station {
  claim if succeeds {
    identical(result.document, document) and result.down.is_empty()
  }

  as_built = mistakes.check_present(document)
  var order = WrittenOrder.new(schematic.part_names_in(as_built))
  mistakes.check_upgrades(document, upgraded => order.add(schematic.part_names_in(upgraded)))
  numbers = Set.of(order.names())
  part_names = numbers.keys()
  down = Set<Text>()
  present = design(as_built, numbers, down)
  prove identical(in_force(document.definitions, []), document.definitions)
  proof numbering_keeps_meaning(present, as_built, part_names, down, document, [])
  Station { document, part_names, down, present }
}

// Returns the station with just these parts down for repair.
pub fn Station.with_down(take self, names: [Text]) -> Station {
  claim if succeeds {
    identical(result.document, old @document)
      and result.part_names == old @part_names
      and every name: Text { result.down.has(name) == names.has(name) }
  }

  claim if succeeds and names.is_empty() and (old @down).is_empty() { identical(result, old self) }

  down = Set.of(names)
  if down == @down { return self }

  as_built = @outline_with([]) else panic("the present station has no loop")
  for name in names {
    if as_built.get(name)?.body is not some(:part(_)) { fail NotAPart { name } }
  }

  present = design(as_built, Set.of(@part_names), down)
  prove identical(in_force(@document.definitions, []), @document.definitions)
  proof numbering_keeps_meaning(present, as_built, @part_names, down, @document, [])
  Station { ..self, down, present }
}

// The two differ at most in how their parts are numbered.
pub spec fn is_same_station(a: Station, b: Station) -> Bool {
  identical(a.document, b.document) and identical(a.down, b.down)
}

// Returns the station with its parts numbered in this order, which has to have them all.
pub fn Station.renumbered(self, order: [Text]) -> Station {
  claim is_same_station(result, self)

  as_built = @outline_with([]) else panic("the present station has no loop")
  numbers = Set.of(order)
  part_names = numbers.keys()
  present = design(as_built, numbers, @down)
  proof numbering_keeps_meaning(present, as_built, part_names, @down, @document, [])
  Station { ..self, part_names, present }
}

// Builds the design for the document's proposal at this position.
pub fn Station.upgrade(self, at: Size) -> Upgrade {
  require at < @document.proposals.size
  claim is_upgrade_of(result, self, @document.proposals[at])

  @combined(@document.proposals[at]) else panic("every upgrade was checked when it was read")
}

// Builds the design for a proposal that's made of one or more of the document's. Some of its
// definitions may go unused. Returns none if the top event would depend on a loop of gates once
// every part is back.
pub fn Station.combined(self, proposal: Proposal) -> Upgrade? {
  proved require proposal.definitions.all_distinct(it => it.name.text)
  claim if result is some(upgrade) { is_upgrade_of(upgrade, self, proposal) }

  own = proposal.definitions
  changed = try @outline_with(own)
  upgraded = design(changed, Set.of(@part_names), @down)
  proof numbering_keeps_meaning(upgraded, changed, @part_names, @down, @document, own)
  Upgrade { title: proposal.title.text, design: upgraded }
}

// Returns none if the top event would depend on a loop of gates once every part is back.
fn Station.outline_with(self, own: [Definition]) -> Outline? {
  proved require own.all_distinct(it => it.name.text)
  claim if result is some(used) {
    is_outline_of(used, @document.top, in_force(@document.definitions, own))
  }

  {
    whole = Schematic.new(@document.definitions, own)
    if whole.has_loop_below(@document.top) { return none }
    whole.outline(@document.top, @down)
  } catch schematic.Undefined(_) {
    panic("each name was checked when it was read")
  }
}

fn design(outline: Outline, numbers: Set<Text>, down: Set<Text>) -> Design {
  claim is_numbering_of(result, outline, numbers.keys(), down)

  var models = List.filled(numbers.size, FailureModel.demanded(0.0, 1))
  var events = List<Event>(), first_parts = List<Part>()
  for at in 0..outline.size {
    invariant models.size == numbers.size and events.size == at
    invariant every done, event in events {
      stands_for(event, done, outline, numbers.keys(), down, models)
    }

    name = outline.key_at(at)
    match outline.value_at(at).body {
      _ if down.has(name) => {
        events.push(:down)
        first_parts.push(numbers.position(name) else panic("only a part can be down"))
      }
      :part(model) => {
        part = numbers.position(name) else panic("every part has a number")
        models[part] = model
        events.push(:fault(part))
        first_parts.push(part)
      }
      :gate(needed, names) => {
        inputs = positions_in(outline, names, first_parts)
        first_parts.push(first_parts[inputs[0]])
        events.push(:gate(needed, inputs))
      }
    }
  }

  Design { tree: Tree.new(numbers.size, events), models }
}

fn positions_in(outline: Outline, names: [Name], first_parts: [Part]) -> List<Size> {
  claim are_positions_of(result, names, outline.keys())

  var inputs: List<Size> = names.map(input => {
    Size(outline.position(input.text) else panic("an outline has its gates' inputs"))
  })

  // A diagram is built most cheaply from inputs that are in the order of their parts.
  inputs.sort_by(input => first_parts[input])
  inputs
}
