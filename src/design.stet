// One version of the station, the present one or an upgraded one, with numbers in place of names.
import ./failure_model { FailureModel }
import ./notation { Definition, Document, Name }
import ./schematic { Outline, in_force, is_outline_of }
import ./tree { Event, Part, Tree }

part proofs/design

// `models` has an item for each of the station's parts, including those that the tree doesn't use.
pub data Design { tree: Tree, models: List<FailureModel> }

// What a definition says, by names alone, given the names of all that occurs. A name that's down
// occurs, whatever its definition says.
pub spec fn is_obeyed(
  definition: Definition,
  occurring: [Text],
  failed: [Part],
  part_names: [Text],
  down: Set<Text>,
) -> Bool {
  if down.has(definition.name.text) { return occurring.has(definition.name.text) }
  occurring.has(definition.name.text) == match definition.body {
    :part(_) => any part in failed {
      part < part_names.size and part_names[part] == definition.name.text
    }
    :gate(needed, inputs) => inputs.count(input => occurring.has(input.text)) >= needed
  }
}

// The tree stops exactly when the definitions say that the top event occurs.
pub spec fn has_logic_of(
  design: Design,
  part_names: [Text],
  down: Set<Text>,
  top: Name,
  definitions: [Definition],
) -> Bool {
  every failed: List<Part> {
    every occurring: List<Text> {
      if definitions.all(definition => is_obeyed(definition, occurring, failed, part_names, down)) {
        tree.stops(design.tree, failed) == occurring.has(top.text)
      }
    }
  }
}

// Each part that the tree uses has the failure model that's defined under its name.
pub spec fn has_models_of(design: Design, part_names: [Text], definitions: [Definition]) -> Bool {
  design.models.size == part_names.size
    and design.tree.part_count == part_names.size
    and every event in design.tree.events {
      if event is :fault(part) {
        any definition in definitions {
          definition.name.text == part_names[part]
            and definition.body is :part(model)
            and identical(model, design.models[part])
        }
      }
    }
}

// No part that's down is left in the tree as a fault that may or may not happen.
pub spec fn has_no_fault_in(design: Design, part_names: [Text], down: Set<Text>) -> Bool {
  every event in design.tree.events {
    if event is :fault(part) { part < part_names.size and not down.has(part_names[part]) }
  }
}

pub spec fn is_design_of(
  design: Design,
  part_names: [Text],
  down: Set<Text>,
  top: Name,
  definitions: [Definition],
) -> Bool {
  opaque
  definitions.all_distinct(definition => definition.name.text)
    and has_logic_of(design, part_names, down, top, definitions)
    and has_models_of(design, part_names, definitions)
    and has_no_fault_in(design, part_names, down)
}

// A part's number is its position in `numbers`. `numbering_keeps_meaning` takes the claim on to
// `is_design_of`.
pub fn Design.of(outline: Outline, numbers: Set<Text>, down: Set<Text>) -> Design {
  claim is_numbering_of(result, outline, numbers.keys(), down)

  var models = List.filled(numbers.size, FailureModel.demanded(0.0, 1))
  var events = List<Event>(), first_parts = List<Part>()
  for at in 0..outline.size {
    invariant models.size == numbers.size and events.size == at
    invariant every done, event in events {
      stands_for(event, done, outline, numbers.keys(), down, models)
    }

    name = outline.key_at(at)
    match outline.value_at(at).body {
      _ if down.has(name) => {
        events.push(:down)
        first_parts.push(numbers.position(name) else panic("only a part can be down"))
      }
      :part(model) => {
        part = numbers.position(name) else panic("every part has a number")
        models[part] = model
        events.push(:fault(part))
        first_parts.push(part)
      }
      :gate(needed, names) => {
        inputs = positions_in(outline, names, first_parts)
        first_parts.push(first_parts[inputs[0]])
        events.push(:gate(needed, inputs))
      }
    }
  }

  Design { tree: Tree.new(numbers.size, events), models }
}

fn positions_in(outline: Outline, names: [Name], first_parts: [Part]) -> List<Size> {
  claim are_positions_of(result, names, outline.keys())

  var inputs: List<Size> = names.map(input => {
    Size(outline.position(input.text) else panic("an outline has its gates' inputs"))
  })

  // A diagram is built most cheaply from inputs that are in the order of their parts.
  inputs.sort_by(input => first_parts[input])
  inputs
}
