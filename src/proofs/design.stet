// Why numbering a design's names doesn't change what its definitions say.
part of design

// The positions may be in any order, which makes no difference to how many occur.
spec fn are_positions_of(inputs: [Size], names: [Name], keys: [Text]) -> Bool {
  opaque
  every occurring: List<Text> {
    inputs.count(input => input < keys.size and occurring.has(keys[input]))
      == names.count(name => occurring.has(name.text))
  }
}

// The event is what the outline has at this position.
spec fn stands_for(
  event: Event,
  at: Int,
  outline: Outline,
  part_names: [Text],
  down: Set<Text>,
  models: [FailureModel],
) -> Bool {
  0 <= at < outline.size and match outline.entry_list()[at].value.body {
    _ if down.has(outline.keys()[at]) => event is :down
    :part(model) => event is :fault(part)
      and part < part_names.size
      and part < models.size
      and part_names[part] == outline.keys()[at]
      and identical(models[part], model)
    :gate(needed, names) => event is :gate(count, inputs)
      and count == needed
      and are_positions_of(inputs, names, outline.keys())
  }
}

pub spec fn is_numbering_of(
  design: Design,
  outline: Outline,
  part_names: [Text],
  down: Set<Text>,
) -> Bool {
  opaque
  design.models.size == part_names.size
    and design.tree.part_count == part_names.size
    and design.tree.events.size == outline.size
    and every at, event in design.tree.events {
      stands_for(event, at, outline, part_names, down, design.models)
    }
}

pub proof fn numbering_keeps_meaning(
  design: Design,
  outline: Outline,
  part_names: [Text],
  down: Set<Text>,
  document: Document,
  own: [Definition],
) {
  require part_names.all_distinct(name => name), is_numbering_of(design, outline, part_names, down)
  require is_outline_of(outline, document.top, in_force(document.definitions, own))
  claim is_design_of(design, part_names, down, document.top, in_force(document.definitions, own))

  definitions = in_force(document.definitions, own)
  prove every failed: List<Part> {
    every occurring: List<Text> {
      if definitions.all(definition => is_obeyed(definition, occurring, failed, part_names, down)) {
        tree.stops(design.tree, failed) == occurring.has(document.top.text)
      }
    }
  } by {
    events_occur_by_name(design, outline, part_names, down, failed, occurring, outline.size)
  }
}

proof fn events_occur_by_name(
  design: Design,
  outline: Outline,
  part_names: [Text],
  down: Set<Text>,
  failed: List<Part>,
  occurring: List<Text>,
  count: Size,
) {
  decreases count
  require part_names.all_distinct(name => name), is_numbering_of(design, outline, part_names, down)
  require count <= outline.size, design.tree.events.size == outline.size
  require every name, definition in outline {
    definition.name.text == name and is_obeyed(definition, occurring, failed, part_names, down)
  }

  claim every at in 0..count {
    tree.outcomes(design.tree.events[..count], failed)[at] == occurring.has(outline.keys()[at])
  }

  if count > 0 {
    events_occur_by_name(design, outline, part_names, down, failed, occurring, count - 1)
    earlier = tree.outcomes(design.tree.events[..count - 1], failed)
    event = design.tree.events[count - 1]
    keys = outline.keys()

    // The last event stands for a definition.
    prove stands_for(event, count - 1, outline, part_names, down, design.models)

    // That definition is obeyed.
    prove is_obeyed(outline.entry_list()[count - 1].value, occurring, failed, part_names, down)

    // A gate's inputs come earlier, so they already occur as their names do.
    if event is :gate(_, inputs) {
      count_same(
        inputs,
        input => earlier.get(input) == true,
        input => input < keys.size and occurring.has(keys[input]),
      )
    }

    // So the event occurs as its name does.
    prove tree.occurs(event, earlier, failed) == occurring.has(keys[count - 1])
  }
}
