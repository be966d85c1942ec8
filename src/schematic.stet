// Puts one design's definitions together, and walks them from the top event.
import ./notation { Definition, Name }
import ./wiring { Wiring }

// All the definitions that are in force, whether or not the top event depends on them. Each one's
// position is its node in the wiring.
pub type Schematic { pub readonly by_name: Map<Text, Definition>, wiring: Wiring }

// The definitions that lead to the top event, each once, and each after its inputs.
pub type Outline = Map<Text, Definition>

pub data Undefined { name: Name }

// A design's own definitions are in force, and so are the inherited ones that they don't replace.
pub spec fn in_force(inherited: [Definition], own: [Definition]) -> [Definition] {
  own + inherited.filter(old_one => not own.any(it => it.name.text == old_one.name.text))
}

pub spec fn is_among(definition: Definition, definitions: [Definition]) -> Bool {
  any other in definitions { identical(other, definition) }
}

pub spec fn are_among(by_name: Map<Text, Definition>, definitions: [Definition]) -> Bool {
  every name, definition in by_name {
    definition.name.text == name and is_among(definition, definitions)
  }
}

pub spec fn is_outline_of(outline: Outline, top: Name, definitions: [Definition]) -> Bool {
  opaque
  definitions.all_distinct(it => it.name.text)
    and are_among(outline, definitions)
    and outline.keys().last() == top.text
}

// Each of `own` replaces any inherited definition of the same name.
pub fn Schematic.new(inherited: [Definition], own: [Definition]) -> Schematic {
  claim if succeeds { are_among(result.by_name, in_force(inherited, own)) }

  var by_name = Map.of(inherited, it => (it.name.text, it))
  for at, definition in own {
    invariant every name, found in by_name {
      found.name.text == name
        and if own[..at].any(it => it.name.text == name) {
          is_among(found, own)
        } else {
          is_among(found, inherited)
        }
    }

    by_name[definition.name.text] = definition
  }

  wiring = Wiring.new(by_name.map((_, it) => it.inputs().map(input => node_of(input, by_name))))
  Schematic { by_name, wiring }
}

fn node_of(name: Name, by_name: Map<Text, Definition>) -> Int {
  by_name.position(name.text) else fail Undefined { name }
}

// Returns the names around a loop of gates, if there's one anywhere.
pub fn Schematic.first_loop(self) -> List<Name>? {
  _ = @wiring.inputs.reverse_toposort() catch cycle {
    return cycle.nodes.map(node => @by_name.value_at(node).name)
  }

  none
}

pub fn Schematic.has_loop_below(self, top: Name) -> Bool {
  loops = @wiring.inputs.cycles()
  loops.any(it => it is not none)
    and @wiring.walk_from(node_of(top, @by_name)).any(node => loops[node] is not none)
}

// The top event mustn't depend on a loop. Until it's back, a name that's down depends on nothing.
pub fn Schematic.outline(self, top: Name, down: Set<Text>) -> Outline {
  claim if succeeds {
    result.keys().last() == top.text and every name, definition in result {
      definition.name.text == name and any _, found in @by_name { identical(found, definition) }
    }
  }

  start = node_of(top, @by_name)
  reached = if down.is_empty() {
    @wiring.walk_from(start)
  } else {
    @wiring.without_inputs_of(@by_name.map((name, _) => down.has(name))).walk_from(start)
  }

  used = Map.of(reached, node => (@by_name.value_at(node).name.text, @by_name.value_at(node)))
  if used.position(top.text) != used.size - 1 { panic("the walk ends at the top event") }
  used
}

pub fn part_names_in(outline: Outline) -> List<Text> {
  outline.filter_map((name, definition) => if definition.body is :part(_) { name } else { none })
}
