// Checks that a document's definitions fit together, and turns them into numbered fault trees.
import graph { Graph }
import ./failure_model { FailureModel }
import ./notation { Definition, Mistake, Name }
import ./tree { Event, Part, Tree }

// `models` has an item for each of the station's parts, including those that the tree doesn't use.
pub data Design { tree: Tree, models: List<FailureModel> }
pub data Upgrade { title: Text, design: Design }

// A part has the same number in every design, which is its position in `part_names`.
pub data Station { part_names: List<Text>, present: Design, upgrades: List<Upgrade> }

// The definitions that lead to the top event, each once, and each after its inputs.
type Outline = Map<Text, Definition>

pub fn read(text: Str) -> Station {
  document = notation.parse(text)
  present = outline(document.top, inherited: [], document.definitions)

  var proposed = Map<Text, Outline>()
  for proposal in document.proposals {
    title = proposal.title
    if proposed.has(title.text) { fail mistake(title, "is the title of two upgrades") }
    proposed[title.text] = outline(document.top, document.definitions, proposal.definitions)
  }

  part_names = order_parts(present, proposed.values())
  numbers = Set.of(part_names)
  upgrades = proposed.map((title, changed) => Upgrade { title, design: design(changed, numbers) })
  Station { part_names, present: design(present, numbers), upgrades }
}

fn mistake(name: Name, problem: Str) -> Mistake {
  Mistake { offset: name.offset, message: "{name.text} {problem}" }
}

fn inputs_of(definition: Definition) -> [Name] {
  match definition.body {
    :part(_) => []
    :gate(_, inputs) => inputs
  }
}

// Each of `own` replaces any inherited definition of the same name, and has to be used.
fn outline(top: Name, inherited: [Definition], own: [Definition]) -> Outline {
  var by_name = Map.of(inherited, it => (it.name.text, it)), own_names = Set<Text>()
  for definition in own {
    if not own_names.add(definition.name.text) { fail mistake(definition.name, "is defined twice") }
    by_name[definition.name.text] = definition
  }

  definitions = by_name.values()
  uses_of = Graph.of_lists(definitions.map(definition => {
    var inputs = inputs_of(definition).map(input => position_of(input, by_name))

    // With a gate's own parts ahead of its sub-gates' parts, a chain of gates gives a small
    // diagram.
    inputs.sort_by(input => definitions[input].body is not :part(_))
    inputs
  }))

  _ = uses_of.reverse_toposort() catch cycle {
    names = (cycle.nodes + cycle.nodes[..1]).map(node => definitions[node].name)
    fail mistake(names[0], "depends on itself: {names.map(name => name.text).join(" -> ")}")
  }

  reached = uses_of.postorder([position_of(top, by_name)])
  used = Map.of(reached, node => (definitions[node].name.text, definitions[node]))
  if own.first_where(definition => not used.has(definition.name.text)) is some(unused) {
    fail mistake(unused.name, "doesn't lead to the top event, {top.text}")
  }

  used
}

fn position_of(name: Name, definitions: Map<Text, Definition>) -> Int {
  definitions.position(name.text) else fail mistake(name, "isn't defined")
}

fn part_names_in(outline: Outline) -> List<Text> {
  outline.filter_map((name, definition) => if definition.body is :part(_) { name } else { none })
}

// Lists the parts as a depth-first walk meets them, which keeps related parts close and so keeps
// diagrams small. A part that an upgrade adds goes after the present part that it follows there.
fn order_parts(present: Outline, proposed: [Outline]) -> List<Text> {
  present_parts = Set.of(part_names_in(present))
  var places = Map<Text, Int>()
  for outline in [present] + proposed {
    var place = -1
    for name in part_names_in(outline) {
      place = present_parts.position(name) else place
      if not places.has(name) { places[name] = place }
    }
  }

  places.entry_list().sorted_by(entry => entry.value).map(entry => entry.key)
}

fn design(outline: Outline, numbers: Set<Text>) -> Design {
  var models = List.filled(numbers.size, FailureModel.demanded(0.0, 1))
  var events = List<Event>(), first_parts = List<Part>()
  for name, definition in outline {
    match definition.body {
      :part(model) => {
        part = numbers.position(name) else panic("every part has a number")
        models[part] = model
        events.push(:fault(part))
        first_parts.push(part)
      }
      :gate(needed, names) => {
        var inputs: List<Size> = names.map(input => {
          Size(outline.position(input.text) else panic("an outline has its gates' inputs"))
        })

        // A diagram is built most cheaply from inputs that are in the order of their parts.
        inputs.sort_by(input => first_parts[input])
        first_parts.push(first_parts[inputs[0]])
        events.push(:gate(needed, inputs))
      }
    }
  }

  Design { tree: Tree.new(numbers.size, events), models }
}
