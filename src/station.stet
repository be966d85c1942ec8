// A station whose definitions fit together, and the designs that can be built from it.
import ./design { Design, is_design_of }
import ./mistakes
import ./notation { Definition, Document, Proposal }
import ./ordering { WrittenOrder }
import ./schematic { Outline, Schematic, in_force, is_outline_of }

pub data Upgrade { title: Text, design: Design }

// The name isn't that of a part of the present station, so it can't be down.
pub data NotAPart { name: Text }

// A part has the same number in every design, which is its position in `part_names`. An upgrade's
// design is as large as the whole station, so it's built when it's needed, and isn't kept.
pub type Station {
  pub readonly document: Document,
  pub readonly part_names: List<Text>,
  // These names have failed in every design, however it defines them.
  pub readonly down: Set<Text>,
  pub readonly present: Design,
}
  claim @part_names.all_distinct(name => name)
  claim is_design_of(@present, @part_names, @down, @document.top, @document.definitions)
  claim notation.define_names_once(@document.proposals)

pub spec fn is_upgrade_of(upgrade: Upgrade, station: Station, proposal: Proposal) -> Bool {
  definitions = in_force(station.document.definitions, proposal.definitions)
  upgrade.title == proposal.title.text
    and is_design_of(
      upgrade.design, station.part_names, station.down, station.document.top, definitions,
    )
}

pub fn read(text: Str) -> Station {
  claim if succeeds { result.down.is_empty() }
  claim if succeeds {
    any notation.parse(parsed) returned statements {
      parsed == text and identical(result.document, statements)
    }
  }

  document = notation.parse(text)
  as_built = mistakes.check_present(document)
  var order = WrittenOrder.new(schematic.part_names_in(as_built))
  mistakes.check_upgrades(document, upgraded => order.add(schematic.part_names_in(upgraded)))
  Station.new(document, as_built, order.names(), down: Set())
}

// Numbers the parts in this order, which has to have them all, and builds the present design.
fn Station.new(
  take document: Document,
  as_built: Outline,
  order: [Text],
  take down: Set<Text>,
) -> Station {
  proved require is_outline_of(as_built, document.top, document.definitions)
  proved require notation.define_names_once(document.proposals)

  numbers = Set.of(order)
  present = Design.of(as_built, numbers, down)
  part_names = numbers.keys()
  proof design.numbering_keeps_meaning(present, as_built, part_names, down, document, [])
  Station { document, part_names, down, present }
}

// Returns the station with just these parts down for repair.
pub fn Station.with_down(take self, names: [Text]) -> Station {
  claim if succeeds {
    identical(result.document, old @document)
      and result.part_names == old @part_names
      and every name: Text { result.down.has(name) == names.has(name) }
  }

  claim if succeeds and names.is_empty() and (old @down).is_empty() { identical(result, old self) }

  down = Set.of(names)
  if down == @down { return self }

  as_built = @present_outline()
  for name in names {
    if as_built.get(name)?.body is not some(:part(_)) { fail NotAPart { name } }
  }

  Station.new(take @document, as_built, @part_names, down)
}

// The two differ at most in how their parts are numbered.
pub spec fn is_same_station(a: Station, b: Station) -> Bool {
  identical(a.document, b.document) and identical(a.down, b.down)
}

// Returns the station with its parts numbered in this order, which has to have them all.
pub fn Station.renumbered(self, order: [Text]) -> Station {
  claim is_same_station(result, self)

  Station.new(@document, @present_outline(), order, @down)
}

// Builds the design for the document's proposal at this position.
pub fn Station.upgrade(self, at: Size) -> Upgrade {
  require at < @document.proposals.size
  claim is_upgrade_of(result, self, @document.proposals[at])

  @combined(@document.proposals[at]) else panic("every upgrade was checked when it was read")
}

// Builds the design for a proposal that's made of one or more of the document's. Some of its
// definitions may go unused. Returns none if the top event would depend on a loop of gates once
// every part is back.
pub fn Station.combined(self, proposal: Proposal) -> Upgrade? {
  proved require proposal.definitions.all_distinct(it => it.name.text)
  claim if result is some(upgrade) { is_upgrade_of(upgrade, self, proposal) }

  own = proposal.definitions
  changed = try @outline_with(own)
  upgraded = Design.of(changed, Set.of(@part_names), @down)
  proof design.numbering_keeps_meaning(upgraded, changed, @part_names, @down, @document, own)
  Upgrade { title: proposal.title.text, design: upgraded }
}

fn Station.present_outline(self) -> Outline {
  claim is_outline_of(result, @document.top, @document.definitions)

  @outline_with([]) else panic("the present station has no loop")
}

// Returns none if the top event would depend on a loop of gates once every part is back.
fn Station.outline_with(self, own: [Definition]) -> Outline? {
  proved require own.all_distinct(it => it.name.text)
  claim if result is some(used) {
    is_outline_of(used, @document.top, in_force(@document.definitions, own))
  }

  {
    whole = Schematic.new(@document.definitions, own)
    if whole.has_loop_below(@document.top) { return none }
    whole.outline(@document.top, @down)
  } catch schematic.Undefined(_) {
    panic("each name was checked when it was read")
  }
}
