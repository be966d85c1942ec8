import random
import ./helpers { two_trains }
import ./samples

test "a part that two gates name is one part" {
  station = read(two_trains)
  expect station.part_names == ["pump_a", "board", "pump_b"]
  expect station.present.models == [:demanded(0.1, 1), :demanded(0.01, 1), :demanded(0.2, 1)]
  expect station.present.tree.is_stopped_by([1]) and not station.present.tree.is_stopped_by([0])
}

test "the top event can be a part" {
  expect read("top a part a = chance 1").present.tree.events == [:fault(0)]
}

test "an upgrade replaces and adds definitions, and changes no other design" {
  station = read(
    two_trains + """
      upgrade "Second board" \{ gate train_a = any of pump_a, spare  part spare = chance 0.3 }
      upgrade "Better pump" \{ part pump_a = chance 0.05 }
      """
  )
  expect station.part_names == ["pump_a", "spare", "board", "pump_b"]
  upgrades = List.filled_by(station.document.proposals.size, at => station.upgrade(at))
  expect upgrades.map(upgrade => upgrade.title) == ["Second board", "Better pump"]

  designs = [station.present, upgrades[0].design, upgrades[1].design]
  expect designs.map(it => it.tree.is_stopped_by([2])) == [true, false, true]
  expect designs.map(it => it.models[0])
    == [:demanded(0.1, 1), :demanded(0.1, 1), :demanded(0.05, 1)]
}

test "an upgrade can leave a present part unused" {
  station = read(two_trains + `upgrade "x" { gate stopped = all of pump_a, pump_b }`)
  expect not station.upgrade(0).design.tree.is_stopped_by([1])
}

// Each of these fits the station by itself, but the first two make a loop.
const rewirings = [
  "gate train_a = any of pump_a, train_b",
  "gate train_b = any of pump_b, train_a",
  "gate stopped = any of board",
]

fn combined_from(count: Size) -> Upgrade? {
  var text: Text = two_trains
  for at, definition in rewirings { text += "upgrade \"{at}\" \{ {definition} }" }
  station = read(text)
  all_combined(station, station.document.proposals[..count])
}

fn all_combined(station: Station, proposals: [Proposal]) -> Upgrade? {
  station.combined(Proposal {
    ..proposals[0],
    definitions: proposals.flat_map(it => it.definitions),
  })
}

test "a loop only rules out a combination of upgrades if the top event depends on it" {
  expect combined_from(1) is not none
  expect combined_from(2) is none
  expect combined_from(3)?.design.tree.events == [:fault(1), :gate(1, [0])]
}

// Each upgrade makes one of five parts a gate over others, so together they often make a loop.
test "upgrades combine just if the top event would depend on no loop, whatever is down" (
  seed: u64,
) {
  var rng = random.new(seed)
  names: List<Text> = ["a", "b", "c", "d", "e"]
  var text = "top stop gate stop = any of {names.join(", ")}"
  var inputs = Map<Text, List<Text>>()
  inputs["stop"] = rng.sample(names, 1 + rng.below(2))
  for name in rng.sample(names, 1 + rng.below(5)) {
    inputs[name] = rng.sample(names.filter(other => other != name), 1 + rng.below(2))
  }

  for name in names { text.add(" part {name} = chance 0.1") }
  for name, others in inputs {
    text.add(" upgrade \"{name}\" \{ gate {name} = any of {others.join(", ")} }")
  }

  // With six names, a path of six steps has to go around a loop.
  var ends: List<Text> = ["stop"]
  for _ in 0..6 {
    ends = ends.flat_map(name => copy (inputs.get(name) else []))
  }

  station = read(text).with_down(rng.sample(names, rng.below(4)))
  expect (all_combined(station, station.document.proposals) is none) == not ends.is_empty()
}

test "a part that's down has failed in every gate that names it" {
  expect read(two_trains).with_down(["board"]).present.tree.is_stopped_by([])

  station = read(two_trains).with_down(["pump_a", "pump_a"])
  expect station.down.keys() == ["pump_a"] and station.part_names == ["pump_a", "board", "pump_b"]
  expect station.present.tree.is_stopped_by([2]) and not station.present.tree.is_stopped_by([])
}

test "a name that's down stays failed, however an upgrade defines it" {
  definitions =
    each("part pump_a = chance 0", "gate pump_a = all of motor, pump_b  part motor = chance 0")

  station = read(two_trains + "upgrade \"x\" \{ {definitions} }").with_down(["pump_a"])
  upgraded = station.upgrade(0).design
  expect upgraded.models == station.present.models
  for failed in samples.all_states(station.part_names.size) {
    expect upgraded.tree.is_stopped_by(failed) == station.present.tree.is_stopped_by(failed)
  }
}

test "only a part of the present station can be down" {
  text = two_trains
    + `upgrade "x" { part train_a = chance 0 }`
    + `upgrade "y" { gate board = any of fuse  part fuse = chance 0 }`
  name = each("train_a", "stopped", "fuse", "Board", "")
  expect read(text).with_down(["board", name, "other"]) fails NotAPart { name }
}

test "a very long chain of gates is read without recursion" {
  var text = "top g0 part g50000 = chance 0.1"
  for i in 0..50_000 { text.add(" gate g{i} = any of g{i + 1}") }
  expect read(text).present.tree.is_stopped_by([0])
}
