import random
import ./helpers { two_trains }
import ./samples

// Returns the line that the mistake is on, and its message.
fn line_and_mistake(text: Str) -> Text {
  _ = read(text) catch e { return "{text[..e.offset].count("\n") + 1}: {e.message}" }
  "no mistake"
}

test "a part that two gates name is one part" {
  station = read(two_trains)
  expect station.part_names == ["pump_a", "board", "pump_b"]
  expect station.present.models == [:demanded(0.1, 1), :demanded(0.01, 1), :demanded(0.2, 1)]
  expect station.present.tree.is_stopped_by([1]) and not station.present.tree.is_stopped_by([0])
}

test "the top event can be a part" {
  expect read("top a part a = chance 1").present.tree.events == [:fault(0)]
}

test "an upgrade replaces and adds definitions, and changes no other design" {
  station = read(
    two_trains + """
      upgrade "Second board" \{ gate train_a = any of pump_a, spare  part spare = chance 0.3 }
      upgrade "Better pump" \{ part pump_a = chance 0.05 }
      """
  )
  expect station.part_names == ["pump_a", "spare", "board", "pump_b"]
  upgrades = List.filled_by(station.document.proposals.size, at => station.upgrade(at))
  expect upgrades.map(upgrade => upgrade.title) == ["Second board", "Better pump"]

  designs = [station.present, upgrades[0].design, upgrades[1].design]
  expect designs.map(it => it.tree.is_stopped_by([2])) == [true, false, true]
  expect designs.map(it => it.models[0])
    == [:demanded(0.1, 1), :demanded(0.1, 1), :demanded(0.05, 1)]
}

test "an upgrade can leave a present part unused" {
  station = read(two_trains + `upgrade "x" { gate stopped = all of pump_a, pump_b }`)
  expect not station.upgrade(0).design.tree.is_stopped_by([1])
}

// Each of these fits the station by itself, but the first two make a loop.
const rewirings = [
  "gate train_a = any of pump_a, train_b",
  "gate train_b = any of pump_b, train_a",
  "gate stopped = any of board",
]

fn combined_from(count: Size) -> Upgrade? {
  var text: Text = two_trains
  for at, definition in rewirings { text += "upgrade \"{at}\" \{ {definition} }" }
  station = read(text)
  all_combined(station, station.document.proposals[..count])
}

fn all_combined(station: Station, proposals: [Proposal]) -> Upgrade? {
  station.combined(Proposal {
    ..proposals[0],
    definitions: proposals.flat_map(it => it.definitions),
  })
}

test "a loop only rules out a combination of upgrades if the top event depends on it" {
  expect combined_from(1) is not none
  expect combined_from(2) is none
  expect combined_from(3)?.design.tree.events == [:fault(1), :gate(1, [0])]
}

// Each upgrade makes one of five parts a gate over others, so together they often make a loop.
test "upgrades combine just if the top event would depend on no loop, whatever is down" (
  seed: u64,
) {
  var rng = random.new(seed)
  names: List<Text> = ["a", "b", "c", "d", "e"]
  var text = "top stop gate stop = any of {names.join(", ")}"
  var inputs = Map<Text, List<Text>>()
  inputs["stop"] = rng.sample(names, 1 + rng.below(2))
  for name in rng.sample(names, 1 + rng.below(5)) {
    inputs[name] = rng.sample(names.filter(other => other != name), 1 + rng.below(2))
  }

  for name in names { text.add(" part {name} = chance 0.1") }
  for name, others in inputs {
    text.add(" upgrade \"{name}\" \{ gate {name} = any of {others.join(", ")} }")
  }

  // With six names, a path of six steps has to go around a loop.
  var ends: List<Text> = ["stop"]
  for _ in 0..6 {
    ends = ends.flat_map(name => copy (inputs.get(name) else []))
  }

  station = read(text).with_down(rng.sample(names, rng.below(4)))
  expect (all_combined(station, station.document.proposals) is none) == not ends.is_empty()
}

test "a part that's down has failed in every gate that names it" {
  expect read(two_trains).with_down(["board"]).present.tree.is_stopped_by([])

  station = read(two_trains).with_down(["pump_a", "pump_a"])
  expect station.down.keys() == ["pump_a"] and station.part_names == ["pump_a", "board", "pump_b"]
  expect station.present.tree.is_stopped_by([2]) and not station.present.tree.is_stopped_by([])
}

test "a name that's down stays failed, however an upgrade defines it" {
  definitions =
    each("part pump_a = chance 0", "gate pump_a = all of motor, pump_b  part motor = chance 0")

  station = read(two_trains + "upgrade \"x\" \{ {definitions} }").with_down(["pump_a"])
  upgraded = station.upgrade(0).design
  expect upgraded.models == station.present.models
  for failed in samples.all_states(station.part_names.size) {
    expect upgraded.tree.is_stopped_by(failed) == station.present.tree.is_stopped_by(failed)
  }
}

test "only a part of the present station can be down" {
  text = two_trains
    + `upgrade "x" { part train_a = chance 0 }`
    + `upgrade "y" { gate board = any of fuse  part fuse = chance 0 }`
  name = each("train_a", "stopped", "fuse", "Board", "")
  expect read(text).with_down(["board", name, "other"]) fails NotAPart { name }
}

test "definitions that don't fit together" {
  expect line_and_mistake("top a") == "1: a isn't defined"
  expect line_and_mistake("top a\ngate a = any of\nb") == "3: b isn't defined"
  expect line_and_mistake(two_trains + "part board = chance 0") == "8: board is defined twice"
  expect line_and_mistake(two_trains + "part valve = chance 0.1")
    == "8: valve doesn't lead to the top event, stopped"
  expect line_and_mistake("top a\ngate a = any of a") == "2: a depends on itself: a -> a"
  expect line_and_mistake("top a\ngate a = any of b\ngate b = any of c\ngate c = any of b")
    == "3: b depends on itself: b -> c -> b"
}

test "upgrades that don't fit" {
  expect line_and_mistake(two_trains + `upgrade "x" { part pmup_a = chance 0 }`)
    == "8: pmup_a doesn't lead to the top event, stopped"
  expect line_and_mistake(
    two_trains + `upgrade "x" { part board = chance 0 part board = chance 1 }`
  ) == "8: board is defined twice"
  expect line_and_mistake(two_trains + `upgrade "x" { gate board = any of fuse }`)
    == "8: fuse isn't defined"
  expect line_and_mistake(two_trains + `upgrade "x" { gate board = any of train_a }`)
    == `8: board depends on itself in the upgrade "x": board -> train_a -> board`
  expect line_and_mistake(two_trains + "upgrade \"x\" \{ part board = chance 0 }\n".repeat(2))
    == "9: x is the title of two upgrades"
}

// The present station and the other upgrades are sound. The drawn one may define a name twice, use
// one that's undefined, leave one unused or make loops.
test "an upgrade's mistake is reported in that upgrade" (seed: u64) {
  var rng = random.new(seed)
  names: List<Text> = ["stopped", "train_a", "train_b", "pump_a", "pump_b", "board", "new"]
  own = List.filled_by(1 + rng.below(3), _ => {
    (names[rng.below(names.size)], rng.sample(names, 1 + rng.below(2)))
  })

  head = two_trains + "upgrade \"First\" \{ part board = chance 0 }\nupgrade \"Drawn\" \{\n"
  body = own.map(((name, inputs)) => "gate {name} = any of {inputs.join(", ")}\n").join("")
  text = head + body + "}\nupgrade \"Last\" \{ part board = chance 1 }"
  _ = read(text) catch mistake {
    expect head.size <= mistake.offset < head.size + body.size
    if not mistake.message.contains("depends on itself") { return }

    // A loop is listed from the upgrade's first definition that's on it, and really is one.
    path = (mistake.message.cut_text(": ").1 else "").split_text(" -> ").map(name => Text(name))
    first = own.find_where(((name, _)) => path.has(name)) else panic("the upgrade made the loop")
    name = own[first].0
    expect mistake.message.starts_with("{name} depends on itself in the upgrade \"Drawn\": ")
    expect path.size > 1 and path.first() == name and path.last() == name
    expect text[head.size..mistake.offset].count("\n") == first
    expect text[mistake.offset..].starts_with("{name} =")
    for at in 1..path.size {
      line = (body + two_trains).lines().first_where(it => it.starts_with("gate {path[at - 1]} "))
      expect (line?.cut('=').1 else "").contains(" {path[at]}")
    }

    return
  }
}

test "a very long chain of gates is read without recursion" {
  var text = "top g0 part g50000 = chance 0.1"
  for i in 0..50_000 { text.add(" gate g{i} = any of g{i + 1}") }
  expect read(text).present.tree.is_stopped_by([0])
}
