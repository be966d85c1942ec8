import random
import ./helpers { two_trains }
import ./station

// Returns the line that the mistake is on, and its message.
fn line_and_mistake(text: Str) -> Text {
  _ = station.read(text) catch e { return "{text[..e.offset].count("\n") + 1}: {e.message}" }
  "no mistake"
}

test "definitions that don't fit together" {
  expect line_and_mistake("top a") == "1: a isn't defined"
  expect line_and_mistake("top a\ngate a = any of\nb") == "3: b isn't defined"
  expect line_and_mistake(two_trains + "part board = chance 0") == "8: board is defined twice"
  expect line_and_mistake(two_trains + "part valve = chance 0.1")
    == "8: valve doesn't lead to the top event, stopped"
  expect line_and_mistake("top a\ngate a = any of a") == "2: a depends on itself: a -> a"
  expect line_and_mistake("top a\ngate a = any of b\ngate b = any of c\ngate c = any of b")
    == "3: b depends on itself: b -> c -> b"
}

test "upgrades that don't fit" {
  expect line_and_mistake(two_trains + `upgrade "x" { part pmup_a = chance 0 }`)
    == "8: pmup_a doesn't lead to the top event, stopped"
  expect line_and_mistake(
    two_trains + `upgrade "x" { part board = chance 0 part board = chance 1 }`
  ) == "8: board is defined twice"
  expect line_and_mistake(two_trains + `upgrade "x" { gate board = any of fuse }`)
    == "8: fuse isn't defined"
  expect line_and_mistake(two_trains + `upgrade "x" { gate board = any of train_a }`)
    == `8: board depends on itself in the upgrade "x": board -> train_a -> board`
  expect line_and_mistake(two_trains + "upgrade \"x\" \{ part board = chance 0 }\n".repeat(2))
    == "9: x is the title of two upgrades"
}

// The present station and the other upgrades are sound. The drawn one may define a name twice, use
// one that's undefined, leave one unused or make loops.
test "an upgrade's mistake is reported in that upgrade" (seed: u64) {
  var rng = random.new(seed)
  names: List<Text> = ["stopped", "train_a", "train_b", "pump_a", "pump_b", "board", "new"]
  own = List.filled_by(1 + rng.below(3), _ => {
    (names[rng.below(names.size)], rng.sample(names, 1 + rng.below(2)))
  })

  head = two_trains + "upgrade \"First\" \{ part board = chance 0 }\nupgrade \"Drawn\" \{\n"
  body = own.map(((name, inputs)) => "gate {name} = any of {inputs.join(", ")}\n").join("")
  text = head + body + "}\nupgrade \"Last\" \{ part board = chance 1 }"
  _ = station.read(text) catch mistake {
    expect head.size <= mistake.offset < head.size + body.size
    if not mistake.message.contains("depends on itself") { return }

    // A loop is listed from the upgrade's first definition that's on it, and really is one.
    path = (mistake.message.cut_text(": ").1 else "").split_text(" -> ").map(name => Text(name))
    first = own.find_where(((name, _)) => path.has(name)) else panic("the upgrade made the loop")
    name = own[first].0
    expect mistake.message.starts_with("{name} depends on itself in the upgrade \"Drawn\": ")
    expect path.size > 1 and path.first() == name and path.last() == name
    expect text[head.size..mistake.offset].count("\n") == first
    expect text[mistake.offset..].starts_with("{name} =")
    for at in 1..path.size {
      line = (body + two_trains).lines().first_where(it => it.starts_with("gate {path[at - 1]} "))
      expect (line?.cut('=').1 else "").contains(" {path[at]}")
    }

    return
  }
}

test "with a budget, every upgrade needs a cost" {
  proposals = notation.parse(`top a upgrade "Oil" { part a = chance 0 }`).proposals
  expect check_costs(proposals) fails Mistake {
    offset: 14,
    message: "Oil has no cost, which --budget needs",
  }
}
