// How much memory an analysis takes. Its answers are tested through the real main, by subject.
import tasks

// Any of the parts stops it, and each has an upgrade with these definitions, where N is its number.
fn with_an_upgrade_each(part_count: Size, definitions: Str) -> Text {
  names = List.filled_by(part_count, n => "p{n}")
  var text = "top stopped gate stopped = any of {names.join(", ")}"
  for n, name in names {
    text.add(" part {name} = chance 1e-6 upgrade \"{n}\" \{ {definitions.replace("N", "{n}")} }")
  }

  text
}

fn ranked_within(memory: Int, text: Str) -> Int {
  tasks.isolated(limits: tasks.Limits { memory }, () => {
    limits = Limits { max_listed: 20, max_entries: 10_000 }
    analyze(station.read(text), limits).upgrades.size
  })
}

test "an upgrade for each of 400 parts needs little memory" {
  expect ranked_within(8 << 20, with_an_upgrade_each(400, "part pN = chance 1e-7")) == 400
}

test "memory grows with the file's size, whatever the upgrades do" {
  definitions = each(
    "part pN = rate 1e-9/h, tested every 1d",
    "gate pN = all of aN, bN part aN = chance 1e-6 part bN = chance 0.1",
    "gate stopped = any of pN",
  )

  text = with_an_upgrade_each(each(150, 300), definitions)
  expect ranked_within(200 * text.size, text) == text.count("upgrade")
}
