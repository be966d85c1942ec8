import ./analysis

fn names(kind: Str) -> Text { List.filled_by(12, n => "{kind}{n}").join(", ") }

// Twelve lines, each with an upgrade that costs 10, in which N is the line's number.
fn watched_lines(top_inputs: Str, upgrade: Str = "part pumpN = chance 1e-4") -> Text {
  var text: Text = """
    top stop
    gate stop = any of {top_inputs}
    gate unnoticed = all of tripped, alarm
    gate tripped = any of {names("pump")}
    gate too_few = 3 of {names("line")}
    part alarm = chance 1e-3

    """
  for n in 0..12 {
    line = """
      gate lineN = any of pumpN, valveN, starterN
      part pumpN = chance 1Ne-4  part valveN = chance 1e-3  part starterN = chance 1e-3
      upgrade "N" costs 10 \{ {upgrade} }

      """
    text.add(line.replace("N", "{n}"))
  }

  text
}

fn quicker_for(source: Station, budget: Int = 49, max_entries: Size = 100_000) -> Quicker? {
  for_plans(source, plans.within(budget, source.document.proposals).plans, max_entries)
}

test "a line's parts are put back together, with any that an upgrade adds" {
  twins = "gate pumpN = all of aN, bN  part aN = chance 0.1  part bN = chance 0.1"
  source = station.read(watched_lines("unnoticed, too_few", twins))
  quicker = quicker_for(source) else panic("there's a far better order")
  order = quicker.station.part_names
  expect order.sorted() == source.part_names.sorted()
  for n in 0..12 {
    places =
      ["pump", "valve", "starter", "a", "b"].filter_map(kind => order.find("{kind}{n}")).sorted()
    expect places[4] - places[0] == 4
  }
}

test "the written order is kept if it's good, if there are few plans, or if it's too large" {
  expect quicker_for(station.read(watched_lines("too_few, unnoticed"))) is none

  source = station.read(watched_lines("unnoticed, too_few"))
  expect quicker_for(source) is not none
  expect quicker_for(source, budget: 10) is none
  expect quicker_for(source, max_entries: 100) is none
}

test "a station without gates has nothing to gather" {
  upgrades = List.filled_by(7, n => "upgrade \"{n}\" costs 0 \{ part a = chance 0.1 }")
  expect quicker_for(station.read("top a part a = chance 0.2 {upgrades.join(" ")}")) is none
}

fn advice_for(source: Station, max_entries: Size) -> List<Text> {
  findings = analysis.analyze(source, analysis.Limits { max_listed: 0, max_entries, budget: 49 })
  planning = findings.planning else panic("there's a budget")
  planning.shown.map(it => "{it.outcome.title}: {it.outcome.probability.scientific()}")
}

test "the order changes no plan, with or without a part down" {
  down: List<Text> = if each(false, true) { ["valve11"] } else { [] }
  sources = ["unnoticed, too_few", "too_few, unnoticed"].map(inputs => {
    station.read(watched_lines(inputs).replace("3 of", "4 of")).with_down(down)
  })

  expect sources.map(source => quicker_for(source) is none) == [false, true]
  expect advice_for(sources[0], 100_000) == advice_for(sources[1], 100_000)
}

// The rebuild is only affordable alone, so it's missed by the sample. It counts across the lines.
test "a plan that's only too large in the quicker order is still judged" {
  rebuild = """
    upgrade "Rebuild" costs 40 \{
      gate stop = all of pumps, valves, starters, alarm
      gate pumps = 6 of {names("pump")}
      gate valves = 6 of {names("valve")}
      gate starters = 6 of {names("starter")}
    }
    """
  source = station.read(watched_lines("unnoticed, too_few") + rebuild)
  quicker = quicker_for(source, max_entries: 3000) else panic("it helps the other plans")
  rebuilt = quicker.station.upgrade(12).design.tree
  expect Diagram.of(rebuilt, 3000) fails diagram.TooLarge.too_many_entries
  expect advice_for(source, 3000)[3].starts_with("Rebuild: ")
}
