// Why a design that can stop at all does so when every part that can fail has failed.
part of side

// Every part that can fail.
spec fn fallible(chances: [Wide]) -> [Part] {
  claim result.size <= chances.size
  claim every part in result { part < chances.size }
  claim every part, chance in chances { result.has(part) == not chance.is_zero() }

  last = chances.last() else return []
  earlier = fallible(chances[..chances.size - 1])
  if last.is_zero() { earlier } else { earlier + [chances.size - 1] }
}

proof fn worst_case_stops(source: Tree, chances: [Wide], failed: [Part]) {
  require tree.stops(source, failed),
    every part in failed { part < chances.size and not chances[part].is_zero() }
  claim tree.stops(source, fallible(chances))
    and probability.is_possible(fallible(chances), chances)

  tree.faults_never_help(source.events, failed, fallible(chances))
}
