import ./samples { Sample, from }

test "each instrument comes out once with its earliest day, by day and hurried ones first" (
  added: List<(Sample, Day, Bool)>,
) {
  var backlog = Backlog(), earliest = Map<Instrument, (Day, Bool)>(), taken = List<Suspicion>()
  for (sample, day, is_hurried) in added + added {
    backlog.add(from(day, sample.instrument), is_hurried)
    if earliest.get(sample.instrument) is not some((known, _)) or day < known {
      earliest[sample.instrument] = (day, is_hurried)
    }
  }

  expect (backlog == Backlog()) == added.is_empty()
  while backlog.first() is some(suspicion) {
    expect backlog.is_hurried(suspicion) == earliest[suspicion.instrument].1
    backlog.remove(suspicion)
    taken.push(suspicion)
  }

  expect taken.sorted() == earliest.map((instrument, kept) => from(kept.0, instrument)).sorted()
  expect taken.map(each => (not earliest[each.instrument].1, each.since)).is_sorted()
}
