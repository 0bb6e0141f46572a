import ./samples { Sample, from }

test "each instrument comes out once, in order of earliest days" (added: List<(Sample, Day)>) {
  var backlog = Backlog(), earliest = Map<Instrument, Day>(), taken = List<Suspicion>()
  for (sample, day) in added + added {
    backlog.add(from(day, sample.instrument))
    earliest[sample.instrument] = min(day, earliest.get(sample.instrument) else day)
  }

  expect (backlog == Backlog()) == added.is_empty()
  while backlog.earliest() is some(suspicion) {
    backlog.remove(suspicion)
    taken.push(suspicion)
  }

  expect taken == earliest.map((instrument, day) => from(day, instrument)).sorted()
  expect taken.map(each => each.since).is_sorted()
}
