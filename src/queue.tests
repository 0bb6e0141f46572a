import ./days { first_day }
import ./samples { Sample, from }

type RealDay = Day where it >= first_day

test "each instrument comes out once with its earliest day, by day and hurried ones first" (
  rows: List<(Sample, RealDay, Bool)>,
  has_days: Bool,
) {
  added = rows.map(row => (row.0, if has_days { row.1 } else { always }, row.2))
  var queue = Queue(), earliest = Map<Instrument, (Day, Bool)>(), taken = List<Suspicion>()
  for (sample, day, is_hurried) in added + added {
    queue.add(from(day, sample.instrument), is_hurried)
    if earliest.get(sample.instrument) is not some((known, _)) or day < known {
      earliest[sample.instrument] = (day, is_hurried)
    }
  }

  expect (queue == Queue()) == added.is_empty()
  while queue.first() is some(suspicion) {
    expect queue.is_hurried(suspicion) == earliest[suspicion.instrument].1
    queue.remove(suspicion)
    taken.push(suspicion)
  }

  expect taken.sorted() == earliest.map((instrument, kept) => from(kept.0, instrument)).sorted()
  expect taken.map(each => (not earliest[each.instrument].1, each.since)).is_sorted()
}
