import ./days { first_day }
import ./samples { Sample, a0, a1, b0, b1, c0, from }

type RealDay = Day where it >= first_day

test "each instrument comes out once with its earliest day, by day and hurried ones first" (
  rows: List<(Sample, RealDay, Bool)>,
  order: Order,
) {
  // The other order is for a recall without days, in which every instrument has the same one.
  added = rows.map(row => (row.0, if order is :by_day { row.1 } else { first_day }, row.2))
  var queue = Queue(order), earliest = Map<Instrument, (Day, Bool)>(), taken = List<Suspicion>()
  for (sample, day, is_hurried) in added + added {
    queue.add(from(day, sample.instrument), is_hurried)
    if earliest.get(sample.instrument) is not some((known, _)) or day < known {
      earliest[sample.instrument] = (day, is_hurried)
    }
  }

  expect (queue == Queue(order)) == added.is_empty()
  while queue.first() is some(suspicion) {
    expect queue.is_hurried(suspicion) == earliest[suspicion.instrument].1
    queue.remove(suspicion)
    taken.push(suspicion)
  }

  expect taken.sorted_by(each => each.instrument)
    == earliest
      .map((instrument, kept) => from(kept.0, instrument))
      .sorted_by(each => each.instrument)
  expect taken.map(each => (not earliest[each.instrument].1, each.since)).is_sorted()
}

test "the last in line fills the gap that any other leaves, even a hurried one" {
  var queue = Queue(:last_fills_gap), taken = List<Instrument>()
  for instrument in [a0, a1, b0, b1, c0] { queue.add(from(0, instrument), instrument == a1) }
  while queue.first() is some(suspicion) {
    queue.remove(suspicion)
    taken.push(suspicion.instrument)
  }

  expect taken == [a1, a0, b1, b0, c0]
}
