// The instruments that lead to a lab's urgent one, and the days that might recall more of them.
import graph
import sorted { SortedMap }
import ./days { Day }
import ./records { Instrument, Records, Suspicion }

pub type Leaders {
  // The urgent instrument, and each from which a chain of calibrations in its lab runs to it.
  pub readonly instruments: Set<Instrument>,
  // The dated calibrations among them that haven't passed the recall on. Each is filed as its
  // reference and its day, which is the latest suspicion that it would pass on.
  unfollowed: SortedMap<Suspicion, ()>,
}

Leaders is Equal {
  fn equals(self, other: Leaders) -> Bool {
    @instruments == other.instruments and @unfollowed.keys() == other.unfollowed.keys()
  }
}

pub fn Leaders.new(urgent: Instrument?, records: Records) -> Leaders {
  var leaders = Leaders { instruments: Set(), unfollowed: SortedMap.new() }
  last = urgent else return leaders
  calibrations = records.within(last.lab)
  by_instrument = calibrations.group_by(each => each.instrument)
  leaders.instruments = graph.reachable([last], instrument => {
    if by_instrument.get(instrument) is some(found) {
      found.map(each => each.reference)
    } else {
      []
    }
  })

  for each in calibrations {
    if each.day is some(since) and leaders.has(each.instrument) {
      _ = leaders.unfollowed.put(Suspicion { since, instrument: each.reference }, ())
    }
  }

  leaders
}

pub fn Leaders.has(self, instrument: Instrument) -> Bool { @instruments.has(instrument) }

// Notes that the recall has been passed on from `reference`, and has `found` these.
pub fn Leaders.follow(edit self, reference: Instrument, found: [Suspicion]) {
  if not @has(reference) { return }
  for to in found {
    _ = @unfollowed.remove(Suspicion { since: to.since, instrument: reference })
  }
}

// Whether an earlier day might recall a leader that the later day `known` didn't. Both days go down
// the same undated calibrations, so that takes a dated one which lies between them.
pub fn Leaders.may_recall_more(self, earlier: Suspicion, known: Day) -> Bool {
  if not @has(earlier.instrument) { return false }
  first_of_day = Suspicion { ..earlier, instrument: Instrument { lab: 0, serial: 0 } }
  var from_then_on = @unfollowed.iter().at_least(first_of_day)
  from_then_on.next() is some(next) and next.key.since < known
}
