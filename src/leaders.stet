// The instruments that lead to a lab's urgent one, and the days that might recall more of them.
import graph
import sorted { SortedMap }
import ./days { Day }
import ./records { Calibration, Instrument, Records, Suspicion }

part chains

pub type Leaders {
  pub readonly instruments: Set<Instrument>,
  // The dated calibrations among them that haven't passed the recall on. Each is filed as its
  // reference and its day, which is the latest suspicion that it would pass on.
  unfollowed: SortedMap<Suspicion, ()>,
}
  claim @unfollowed.is_valid()

Leaders is Equal {
  fn equals(self, other: Leaders) -> Bool {
    @instruments == other.instruments and @unfollowed.keys() == other.unfollowed.keys()
  }
}

pub fn Leaders.new(urgent: Instrument?, records: Records) -> Leaders {
  claim if urgent is some(last) { result.are_those_of(last, records) }
  claim every each: Calibration {
    if result.are_linked_by(each, records) and each.day is some(since) {
      result.is_unfollowed(Suspicion { since, instrument: each.reference })
    }
  }

  var unfollowed: SortedMap<Suspicion, ()> = SortedMap.new()
  last = urgent else return Leaders { instruments: Set(), unfollowed }
  calibrations = records.within(last.lab)
  instruments = search_back(last, calibrations)
  proof search_is_exact(records, last, calibrations, instruments)
  for at, calibration in calibrations {
    invariant unfollowed.is_valid()
    invariant every each in calibrations[..at] {
      if each.day is some(since) and instruments.has(each.instrument) {
        unfollowed.has(Suspicion { since, instrument: each.reference })
      }
    }

    if calibration.day is some(since) and instruments.has(calibration.instrument) {
      _ = unfollowed.put(Suspicion { since, instrument: calibration.reference }, ())
    }
  }

  Leaders { instruments, unfollowed }
}

fn search_back(last: Instrument, calibrations: [Calibration]) -> Set<Instrument> {
  claim is_search_from(last, calibrations, result)

  by_instrument = calibrations.group_by(each => each.instrument)
  graph.reachable([last], instrument => {
    if by_instrument.get(instrument) is some(found) {
      found.map(each => each.reference)
    } else {
      []
    }
  })
}

pub fn Leaders.has(self, instrument: Instrument) -> Bool { @instruments.has(instrument) }

pub spec fn Leaders.are_those_of(self, urgent: Instrument, records: Records) -> Bool {
  every each: Instrument { @has(each) == leads_to(records, each, urgent) }
}

// The calibration is on file, and is between two of these.
pub spec fn Leaders.are_linked_by(self, each: Calibration, records: Records) -> Bool {
  @has(each.instrument)
    and each.reference.lab == each.instrument.lab
    and records.show(each.reference, each.instrument, each.day)
}

pub spec fn Leaders.is_unfollowed(self, latest: Suspicion) -> Bool { @unfollowed.has(latest) }

pub spec fn Leaders.have_no_date_between(self, since: Day, until: Day) -> Bool {
  every each: Suspicion { not (@is_unfollowed(each) and since <= each.since < until) }
}

// Notes that the recall has been passed on from `reference`, and has `found` these.
pub fn Leaders.follow(edit self, reference: Instrument, found: [Suspicion]) {
  claim identical(@instruments, old @instruments)
  claim every each: Suspicion {
    if @is_unfollowed(each) { (old self).is_unfollowed(each) }
  }

  claim every each: Suspicion {
    if (old self).is_unfollowed(each) and not @is_unfollowed(each) {
      each.instrument == reference and any to in found { to.since == each.since }
    }
  }

  if not @has(reference) { return }
  for to in found {
    _ = @unfollowed.remove(Suspicion { since: to.since, instrument: reference })
  }
}

// Whether an earlier day might recall a leader that the later day `known` didn't. Both days go down
// the same undated calibrations, so that takes a dated one which lies between them.
pub fn Leaders.may_recall_more(self, earlier: Suspicion, known: Day) -> Bool {
  claim result == (@has(earlier.instrument) and not @have_no_date_between(earlier.since, known))

  if not @has(earlier.instrument) { return false }
  first_of_day = Suspicion { ..earlier, instrument: Instrument { lab: 0, serial: 0 } }
  var from_then_on = @unfollowed.iter().at_least(first_of_day)
  from_then_on.next() is some(next) and next.key.since < known
}
