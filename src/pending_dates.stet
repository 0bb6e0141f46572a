// The dates of the calibrations between a lab's leaders that haven't yet passed the recall on. They
// tell the lab which earlier days might recall another leader.
import sorted { SortedMap }
import ./days { Day }
import ./records { Calibration, Instrument, Records, Suspicion }

// Calibrations with the same day and reference pass the recall on together, so they share an entry.
pub data PendingDate { day: Day, reference: Instrument }

PendingDate is Ordered

pub type PendingDates { entries: SortedMap<PendingDate, ()> }
  claim @entries.is_valid()

PendingDates is Equal {
  fn equals(self, other: PendingDates) -> Bool { @entries.keys() == other.entries.keys() }
}

// The calibration is on file, and is between two of the leaders.
pub spec fn is_between(each: Calibration, leaders: Set<Instrument>, records: Records) -> Bool {
  leaders.has(each.reference)
    and leaders.has(each.instrument)
    and records.show(each.reference, each.instrument, each.day)
}

// Before the recall, all of those dates are pending.
pub fn PendingDates.new(leaders: Set<Instrument>, records: Records) -> PendingDates {
  claim every each: Calibration {
    if is_between(each, leaders, records) and each.day is some(day) {
      result.has(PendingDate { day, reference: each.reference })
    }
  }

  var dates = PendingDates { entries: SortedMap.new() }
  for reference in leaders {
    invariant every each: Calibration {
      if is_between(each, leaders, records) and each.day is some(day) {
        _rest.has(each.reference) or dates.has(PendingDate { day, reference: each.reference })
      }
    }

    dates.add(reference, records.dated_from(reference), leaders)
  }

  dates
}

fn PendingDates.add(
  edit self,
  reference: Instrument,
  dated: [Suspicion],
  leaders: Set<Instrument>,
) {
  claim every each: PendingDate {
    if (old self).has(each) { @has(each) }
  }

  claim every to in dated {
    if leaders.has(to.instrument) { @has(PendingDate { day: to.since, reference }) }
  }

  for to in dated {
    if leaders.has(to.instrument) {
      _ = @entries.put(PendingDate { day: to.since, reference }, ())
    }
  }
}

pub spec fn PendingDates.has(self, date: PendingDate) -> Bool { @entries.has(date) }

pub spec fn PendingDates.have_none_between(self, since: Day, until: Day) -> Bool {
  every each: PendingDate { not (@has(each) and since <= each.day < until) }
}

// Notes that the recall has been passed on from `reference`, and has `found` these.
pub fn PendingDates.strike_off(edit self, reference: Instrument, found: [Suspicion]) {
  claim every each: PendingDate {
    if @has(each) { (old self).has(each) }
  }

  claim every each: PendingDate {
    if (old self).has(each) and not @has(each) {
      each.reference == reference and any to in found { to.since == each.day }
    }
  }

  for to in found {
    _ = @entries.remove(PendingDate { day: to.since, reference })
  }
}

// A search has to start from a whole key. No instrument sorts before this one, so a search from it
// finds all of a day's entries. It needn't be on record.
const lowest_reference = Instrument { lab: 0, serial: 0 }

// Whether a date is pending that's on or after `since`, and before `until`.
pub fn PendingDates.have_any_between(self, since: Day, until: Day) -> Bool {
  claim result == not @have_none_between(since, until)

  var from_then_on =
    @entries.iter().at_least(PendingDate { day: since, reference: lowest_reference })
  from_then_on.next() is some(next) and next.key.day < until
}
