// Calibration records, and the share of them that each lab holds.
import ./days { Day, first_day }

// Labs are numbered from 0.
pub type Lab = Size

pub data Instrument { lab: Lab, serial: Size }

// `instrument` was calibrated from `reference`, on `day` if the record gives one.
pub data Calibration { reference: Instrument, instrument: Instrument, day: Day? = none }

// `instrument` is suspect from the day `since` on.
pub data Suspicion { since: Day, instrument: Instrument }

// How many calibrations a chain has, for claims about a chain of any length. `any links: Int` would
// stop at 64 bits, so a proof couldn't always add a link. An Int in a spec type has no limit.
pub spec data ChainLength { links: Int }

Instrument is Ordered

// What one lab has on file: the calibrations that it carried out, and those that it received. They
// are filed by their reference, and a dated one as the suspicion that it would pass on.
pub type Records {
  undated: Map<Instrument, List<Instrument>> = Map(),
  dated: Map<Instrument, List<Suspicion>> = Map(),
}
  claim every _, suspicions in @dated { is_in_order_of_days(suspicions) }

spec fn is_in_order_of_days(suspicions: [Suspicion]) -> Bool {
  every later in 0..suspicions.size {
    every earlier in 0..later { suspicions[earlier].since <= suspicions[later].since }
  }
}

pub spec fn Records.show(self, reference: Instrument, instrument: Instrument, day: Day?) -> Bool {
  match day {
    some(since) => @dated_from(reference).has(Suspicion { since, instrument })
    none => @undated_from(reference).has(instrument)
  }
}

// These are the calibrations that `lab` took part in, and no others.
pub spec fn Records.are_share_of(self, calibrations: [Calibration], lab: Int) -> Bool {
  every each: Calibration {
    @show(each.reference, each.instrument, each.day)
      == (calibrations.has(each) and (each.reference.lab == lab or each.instrument.lab == lab))
  }
}

// Whether a calibration on file turns the one suspicion into the other.
pub spec fn Records.lead(self, from: Suspicion, to: Suspicion) -> Bool {
  (to.since == from.since and @show(from.instrument, to.instrument, none))
    or (to.since >= from.since and @show(from.instrument, to.instrument, to.since))
}

// The same, unless it already did so when its reference was suspect from the later day `known`.
pub spec fn Records.newly_lead(self, from: Suspicion, known: Day?, to: Suspicion) -> Bool {
  @lead(from, to)
    and not (known is some(since) and @lead(Suspicion { since, instrument: from.instrument }, to))
}

// Returns what a suspicion leads to, one calibration away. If its instrument was already looked up
// for the later day `known`, it returns just what's new. So however many days come in turn, they
// find each dated calibration only once.
pub fn Records.look_up(self, from: Suspicion, known: Day?) -> List<Suspicion> {
  require known is not some(day) or from.since < day

  claim every to: Suspicion { result.has(to) == @newly_lead(from, known, to) }

  dated = @dated_from(from.instrument)
  start = count_before(dated, from.since)
  end = if known is some(day) { count_before(dated, day) } else { dated.size }
  undated = @undated_from(from.instrument)
  var found = undated.map(instrument => Suspicion { since: from.since, instrument })
  found.extend(dated[start..end])
  found
}

// These are the calibrations on file that have both ends at `lab`.
pub spec fn Records.have_within(self, lab: Lab, calibrations: [Calibration]) -> Bool {
  every each: Calibration {
    calibrations.has(each)
      == (each.reference.lab == lab
        and each.instrument.lab == lab
        and @show(each.reference, each.instrument, each.day))
  }
}

pub fn Records.within(self, lab: Lab) -> List<Calibration> {
  claim @have_within(lab, result)

  undated = @undated.keys().flat_map(reference => {
    @undated_from(reference).map(instrument => Calibration { reference, instrument })
  })

  dated = @dated.keys().flat_map(reference => {
    @dated_from(reference)
      .map(to => Calibration { reference, instrument: to.instrument, day: to.since })
  })

  prove every each: Calibration {
    undated.has(each) == (each.day is none and @show(each.reference, each.instrument, none))
  }

  prove every each: Calibration {
    dated.has(each) == (each.day is not none and @show(each.reference, each.instrument, each.day))
  }

  (undated + dated).filter(each => each.reference.lab == lab and each.instrument.lab == lab)
}

fn count_before(suspicions: [Suspicion], day: Day) -> Size {
  proved require is_in_order_of_days(suspicions)
  claim result <= suspicions.size
  claim every at in 0..suspicions.size { (at < result) == (suspicions[at].since < day) }

  suspicions.partition_point(each => each.since < day)
}

fn Records.undated_from(self, reference: Instrument) -> [Instrument] {
  if @undated.get(reference) is some(instruments) { instruments } else { [] }
}

// What each dated calibration from the reference would pass on, in order of days.
pub fn Records.dated_from(self, reference: Instrument) -> [Suspicion] {
  if @dated.get(reference) is some(suspicions) { suspicions } else { [] }
}

fn Records.file(edit self, calibration: Calibration) {
  proved require every filed in @dated_from(calibration.reference) {
    calibration.day is not some(day) or filed.since <= day
  }

  claim every each: Calibration {
    @show(each.reference, each.instrument, each.day)
      == ((old self).show(each.reference, each.instrument, each.day) or each == calibration)
  }

  Calibration { reference, instrument, day } = calibration
  match day {
    some(since) => @dated.get_or_insert(reference, []).push(Suspicion { since, instrument })
    none => @undated.get_or_insert(reference, []).push(instrument)
  }
}

proof fn has_nothing_later(share: Records, done: [Calibration], lab: Int, next: Calibration) {
  require share.are_share_of(done, lab)
  require every each in done { (each.day else first_day) <= (next.day else first_day) }
  claim every filed in share.dated_from(next.reference) {
    filed.since <= (next.day else first_day)
  } by {
    prove done.has(Calibration { ..next, instrument: filed.instrument, day: filed.since })
  }
}

// Returns each lab's records. A calibration is filed by the labs at its two ends, and no others.
pub fn share_out(calibrations: [Calibration], lab_count: Size) -> List<Records> {
  require calibrations.all(
    each => each.reference.lab < lab_count and each.instrument.lab < lab_count
  )

  claim result.size == lab_count
  claim every lab in 0..lab_count { result[lab].are_share_of(calibrations, lab) }

  var shares = List.filled(lab_count, Records {})
  by_day = calibrations.sorted_by(each => each.day else first_day)
  for at, calibration in by_day {
    invariant every lab in 0..lab_count { shares[lab].are_share_of(by_day[..at], lab) }

    (supplier, customer) = (calibration.reference.lab, calibration.instrument.lab)

    // The calibrations come in order of days, so at both labs this one belongs at the end.
    proof has_nothing_later(shares[supplier], by_day[..at], supplier, calibration)
    proof has_nothing_later(shares[customer], by_day[..at], customer, calibration)
    shares[supplier].file(calibration)
    if customer != supplier { shares[customer].file(calibration) }
  }

  shares
}
