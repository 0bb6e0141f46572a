// Instruments, records and labs that several test files use.
import ./days { Day }
import ./node { Node, Notice }
import ./records { Calibration, Instrument, Lab, Suspicion, share_out }

pub const lab_a: Lab = 0
pub const lab_b: Lab = 1
pub const lab_c: Lab = 2

// The letter is the lab.
pub const a0 = Instrument { lab: lab_a, serial: 0 }
pub const a1 = Instrument { lab: lab_a, serial: 1 }
pub const b0 = Instrument { lab: lab_b, serial: 0 }
pub const b1 = Instrument { lab: lab_b, serial: 1 }
pub const b2 = Instrument { lab: lab_b, serial: 2 }
pub const b3 = Instrument { lab: lab_b, serial: 3 }
pub const b4 = Instrument { lab: lab_b, serial: 4 }
pub const c0 = Instrument { lab: lab_c, serial: 0 }
pub const c1 = Instrument { lab: lab_c, serial: 1 }

// For a test that needs more than those.
pub fn several(count: Size, lab: Lab, first_serial: Size) -> List<Instrument> {
  List.filled_by(count, n => Instrument { lab, serial: first_serial + n })
}

pub fn from(since: Day, instrument: Instrument) -> Suspicion { Suspicion { since, instrument } }

pub fn about(suspect: Instrument, since: Day, to: Lab) -> Notice { Notice { suspect, since, to } }

// Recalls in the tests begin with this.
pub const standard = from(0, a0)

// Each pair is a reference, and an instrument that was calibrated from it.
pub fn calibrations_of(pairs: [(Instrument, Instrument)]) -> List<Calibration> {
  pairs.map(((reference, instrument)) => Calibration { reference, instrument })
}

// The same, with the day of each calibration.
pub fn dated(rows: [(Instrument, Instrument, Day)]) -> List<Calibration> {
  rows.map(((reference, instrument, day)) => Calibration { reference, instrument, day })
}

// One of the three labs, with its share of the calibrations, as a recall of the standard begins.
pub fn node_at(lab: Lab, calibrations: [Calibration], urgent: Instrument? = none) -> Node {
  share = share_out(calibrations, 3)[lab]
  if lab == lab_a { Node.originate(standard, share, urgent) } else { Node(lab, share, urgent) }
}

// For generated records. There are few, so that paths often merge and loop.
pub table Sample | instrument: Instrument {
  first_at_a     | a0
  second_at_a    | a1
  first_at_b     | b0
  second_at_b    | b1
  first_at_c     | c0
  second_at_c    | c1
}

pub fn calibrations_among(pairs: [(Sample, Sample)]) -> List<Calibration> {
  calibrations_of(pairs.map(((from, to)) => (from.instrument, to.instrument)))
}

// Days on both sides of the standard's. There are few, so that they often tie.
type NearDay = Int where -1 <= it <= 4
pub type DatedSample = (Sample, Sample, NearDay?)

pub fn dated_among(rows: [DatedSample]) -> List<Calibration> {
  rows.map(((from, to, day)) => {
    Calibration { reference: from.instrument, instrument: to.instrument, day }
  })
}

// b0 is suspect from day 3 by the short way, and from day 1 by the long one. Only day 1 reaches a1.
pub const detour = dated([(a0, b0, 3), (a0, c0, 1), (c0, b0, 1), (c1, a1, 2), (b0, b1, 0)])
  + calibrations_of([(b0, c1)])

// Whether the notice's day is no earlier than the model's, and passes the recall on to its
// receiver.
pub fn is_warranted(
  notice: Notice,
  calibrations: [Calibration],
  traced: Map<Instrument, Day>,
) -> Bool {
  traced.get(notice.suspect) is some(since) and since <= notice.since and calibrations.any(each => {
    each.reference == notice.suspect
      and each.instrument.lab == notice.to
      and (each.day is not some(day) or notice.since <= day)
  })
}

// A plain model of what a recall has to reach and since when, from everyone's records at once.
pub fn traced_back(calibrations: [Calibration]) -> Map<Instrument, Day> {
  var traced = Map.of_pairs([(standard.instrument, standard.since)])
  loop {
    before = copy traced
    for calibration in calibrations {
      since = before.get(calibration.reference) else continue
      day = calibration.day else since
      if since <= day {
        traced[calibration.instrument] = min(day, traced.get(calibration.instrument) else day)
      }
    }

    if traced == before { return traced }
  }
}
