// Instruments and records that several test files use.
import ./days { Day }
import ./records { Calibration, Instrument }

// The letter is the lab.
pub const a0 = Instrument { lab: 0, serial: 0 }
pub const a1 = Instrument { lab: 0, serial: 1 }
pub const b0 = Instrument { lab: 1, serial: 0 }
pub const b1 = Instrument { lab: 1, serial: 1 }
pub const c0 = Instrument { lab: 2, serial: 0 }
pub const c1 = Instrument { lab: 2, serial: 1 }

// Each pair is a reference, and an instrument that was calibrated from it.
pub fn calibrations_of(pairs: [(Instrument, Instrument)]) -> List<Calibration> {
  pairs.map(((reference, instrument)) => Calibration { reference, instrument })
}

// The same, with the day of each calibration.
pub fn dated(rows: [(Instrument, Instrument, Day)]) -> List<Calibration> {
  rows.map(((reference, instrument, day)) => Calibration { reference, instrument, day })
}

// For generated records. There are few, so that paths often merge and loop.
pub table Sample | instrument: Instrument {
  first_at_a     | a0
  second_at_a    | a1
  first_at_b     | b0
  second_at_b    | b1
  first_at_c     | c0
  second_at_c    | c1
}

pub fn calibrations_among(pairs: [(Sample, Sample)]) -> List<Calibration> {
  calibrations_of(pairs.map(((from, to)) => (from.instrument, to.instrument)))
}

// A plain model of what a recall has to reach, worked out from everyone's records at once.
pub fn traced_to(standard: Instrument, calibrations: [Calibration]) -> Set<Instrument> {
  var traced = Set.of([standard])
  loop {
    size_before = traced.size
    for calibration in calibrations {
      if traced.has(calibration.reference) { traced.add(calibration.instrument) }
    }

    if traced.size == size_before { return traced }
  }
}
