// Instruments and records that several test files use.
import ./records { Calibration, Instrument }

// The letter is the lab.
pub const a0 = Instrument { lab: 0, serial: 0 }
pub const a1 = Instrument { lab: 0, serial: 1 }
pub const b0 = Instrument { lab: 1, serial: 0 }
pub const b1 = Instrument { lab: 1, serial: 1 }
pub const c0 = Instrument { lab: 2, serial: 0 }
pub const c1 = Instrument { lab: 2, serial: 1 }

// Each pair is a reference, and an instrument that was calibrated from it.
pub fn calibrations_of(pairs: [(Instrument, Instrument)]) -> List<Calibration> {
  pairs.map(((reference, instrument)) => Calibration { reference, instrument })
}
