// Calibration records, and the share of them that each lab holds.

// Labs are numbered from 0.
pub type Lab = Size

pub data Instrument { lab: Lab, serial: Size }

// `instrument` was calibrated from `reference`.
pub data Calibration { reference: Instrument, instrument: Instrument }

// What one lab has on file: the calibrations that it carried out, and those that it received.
pub type Records { by_reference: Map<Instrument, List<Instrument>> }

pub fn Records.calibrated_from(self, reference: Instrument) -> [Instrument] {
  if @by_reference.get(reference) is some(instruments) { instruments } else { [] }
}

fn Records.file(edit self, calibration: Calibration) {
  @by_reference.get_or_insert(calibration.reference, []).push(calibration.instrument)
}

// Returns each lab's records. A calibration is filed by the labs at its two ends, and no others.
pub fn share_out(calibrations: [Calibration], lab_count: Size) -> List<Records> {
  var shares = List.filled(lab_count, Records { by_reference: Map() })
  for calibration in calibrations {
    (supplier, customer) = (calibration.reference.lab, calibration.instrument.lab)
    shares[supplier].file(calibration)
    if customer != supplier { shares[customer].file(calibration) }
  }

  shares
}
