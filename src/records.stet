// Calibration records, and the share of them that each lab holds.
import ./days { Day }

// Labs are numbered from 0.
pub type Lab = Size

pub data Instrument { lab: Lab, serial: Size }

// `instrument` was calibrated from `reference`, on `day` if the record gives one.
pub data Calibration { reference: Instrument, instrument: Instrument, day: Day? = none }

// What one lab has on file: the calibrations that it carried out, and those that it received.
pub type Records { by_reference: Map<Instrument, List<Instrument>> }

pub spec fn Records.show(self, reference: Instrument, instrument: Instrument) -> Bool {
  @by_reference.get(reference) is some(instruments) and instruments.has(instrument)
}

// These are the calibrations that `lab` took part in, and no others.
pub spec fn Records.are_share_of(self, calibrations: [Calibration], lab: Int) -> Bool {
  every reference: Instrument {
    every instrument: Instrument {
      @show(reference, instrument)
        == (calibrations.has(Calibration { reference, instrument })
          and (reference.lab == lab or instrument.lab == lab))
    }
  }
}

pub fn Records.calibrated_from(self, reference: Instrument) -> [Instrument] {
  claim every instrument: Instrument { result.has(instrument) == @show(reference, instrument) }

  if @by_reference.get(reference) is some(instruments) { instruments } else { [] }
}

fn Records.file(edit self, calibration: Calibration) {
  claim every reference: Instrument {
    every instrument: Instrument {
      @show(reference, instrument)
        == ((old self).show(reference, instrument)
          or calibration == Calibration { reference, instrument })
    }
  }

  @by_reference.get_or_insert(calibration.reference, []).push(calibration.instrument)
}

// Returns each lab's records. A calibration is filed by the labs at its two ends, and no others.
pub fn share_out(calibrations: [Calibration], lab_count: Size) -> List<Records> {
  require calibrations.all(
    each => each.reference.lab < lab_count and each.instrument.lab < lab_count
  )

  claim result.size == lab_count
  claim every lab in 0..lab_count { result[lab].are_share_of(calibrations, lab) }

  var shares = List.filled(lab_count, Records { by_reference: Map() })
  for at, calibration in calibrations {
    invariant every lab in 0..lab_count { shares[lab].are_share_of(calibrations[..at], lab) }

    (supplier, customer) = (calibration.reference.lab, calibration.instrument.lab)
    shares[supplier].file(calibration)
    if customer != supplier { shares[customer].file(calibration) }
  }

  shares
}
