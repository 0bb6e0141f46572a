import ./node { Node }
import ./records { share_out }
import ./samples { a0, b0, b1, c0, calibrations_of, dated }

const b2 = Instrument { lab: 1, serial: 2 }
const b3 = Instrument { lab: 1, serial: 3 }

test "a chain leads to the urgent instrument whatever its days, unless it leaves the lab" {
  calibrations = dated([(b0, b1, 1), (b2, b0, 9)])
    + calibrations_of([(b0, b2), (a0, b2), (b3, c0), (c0, b1), (b1, b3)])
  records = share_out(calibrations, 3)[1]
  expect leaders_of(b1, records) == Set.of([b0, b1, b2])
  expect Node(1, records, urgent: none).leaders.is_empty()
}
