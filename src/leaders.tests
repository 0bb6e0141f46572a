import ./records { share_out }
import ./samples { a0, b0, b1, c0, calibrations_of, dated, from }

const b2 = Instrument { lab: 1, serial: 2 }
const b3 = Instrument { lab: 1, serial: 3 }

test "a chain leads to the urgent instrument whatever its days, unless it leaves the lab" {
  calibrations = dated([(b0, b1, 1), (b2, b0, 9)])
    + calibrations_of([(b0, b2), (a0, b2), (b3, c0), (c0, b1), (b1, b3)])
  records = share_out(calibrations, 3)[1]
  expect Leaders(b1, records).instruments == Set.of([b0, b1, b2])
  expect Leaders(none, records).instruments.is_empty()
}

test "a day may recall more only if it passes a calibration that the recall hasn't followed" {
  calibrations = calibrations_of([(b0, b2)]) + dated([(b2, b1, 5), (b0, b3, 8), (a0, b0, 8)])
  var leaders = Leaders(b1, share_out(calibrations, 3)[1])
  expect leaders.may_recall_more(from(5, b0), known: 6)
  expect not leaders.may_recall_more(from(6, b0), known: 9)
  expect not leaders.may_recall_more(from(4, b0), known: 5)
  expect not leaders.may_recall_more(from(5, b3), known: 6)

  leaders.follow(b2, [from(5, b1)])
  expect not leaders.may_recall_more(from(5, b0), known: 6)
}
