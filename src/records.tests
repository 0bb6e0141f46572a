import ./samples { a0, a1, b0, b1, c0, c1, calibrations_of, dated, from }

test "a lab holds only the calibrations that it took part in" {
  shares = share_out(calibrations_of([(a0, a1), (a0, b0), (a0, b1), (b0, c0), (c0, c1)]), 3)

  expect shares[0].undated_from(a0) == [a1, b0, b1]
  expect shares[1].undated_from(a0) == [b0, b1]
  expect shares[2].undated_from(a0).is_empty()

  expect shares[0].undated_from(b0).is_empty()
  expect shares[1].undated_from(b0) == [c0]
  expect shares[2].undated_from(b0) == [c0]

  expect shares[1].undated_from(c0).is_empty()
  expect shares[2].undated_from(c0) == [c1]
}

const mixed = dated([(a0, b0, 30), (a0, b1, 10), (a0, c0, 20), (a0, b0, 20), (a1, c1, 20)])
  + calibrations_of([(a0, a1)])

test "a dated calibration passes on its own day, and an undated one its reference's" {
  records = share_out(mixed, 3)[0]
  expect records.look_up(from(31, a0), none) == [from(31, a1)]
  expect records.look_up(from(20, a0), none)
    == [from(20, a1), from(20, c0), from(20, b0), from(30, b0)]
}

test "an earlier day finds only what's new" {
  records = share_out(mixed, 3)[0]
  expect records.look_up(from(11, a0), 20) == [from(11, a1)]
  expect records.look_up(from(10, a0), 20) == [from(10, a1), from(10, b1)]
  expect records.look_up(from(20, a0), 21) == [from(20, a1), from(20, c0), from(20, b0)]
}
