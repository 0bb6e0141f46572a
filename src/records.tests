import ./samples { a0, a1, b0, b1, c0, c1, calibrations_of }

test "a lab holds only the calibrations that it took part in" {
  shares = share_out(calibrations_of([(a0, a1), (a0, b0), (a0, b1), (b0, c0), (c0, c1)]), 3)

  expect shares[0].calibrated_from(a0) == [a1, b0, b1]
  expect shares[1].calibrated_from(a0) == [b0, b1]
  expect shares[2].calibrated_from(a0).is_empty()

  expect shares[0].calibrated_from(b0).is_empty()
  expect shares[1].calibrated_from(b0) == [c0]
  expect shares[2].calibrated_from(b0) == [c0]

  expect shares[1].calibrated_from(c0).is_empty()
  expect shares[2].calibrated_from(c0) == [c1]
}
