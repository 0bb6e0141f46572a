import ./samples { a0, b0, b1, b2, b3, c0, calibrations_of, dated, lab_b, node_at }

test "a chain leads to the urgent instrument whatever its days, unless it leaves the lab" {
  calibrations = dated([(b0, b1, 1), (b2, b0, 9)])
    + calibrations_of([(b0, b2), (a0, b2), (b3, c0), (c0, b1), (b1, b3)])
  expect node_at(lab_b, calibrations, urgent: b1).leaders == Set.of([b0, b1, b2])
  expect node_at(lab_b, calibrations, urgent: none).leaders.is_empty()
}
