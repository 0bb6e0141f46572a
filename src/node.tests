import ./samples {
  a0, a1, about, b0, b1, b2, b3, c0, c1, calibrations_of, dated, from, lab_a, lab_b, lab_c, node_at,
}

test "the parent is acknowledged only after the rechecks and all that was passed on" {
  var node = node_at(lab_b, calibrations_of([(a0, b0), (b0, c0), (b0, c1)]))
  expect node.receive(:notice(about(a0, 0, lab_b))) == []
  expect node.next_recheck() == b0
  expect node.finish(:recheck(b0)) == [:notice(about(b0, 0, lab_c))]
  expect node.receive(:notice(about(a0, 0, lab_b))) == []
  expect node.receive(:ack(about(b0, 0, lab_c))) == [:ack(about(a0, 0, lab_b))]
  expect node.role is :idle and not node.has_announced
}

test "a repeated notice is acknowledged again, and starts no work" {
  var node = node_at(lab_b, calibrations_of([(a0, b0)]))
  _ = node.receive(:notice(about(a0, 0, lab_b)))
  expect node.finish(:recheck(b0)) == [:ack(about(a0, 0, lab_b))]
  expect node.receive(:notice(about(a0, 0, lab_b))) == [:ack(about(a0, 0, lab_b))]
  expect node.role is :idle and node.next_recheck() is none
}

test "a working lab acknowledges a second notice at once, and its parent waits for that work" {
  var node = node_at(lab_b, calibrations_of([(a0, b0), (c0, b1)]))
  _ = node.receive(:notice(about(a0, 0, lab_b)))
  expect node.receive(:notice(about(c0, 0, lab_b))) == [:ack(about(c0, 0, lab_b))]
  expect node.finish(:recheck(b0)) == []
  expect node.finish(:recheck(b1)) == [:ack(about(a0, 0, lab_b))]
}

test "a lab that has finished takes a new parent when more work comes" {
  var node = node_at(lab_b, calibrations_of([(a0, b0), (c0, b1)]))
  _ = node.receive(:notice(about(a0, 0, lab_b)))
  _ = node.finish(:recheck(b0))
  expect node.receive(:notice(about(c0, 0, lab_b))) == []
  expect node.receive(:notice(about(a0, 0, lab_b))) == [:ack(about(a0, 0, lab_b))]
  expect node.finish(:recheck(b1)) == [:ack(about(c0, 0, lab_b))]
}

test "a repeated acknowledgement doesn't stand in for another lab's" {
  var node = node_at(lab_a, calibrations_of([(a0, b0), (a0, c0)]))
  _ = node.finish(:recheck(a0))
  _ = node.receive(:ack(about(a0, 0, lab_b)))
  _ = node.receive(:ack(about(a0, 0, lab_b)))
  expect not node.has_announced
  _ = node.receive(:ack(about(a0, 0, lab_c)))
  expect node.has_announced
}

test "a loop inside one lab ends, and needs no messages" {
  var node = node_at(lab_a, calibrations_of([(a0, a0), (a0, a1), (a1, a0)]))
  expect node.finish(:recheck(a0)) == []
  expect not node.has_announced
  expect node.finish(:recheck(a1)) == []
  expect node.has_announced
}

test "an earlier day after the recheck is passed on, and the new parent waits for that" {
  var node = node_at(lab_b, dated([(a0, b0, 9), (a1, b0, 3), (b0, c0, 8)]))
  _ = node.receive(:notice(about(a0, 0, lab_b)))
  expect node.finish(:recheck(b0)) == [:ack(about(a0, 0, lab_b))]

  expect node.receive(:notice(about(a1, 2, lab_b))) == []
  expect node.next_recheck() is none and node.next_earlier_day() == from(3, b0)
  expect node.finish(:earlier_day(from(3, b0))) == [:notice(about(b0, 3, lab_c))]
  expect node.receive(:ack(about(b0, 3, lab_c))) == [:ack(about(a1, 2, lab_b))]
}

test "an earlier day before the recheck just takes the later one's place" {
  var node = node_at(lab_b, calibrations_of([(a0, b0), (b0, c0)]))
  for day in [5, 3, 4] { _ = node.receive(:notice(about(a0, day, lab_b))) }
  expect node.finish(:recheck(b0)) == [:notice(about(b0, 3, lab_c))]
  expect node.next_earlier_day() is none
}

test "notices for two days each need their own acknowledgement" {
  (first, last) = each((5, 3), (3, 5))
  var node = node_at(lab_b, calibrations_of([(a0, b0), (b0, c0)]))
  _ = node.receive(:notice(about(a0, 5, lab_b)))
  _ = node.finish(:recheck(b0))
  expect node.receive(:notice(about(a0, 3, lab_b))) == [:ack(about(a0, 3, lab_b))]
  _ = node.finish(:earlier_day(from(3, b0)))
  for _ in 0..2 { expect node.receive(:ack(about(b0, first, lab_c))) == [] }
  expect node.receive(:ack(about(b0, last, lab_c))) == [:ack(about(a0, 5, lab_b))]
}

test "a customer is notified again only if the earlier day is news for it" {
  calibrations = calibrations_of([(a0, b0)]) + dated([(b0, c0, 7), (b0, a1, 4), (b0, c1, 2)])
  var node = node_at(lab_b, calibrations)
  _ = node.receive(:notice(about(a0, 5, lab_b)))
  expect node.finish(:recheck(b0)) == [:notice(about(b0, 5, lab_c))]
  _ = node.receive(:notice(about(a0, 3, lab_b)))
  expect node.finish(:earlier_day(from(3, b0))) == [:notice(about(b0, 3, lab_a))]
}

test "the urgent instrument is next, wherever it is in the queue" {
  (urgent, other) = each((b0, b1), (b1, b0))
  var node = node_at(lab_b, calibrations_of([(a0, b0), (a0, b1)]), urgent)
  expect node.next_recheck() is none
  _ = node.receive(:notice(about(a0, 0, lab_b)))
  expect node.next_recheck() == urgent
  _ = node.finish(:recheck(urgent))
  expect node.next_recheck() == other
}

test "an earlier day goes ahead of the queue only if it may recall the urgent instrument" {
  calibrations = calibrations_of([(a0, b0), (a0, b2)]) + dated([(b0, b1, 5), (b0, b1, 2)])
  var node = node_at(lab_b, calibrations, urgent: b1)
  _ = node.receive(:notice(about(a0, 9, lab_b)))
  _ = node.finish(:recheck(b0))
  _ = node.receive(:notice(about(a0, 6, lab_b)))
  expect node.next_earlier_day() is none

  _ = node.receive(:notice(about(a0, 5, lab_b)))
  expect node.next_earlier_day() == from(5, b0)
  _ = node.finish(:earlier_day(from(5, b0)))
  expect node.next_recheck() == b1

  // Once it's recalled, there's no more hurry.
  _ = node.receive(:notice(about(a0, 1, lab_b)))
  expect node.next_earlier_day() is none
  _ = node.finish(:recheck(b1))
  expect node.next_earlier_day() is none
}

test "a day may recall another leader only if it moves back past a pending date" {
  calibrations = calibrations_of([(b0, b2)]) + dated([(b2, b1, 5), (b0, b3, 8), (a0, b0, 8)])
  var node = node_at(lab_b, calibrations, urgent: b1)
  expect node.may_recall_leader(from(5, b0), known: 6)
  expect not node.may_recall_leader(from(6, b0), known: 9)
  expect not node.may_recall_leader(from(4, b0), known: 5)
  expect not node.may_recall_leader(from(5, b3), known: 6)

  node.pending_dates.strike_off(b2, [from(5, b1)])
  expect not node.may_recall_leader(from(5, b0), known: 6)
}
