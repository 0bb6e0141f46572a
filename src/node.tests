import ./records { share_out }
import ./samples { a0, a1, b0, b1, c0, c1, calibrations_of }

const a0_to_b = Notice { suspect: a0, to: 1 }
const b0_to_c = Notice { suspect: b0, to: 2 }
const c0_to_b = Notice { suspect: c0, to: 1 }

fn origin(pairs: [(Instrument, Instrument)]) -> Node {
  Node.originate(a0, share_out(calibrations_of(pairs), 3)[0])
}

fn lab_b(pairs: [(Instrument, Instrument)]) -> Node {
  Node(1, share_out(calibrations_of(pairs), 3)[1])
}

test "the parent is acknowledged only after the rechecks and all that was passed on" {
  var node = lab_b([(a0, b0), (b0, c0), (b0, c1)])
  expect node.receive(:notice(a0_to_b)) == []
  expect node.next_recheck() == b0
  expect node.finish_recheck(b0) == [:notice(b0_to_c)]
  expect node.receive(:notice(a0_to_b)) == []
  expect node.receive(:ack(b0_to_c)) == [:ack(a0_to_b)]
  expect node.role is :idle and not node.has_announced
}

test "a repeated notice is acknowledged again, and starts no work" {
  var node = lab_b([(a0, b0)])
  _ = node.receive(:notice(a0_to_b))
  expect node.finish_recheck(b0) == [:ack(a0_to_b)]
  expect node.receive(:notice(a0_to_b)) == [:ack(a0_to_b)]
  expect node.role is :idle and node.next_recheck() is none
}

test "a working lab acknowledges a second notice at once, and its parent waits for that work" {
  var node = lab_b([(a0, b0), (c0, b1)])
  _ = node.receive(:notice(a0_to_b))
  expect node.receive(:notice(c0_to_b)) == [:ack(c0_to_b)]
  expect node.finish_recheck(b0) == []
  expect node.finish_recheck(b1) == [:ack(a0_to_b)]
}

test "a lab that has finished takes a new parent when more work comes" {
  var node = lab_b([(a0, b0), (c0, b1)])
  _ = node.receive(:notice(a0_to_b))
  _ = node.finish_recheck(b0)
  expect node.receive(:notice(c0_to_b)) == []
  expect node.receive(:notice(a0_to_b)) == [:ack(a0_to_b)]
  expect node.finish_recheck(b1) == [:ack(c0_to_b)]
}

test "a repeated acknowledgement doesn't stand in for another lab's" {
  var node = origin([(a0, b0), (a0, c0)])
  _ = node.finish_recheck(a0)
  _ = node.receive(:ack(a0_to_b))
  _ = node.receive(:ack(a0_to_b))
  expect not node.has_announced
  _ = node.receive(:ack(Notice { suspect: a0, to: 2 }))
  expect node.has_announced
}

test "a loop inside one lab ends, and needs no messages" {
  var node = origin([(a0, a0), (a0, a1), (a1, a0)])
  expect node.finish_recheck(a0) == []
  expect not node.has_announced
  expect node.finish_recheck(a1) == []
  expect node.has_announced
}
