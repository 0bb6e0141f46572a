// Why a recall can't go on forever: a count of the work left, which no step raises.
part of cluster

// A calibration calls for three things at most: its instrument is recalled, it's rechecked, and the
// notice about its reference is answered. Counting those that a recall never needs does no harm.
spec fn work_left_for(link: Calibration, nodes: [Node]) -> Int {
  claim 0 <= result <= 3

  supplier = nodes.get(link.reference.lab) else return 0
  customer = nodes.get(link.instrument.lab) else return 0
  notice = Notice { suspect: link.reference, to: link.instrument.lab }
  Int(not customer.has_recalled(link.instrument))
    + Int(not customer.rechecked.has(link.instrument))
    + Int(not supplier.rechecked.has(link.reference) or supplier.unanswered.has(notice))
}

spec fn total_work_left(calibrations: [Calibration], nodes: [Node]) -> Int {
  calibrations.sum(link => work_left_for(link, nodes))
}

// A lab waits only for notices that its records call for, about instruments that it has rechecked.
spec fn awaits_only_customers(node: Node) -> Bool {
  every notice: Notice {
    if node.unanswered.has(notice) {
      node.rechecked.has(notice.suspect) and node.is_customer(notice.to, notice.suspect)
    }
  }
}

proof fn total_falls(calibrations: [Calibration], before: [Node], after: [Node]) {
  require every link in calibrations { work_left_for(link, after) <= work_left_for(link, before) }
  claim total_work_left(calibrations, after) <= total_work_left(calibrations, before)
  claim every link in calibrations {
    if work_left_for(link, after) < work_left_for(link, before) {
      total_work_left(calibrations, after) < total_work_left(calibrations, before)
    }
  }

  if calibrations.size > 0 {
    total_falls(calibrations[..calibrations.size - 1], before, after)
  }
}

proof fn receiving_adds_no_work(
  calibrations: [Calibration],
  nodes: [Node],
  message: Message,
  after: Node,
  sends: [Message],
) {
  spec lab = message.receiver()

  require hold_their_shares(nodes, calibrations), are_consistent(nodes), lab < nodes.size
  require awaits_only_customers(nodes[lab]), is_receive_step(nodes[lab], message, after, sends)

  spec work_before = total_work_left(calibrations, nodes)
  spec work_after = total_work_left(calibrations, nodes.with_item_at(lab, after))
  claim work_after <= work_before
  claim if message is :ack(notice) and nodes[lab].unanswered.has(notice) {
    work_after < work_before
  }

  claim if message is :notice(notice) and nodes[lab].role != :working_for(notice) {
    sends == [:ack(notice)] or work_after < work_before
  }

  // No calibration's count rises, so it's enough to name one whose count falls.
  next = nodes.with_item_at(lab, after)
  total_falls(calibrations, nodes, next)
  match message {
    :ack(notice) => if nodes[lab].unanswered.has(notice) {
      prove every instrument: Instrument {
        if instrument.lab == notice.to
            and nodes[lab].records.show(notice.suspect, instrument, none) {
          work_after < work_before
        }
      } by {
        link = Calibration { reference: notice.suspect, instrument }
        prove calibrations.has(link)
        prove work_left_for(link, next) < work_left_for(link, nodes)
      }
    }
    :notice(notice) => if after.role != nodes[lab].role {
      link = Calibration { reference: notice.suspect, instrument: after.waiting.key_at(0) }
      prove calibrations.has(link)
      prove work_left_for(link, next) < work_left_for(link, nodes)
    }
  }
}

proof fn rechecking_does_work(
  calibrations: [Calibration],
  standard: Instrument,
  nodes: [Node],
  done: Instrument,
  after: Node,
  sends: [Message],
) {
  require hold_their_shares(nodes, calibrations), are_consistent(nodes), done.lab < nodes.size
  require traces_back(calibrations, standard, done),
    is_recheck_step(nodes[done.lab], done, after, sends)

  spec work_before = total_work_left(calibrations, nodes)
  spec work_after = total_work_left(calibrations, nodes.with_item_at(done.lab, after))
  claim work_after <= work_before
  claim done == standard or work_after < work_before

  next = nodes.with_item_at(done.lab, after)
  total_falls(calibrations, nodes, next)
}
