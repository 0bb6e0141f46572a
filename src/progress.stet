// Why a recall can't go on forever: a count of the work left, which no step raises.
part of cluster

// Every day that an instrument can be suspect from.
spec fn possible_days(calibrations: [Calibration], standard: Suspicion) -> [Day] {
  [standard.since] + calibrations.filter_map(each => each.day)
}

// For each day, a calibration calls for three things at most: its instrument is recalled, that's
// passed on, and the notice about its reference is answered. Counting those that a recall never
// needs does no harm.
spec fn work_left_for(link: Calibration, since: Day, nodes: [Node]) -> Int {
  claim 0 <= result <= 3

  supplier = nodes.get(link.reference.lab) else return 0
  customer = nodes.get(link.instrument.lab) else return 0
  suspicion = Suspicion { since, instrument: link.instrument }
  notice = Notice { suspect: link.reference, since, to: link.instrument.lab }
  Int(not customer.has_recalled(suspicion))
    + Int(not covers(customer.rechecked, suspicion))
    + Int(not covers(supplier.rechecked, notice.suspicion()) or supplier.unanswered.has(notice))
}

spec fn work_left_on(calibrations: [Calibration], day: Day, nodes: [Node]) -> Int {
  claim 0 <= result <= 3 * calibrations.size

  calibrations.sum(link => work_left_for(link, day, nodes))
}

spec fn total_work_left(calibrations: [Calibration], days: [Day], nodes: [Node]) -> Int {
  days.sum(day => work_left_on(calibrations, day, nodes))
}

// A lab waits only for notices with a day that it has passed on.
spec fn awaits_only_customers(node: Node) -> Bool {
  every notice: Notice {
    if node.unanswered.has(notice) {
      covers(node.rechecked, notice.suspicion()) and node.is_for_customer(notice)
    }
  }
}

proof fn counts_days(calibrations: [Calibration], standard: Suspicion) {
  claim possible_days(calibrations, standard).size
    == 1 + calibrations.count(each => each.day is not none)

  if calibrations.size > 0 { counts_days(calibrations[..calibrations.size - 1], standard) }
}

proof fn chain_has_possible_day(
  calibrations: [Calibration],
  standard: Suspicion,
  suspicion: Suspicion,
  links: Int,
) {
  require traces_within(calibrations, standard, suspicion, links)
  claim possible_days(calibrations, standard).has(suspicion.since)
  claim suspicion == standard
    or any link in calibrations { link.instrument == suspicion.instrument }
  decreases max(links, 0)

  if suspicion != standard {
    prove every from: Suspicion {
      if traces_within(calibrations, standard, from, links - 1) {
        possible_days(calibrations, standard).has(from.since)
      }
    } by {
      chain_has_possible_day(calibrations, standard, from, links - 1)
    }
  }
}

// The count has a place for whatever a recall can reach.
proof fn is_counted(calibrations: [Calibration], standard: Suspicion, suspicion: Suspicion) {
  require traces_back(calibrations, standard, suspicion)

  spec has_place = possible_days(calibrations, standard).has(suspicion.since)
    and (suspicion == standard
      or any link in calibrations { link.instrument == suspicion.instrument })
  claim has_place

  prove every chain: ChainLength {
    if traces_within(calibrations, standard, suspicion, chain.links) { has_place }
  } by {
    chain_has_possible_day(calibrations, standard, suspicion, chain.links)
  }
}

proof fn total_falls(calibrations: [Calibration], days: [Day], before: [Node], after: [Node]) {
  require every link in calibrations {
    every day: Day {
      work_left_for(link, day, after) <= work_left_for(link, day, before)
    }
  }

  claim total_work_left(calibrations, days, after) <= total_work_left(calibrations, days, before)
  claim every link in calibrations {
    every day in days {
      if work_left_for(link, day, after) < work_left_for(link, day, before) {
        total_work_left(calibrations, days, after) < total_work_left(calibrations, days, before)
      }
    }
  }

  if days.size > 0 {
    total_falls(calibrations, days[..days.size - 1], before, after)
  }
}

// A calibration between the two instruments, if any passes the one suspicion on as the other.
spec fn link_between(calibrations: [Calibration], from: Suspicion, to: Suspicion) -> Calibration {
  undated = Calibration { reference: from.instrument, instrument: to.instrument }
  if calibrations.has(undated) { undated } else { Calibration { ..undated, day: to.since } }
}

proof fn receiving_adds_no_work(
  calibrations: [Calibration],
  standard: Suspicion,
  nodes: [Node],
  message: Message,
  after: Node,
  sends: [Message],
) {
  spec lab = message.receiver()

  require hold_their_shares(nodes, calibrations), are_consistent(nodes), lab < nodes.size
  require awaits_only_customers(nodes[lab]), is_receive_step(nodes[lab], message, after, sends)
  require traces_back(calibrations, standard, message.subject().suspicion())

  spec days = possible_days(calibrations, standard)
  spec work_before = total_work_left(calibrations, days, nodes)
  spec work_after = total_work_left(calibrations, days, nodes.with_item_at(lab, after))
  claim work_after <= work_before
  claim if message is :ack(notice) and nodes[lab].unanswered.has(notice) {
    work_after < work_before
  }

  claim if message is :notice(notice) and nodes[lab].role != :working_for(notice) {
    sends == [:ack(notice)] or work_after < work_before
  }

  // No calibration's count rises for any day, so it's enough to name one whose count falls.
  next = nodes.with_item_at(lab, after)
  total_falls(calibrations, days, nodes, next)
  is_counted(calibrations, standard, message.subject().suspicion())
  match message {
    :ack(notice) => if nodes[lab].unanswered.has(notice) {
      prove every to: Suspicion {
        if to.instrument.lab == notice.to and nodes[lab].records.lead(notice.suspicion(), to) {
          work_after < work_before
        }
      } by {
        link = link_between(calibrations, notice.suspicion(), to)
        prove calibrations.has(link)
        prove work_left_for(link, notice.since, next) < work_left_for(link, notice.since, nodes)
      }
    }
    :notice(notice) => if after.role != nodes[lab].role {
      queue = if after.waiting.is_empty() { after.backlog.days } else { after.waiting.days }
      to = Suspicion { since: queue.value_at(0), instrument: queue.key_at(0) }
      prove after.has_to_pass_on(to) and not nodes[lab].has_recalled(to)
      prove nodes[lab].is_affected(to, notice.suspicion())
      link = link_between(calibrations, notice.suspicion(), to)
      prove calibrations.has(link)
      prove days.has(to.since)
      prove work_left_for(link, to.since, next) < work_left_for(link, to.since, nodes)
    }
  }
}

proof fn passing_does_work(
  calibrations: [Calibration],
  standard: Suspicion,
  nodes: [Node],
  done: Suspicion,
  after: Node,
  sends: [Message],
) {
  spec lab = done.instrument.lab

  require hold_their_shares(nodes, calibrations), are_consistent(nodes), lab < nodes.size
  require traces_back(calibrations, standard, done), is_passing_step(nodes[lab], done, after, sends)

  spec days = possible_days(calibrations, standard)
  spec work_before = total_work_left(calibrations, days, nodes)
  spec work_after = total_work_left(calibrations, days, nodes.with_item_at(lab, after))
  claim work_after <= work_before
  claim done == standard or work_after < work_before

  next = nodes.with_item_at(lab, after)
  total_falls(calibrations, days, nodes, next)
  is_counted(calibrations, standard, done)
  prove every link in calibrations {
    if link.instrument == done.instrument { work_after < work_before }
  } by {
    prove work_left_for(link, done.since, next) < work_left_for(link, done.since, nodes)
  }
}
