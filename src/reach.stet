// Why a recall reaches just what it should: the facts that every step keeps, and their lemmas.
part of cluster

// The list of rechecks has each one that a lab has saved, once.
spec fn lists_each_recheck(rechecks: [Instrument], nodes: [Node]) -> Bool {
  every instrument: Instrument {
    is_saved = instrument.lab < nodes.size and nodes[instrument.lab].rechecked.has(instrument)
    rechecks.count_of(instrument) == if is_saved { 1 } else { 0 }
  }
}

spec fn suspects_only_traced(
  nodes: [Node],
  sent: Set<Message>,
  calibrations: [Calibration],
  standard: Suspicion,
) -> Bool {
  (every lab in 0..nodes.size {
    every each: Suspicion {
      if nodes[lab].has_to_pass_on(each) or lists(nodes[lab].rechecked, each) {
        traces_back(calibrations, standard, each)
      }
    }
  })
    and every notice: Notice {
      if sent.has(:notice(notice)) { traces_back(calibrations, standard, notice.suspicion()) }
    }
}

spec fn notifies_only_customers(nodes: [Node], sent: Set<Message>) -> Bool {
  every notice: Notice {
    if sent.has(:notice(notice)) {
      notice.suspect.lab < nodes.size and nodes[notice.suspect.lab].is_for_customer(notice)
    }
  }
}

// Whatever a rechecked instrument leads to at another lab, that lab has been sent a notice that
// leads there too. It may have a later day, if the earlier one changed nothing for that lab.
spec fn has_notified(node: Node, sent: Set<Message>) -> Bool {
  every from: Suspicion {
    every to: Suspicion {
      if lists(node.rechecked, from)
          and node.records.lead(from, to)
          and to.instrument.lab != node.lab {
        is_told(node.records, sent, to)
      }
    }
  }
}

spec fn is_told(share: Records, sent: Set<Message>, to: Suspicion) -> Bool {
  any notice: Notice { sent.has(:notice(notice)) and tells(share, notice, to) }
}

spec fn tells(share: Records, notice: Notice, to: Suspicion) -> Bool {
  notice.to == to.instrument.lab and share.lead(notice.suspicion(), to)
}

proof fn still_has_notified(
  before: Node,
  sent: Set<Message>,
  done: Suspicion,
  after: Node,
  sends: [Message],
  sent_after: Set<Message>,
) {
  require has_notified(before, sent), is_passing_step(before, done, after, sends)
  require every notice: Notice {
    if sent.has(:notice(notice)) or after.unanswered.has(notice) { sent_after.has(:notice(notice)) }
  }

  claim has_notified(after, sent_after)

  // What's new has a new notice, and the rest had one for a later day.
  known = before.rechecked.get(done.instrument)
  prove every to: Suspicion {
    if not covers(before.rechecked, done)
        and before.records.lead(done, to)
        and to.instrument.lab != before.lab {
      is_told(before.records, sent_after, to)
    }
  } by {
    if before.records.newly_lead(done, known, to) {
      notice = Notice { suspect: done.instrument, since: done.since, to: to.instrument.lab }
      prove after.unanswered.has(notice)
      prove sent_after.has(:notice(notice)) and tells(before.records, notice, to)
    } else if known is some(since) {
      prove lists(before.rechecked, Suspicion { ..done, since })
      prove is_told(before.records, sent, to)
    }
  }
}

proof fn suspicion_spreads(calibrations: [Calibration], standard: Suspicion, from: Suspicion) {
  claim every to: Suspicion {
    if traces_back(calibrations, standard, from) and passes_on(calibrations, from, to) {
      traces_back(calibrations, standard, to)
    }
  } by {
    prove every chain: ChainLength {
      if traces_within(calibrations, standard, from, chain.links) {
        traces_back(calibrations, standard, to)
      }
    } by {
      chain_traces_back(calibrations, standard, to, ChainLength { links: max(chain.links, 0) + 1 })
    }
  }
}

proof fn chain_traces_back(
  calibrations: [Calibration],
  standard: Suspicion,
  suspicion: Suspicion,
  chain: ChainLength,
) {
  require traces_within(calibrations, standard, suspicion, chain.links)
  claim traces_back(calibrations, standard, suspicion)
}

// The instrument has been rechecked, and this day or an earlier one has been passed on.
spec fn Cluster.has_passed_on(self, suspicion: Suspicion) -> Bool {
  lab = suspicion.instrument.lab
  lab < @nodes.size and covers(@nodes[lab].rechecked, suspicion)
}

// What a calibration that leads to `to` leads to from `earlier`: the same if it's dated.
spec fn moved_up(share: Records, earlier: Suspicion, to: Suspicion) -> Suspicion {
  if share.lead(earlier, to) { to } else { Suspicion { ..to, since: earlier.since } }
}

// An earlier day leads to every instrument that a later one does, and no later.
proof fn earlier_day_is_enough(node: Node, suspects: Suspects, from: Suspicion, to: Suspicion) {
  require node.has_followed(suspects), covers(suspects, from), node.is_affected(to, from)
  claim node.has_recalled(to)

  earlier = Suspicion { ..from, since: suspects[from.instrument] }
  prove lists(suspects, earlier) and node.is_affected(moved_up(node.records, earlier, to), earlier)
}

// After completion, every notice has been acted on and nothing is waiting.
proof fn link_is_rechecked(cluster: Cluster, from: Suspicion, to: Suspicion) {
  require cluster.is_announced(),
    passes_on(cluster.calibrations, from, to),
    cluster.has_passed_on(from)
  claim cluster.has_passed_on(to)

  is_never_announced_early(cluster)
  supplier = cluster.nodes[from.instrument.lab]
  customer = cluster.nodes[to.instrument.lab]
  if to.instrument.lab == from.instrument.lab {
    earlier_day_is_enough(supplier, supplier.rechecked, from, to)
  } else {
    earlier = Suspicion { ..from, since: supplier.rechecked[from.instrument] }
    told = moved_up(supplier.records, earlier, to)
    prove is_told(supplier.records, cluster.sent, told)
    prove every notice: Notice {
      if cluster.sent.has(:notice(notice)) and tells(supplier.records, notice, told) {
        customer.has_recalled(told)
      }
    } by {
      earlier_day_is_enough(customer, customer.heard, notice.suspicion(), told)
    }
  }
}

proof fn chain_is_rechecked(cluster: Cluster, suspicion: Suspicion, links: Int) {
  require cluster.is_announced()
  require traces_within(cluster.calibrations, cluster.standard, suspicion, links)
  claim cluster.has_passed_on(suspicion)
  decreases max(links, 0)

  if suspicion != cluster.standard {
    prove every from: Suspicion {
      if passes_on(cluster.calibrations, from, suspicion)
          and traces_within(cluster.calibrations, cluster.standard, from, links - 1) {
        cluster.has_passed_on(suspicion)
      }
    } by {
      chain_is_rechecked(cluster, from, links - 1)
      link_is_rechecked(cluster, from, suspicion)
    }
  }
}
