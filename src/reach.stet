// Why a recall reaches just what it should: the facts that every step keeps, and their lemmas.
part of cluster

// The list of rechecks has each one that a lab has saved, once.
spec fn lists_each_recheck(rechecks: [Instrument], nodes: [Node]) -> Bool {
  every instrument: Instrument {
    is_saved = instrument.lab < nodes.size and nodes[instrument.lab].rechecked.has(instrument)
    rechecks.count_of(instrument) == if is_saved { 1 } else { 0 }
  }
}

spec fn suspects_only_traced(
  nodes: [Node],
  sent: Set<Message>,
  calibrations: [Calibration],
  standard: Suspicion,
) -> Bool {
  (every lab in 0..nodes.size {
    every each: Suspicion {
      if nodes[lab].has_to_pass_on(each) or lists(nodes[lab].rechecked, each) {
        traces_back(calibrations, standard, each)
      }
    }
  })
    and every notice: Notice {
      if sent.has(:notice(notice)) { traces_back(calibrations, standard, notice.suspicion()) }
    }
}

spec fn notifies_only_customers(nodes: [Node], sent: Set<Message>) -> Bool {
  every notice: Notice {
    if sent.has(:notice(notice)) {
      notice.suspect.lab < nodes.size and nodes[notice.suspect.lab].is_for_customer(notice)
    }
  }
}

// Whatever a rechecked instrument leads to at another lab, that lab has been sent a notice that
// leads there too. It may have a later day, if the earlier one changed nothing for that lab.
spec fn has_notified(node: Node, sent: Set<Message>) -> Bool {
  every from: Suspicion {
    every to: Suspicion {
      if lists(node.rechecked, from)
          and node.records.lead(from, to)
          and to.instrument.lab != node.lab {
        any notice: Notice {
          sent.has(:notice(notice))
            and notice.to == to.instrument.lab
            and node.records.lead(notice.suspicion(), to)
        }
      }
    }
  }
}

proof fn suspicion_spreads(calibrations: [Calibration], standard: Suspicion, from: Suspicion) {
  claim every to: Suspicion {
    if traces_back(calibrations, standard, from) and passes_on(calibrations, from, to) {
      traces_back(calibrations, standard, to)
    }
  } by {
    prove every chain: Chain {
      if traces_within(calibrations, standard, from, chain.links) {
        traces_back(calibrations, standard, to)
      }
    } by {
      chain_traces_back(calibrations, standard, to, Chain { links: max(chain.links, 0) + 1 })
    }
  }
}

proof fn chain_traces_back(
  calibrations: [Calibration],
  standard: Suspicion,
  suspicion: Suspicion,
  chain: Chain,
) {
  require traces_within(calibrations, standard, suspicion, chain.links)
  claim traces_back(calibrations, standard, suspicion)
}

// The instrument has been rechecked, and this day or an earlier one has been passed on.
spec fn Cluster.has_passed_on(self, suspicion: Suspicion) -> Bool {
  lab = suspicion.instrument.lab
  lab < @nodes.size and covers(@nodes[lab].rechecked, suspicion)
}

// After completion, every notice has been acted on and nothing is waiting.
proof fn link_is_rechecked(cluster: Cluster, from: Suspicion, to: Suspicion) {
  require cluster.is_announced(),
    passes_on(cluster.calibrations, from, to),
    cluster.has_passed_on(from)
  claim cluster.has_passed_on(to)

  is_never_announced_early(cluster)
}

proof fn chain_is_rechecked(cluster: Cluster, suspicion: Suspicion, links: Int) {
  require cluster.is_announced()
  require traces_within(cluster.calibrations, cluster.standard, suspicion, links)
  claim cluster.has_passed_on(suspicion)
  decreases max(links, 0)

  if suspicion != cluster.standard {
    prove every from: Suspicion {
      if passes_on(cluster.calibrations, from, suspicion)
          and traces_within(cluster.calibrations, cluster.standard, from, links - 1) {
        cluster.has_passed_on(suspicion)
      }
    } by {
      chain_is_rechecked(cluster, from, links - 1)
      link_is_rechecked(cluster, from, suspicion)
    }
  }
}
