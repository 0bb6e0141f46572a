// Why a recall reaches just what it should: the facts that every step keeps, and their lemmas.
part of cluster

// The list of rechecks has each one that a lab has saved, once.
spec fn lists_each_recheck(rechecks: [Instrument], nodes: [Node]) -> Bool {
  every instrument: Instrument {
    is_saved = instrument.lab < nodes.size and nodes[instrument.lab].rechecked.has(instrument)
    rechecks.count_of(instrument) == if is_saved { 1 } else { 0 }
  }
}

spec fn suspects_only_traced(
  nodes: [Node],
  sent: Set<Message>,
  calibrations: [Calibration],
  standard: Instrument,
) -> Bool {
  (every lab in 0..nodes.size {
    every instrument: Instrument {
      if nodes[lab].has_recalled(instrument) { traces_back(calibrations, standard, instrument) }
    }
  })
    and every notice: Notice {
      if sent.has(:notice(notice)) { traces_back(calibrations, standard, notice.suspect) }
    }
}

// Whatever was calibrated from a rechecked instrument is recalled, or its lab has been sent notice.
spec fn has_passed_on(node: Node, sent: Set<Message>) -> Bool {
  every suspect: Instrument {
    every instrument: Instrument {
      if node.rechecked.has(suspect) and node.records.show(suspect, instrument, none) {
        if instrument.lab == node.lab {
          node.has_recalled(instrument)
        } else {
          sent.has(:notice(Notice { suspect, to: instrument.lab }))
        }
      }
    }
  }
}

proof fn suspicion_spreads(
  calibrations: [Calibration],
  standard: Instrument,
  reference: Instrument,
) {
  claim every instrument: Instrument {
    if traces_back(calibrations, standard, reference)
        and calibrations.has(Calibration { reference, instrument }) {
      traces_back(calibrations, standard, instrument)
    }
  } by {
    prove every chain: Chain {
      if traces_within(calibrations, standard, reference, chain.links) {
        traces_back(calibrations, standard, instrument)
      }
    } by {
      chain_traces_back(calibrations, standard, instrument, Chain {
        links: max(chain.links, 0) + 1,
      })
    }
  }
}

proof fn chain_traces_back(
  calibrations: [Calibration],
  standard: Instrument,
  instrument: Instrument,
  chain: Chain,
) {
  require traces_within(calibrations, standard, instrument, chain.links)
  claim traces_back(calibrations, standard, instrument)
}

// After completion, every notice has been acted on and nothing is waiting.
proof fn link_is_rechecked(cluster: Cluster, link: Calibration) {
  require cluster.is_announced(),
    cluster.calibrations.has(link),
    cluster.rechecks.has(link.reference)
  claim cluster.rechecks.has(link.instrument)

  is_never_announced_early(cluster)
  (supplier, customer) = (cluster.nodes[link.reference.lab], cluster.nodes[link.instrument.lab])
  prove supplier.rechecked.has(link.reference)
  prove supplier.records.show(link.reference, link.instrument, none)
  prove customer.is_affected(link.instrument, link.reference)
  prove customer.has_recalled(link.instrument)
}

proof fn chain_is_rechecked(cluster: Cluster, instrument: Instrument, links: Int) {
  require cluster.is_announced()
  require traces_within(cluster.calibrations, cluster.standard, instrument, links)
  claim cluster.rechecks.has(instrument)
  decreases max(links, 0)

  if instrument != cluster.standard {
    prove every last in cluster.calibrations {
      if traces_within(cluster.calibrations, cluster.standard, last.reference, links - 1) {
        cluster.rechecks.has(last.instrument)
      }
    } by {
      chain_is_rechecked(cluster, last.reference, links - 1)
      link_is_rechecked(cluster, last)
    }
  }
}
