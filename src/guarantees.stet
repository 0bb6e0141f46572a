// The rules of NOTES.md, for every state that a Cluster can reach.
part of cluster

pub spec fn Cluster.is_announced(self) -> Bool {
  any node in @nodes { node.has_announced }
}

// Whether a chain of at most `links` calibrations leads from the standard to the instrument.
spec fn traces_within(
  calibrations: [Calibration],
  standard: Instrument,
  instrument: Instrument,
  links: Int,
) -> Bool {
  instrument == standard
    or (links > 0 and any last in calibrations {
      last.instrument == instrument
        and traces_within(calibrations, standard, last.reference, links - 1)
    })
}

spec data Chain { links: Int }

pub spec fn traces_back(
  calibrations: [Calibration],
  standard: Instrument,
  instrument: Instrument,
) -> Bool {
  any chain: Chain {
    traces_within(calibrations, standard, instrument, chain.links)
  }
}

// Completion is never announced while a recheck is unfinished or a notice is unacknowledged.
pub proof fn is_never_announced_early(cluster: Cluster) {
  claim every lab, node in cluster.nodes {
    if cluster.is_announced() { node.waiting.is_empty() and node.unanswered.is_empty() }
  } by {
    origin_waits_for(cluster, lab)
  }

  // A lab can't get there by forgetting a notice.
  claim every notice: Notice {
    if cluster.is_announced() and cluster.sent.has(:notice(notice)) {
      cluster.sent.has(:ack(notice))
    }
  }
}

pub proof fn reaches_exactly_what_traces_back(cluster: Cluster, instrument: Instrument) {
  spec is_traced = traces_back(cluster.calibrations, cluster.standard, instrument)

  // No instrument is recalled unless the records trace it back to the standard.
  claim if cluster.rechecks.has(instrument) { is_traced }
  claim every node in cluster.nodes {
    if node.waiting.has(instrument) { is_traced }
  }

  // No instrument is rechecked twice.
  claim cluster.rechecks.count_of(instrument) <= 1

  // By the time completion is announced, every instrument that traces back has been rechecked.
  claim if cluster.is_announced() and is_traced { cluster.rechecks.has(instrument) } by {
    prove every chain: Chain {
      if traces_within(cluster.calibrations, cluster.standard, instrument, chain.links) {
        cluster.rechecks.has(instrument)
      }
    } by {
      chain_is_rechecked(cluster, instrument, chain.links)
    }
  }
}
