// The rules of NOTES.md, for every state that a Cluster can reach.
part of cluster

pub spec fn Cluster.is_announced(self) -> Bool {
  any node in @nodes { node.has_announced }
}

// Whether a chain of at most `links` calibrations leads from the standard to the instrument.
spec fn traces_within(
  calibrations: [Calibration],
  standard: Instrument,
  instrument: Instrument,
  links: Int,
) -> Bool {
  instrument == standard
    or (links > 0 and any last in calibrations {
      last.instrument == instrument
        and traces_within(calibrations, standard, last.reference, links - 1)
    })
}

spec data Chain { links: Int }

pub spec fn traces_back(
  calibrations: [Calibration],
  standard: Instrument,
  instrument: Instrument,
) -> Bool {
  any chain: Chain {
    traces_within(calibrations, standard, instrument, chain.links)
  }
}

// Completion is never announced while a recheck is unfinished or a notice is unacknowledged.
pub proof fn is_never_announced_early(cluster: Cluster) {
  claim every lab, node in cluster.nodes {
    if cluster.is_announced() { node.waiting.is_empty() and node.unanswered.is_empty() }
  } by {
    origin_waits_for(cluster, lab)
  }

  // A lab can't get there by forgetting a notice.
  claim every notice: Notice {
    if cluster.is_announced() and cluster.sent.has(:notice(notice)) {
      cluster.sent.has(:ack(notice))
    }
  }
}

pub proof fn reaches_exactly_what_traces_back(cluster: Cluster, instrument: Instrument) {
  spec is_traced = traces_back(cluster.calibrations, cluster.standard, instrument)

  // No instrument is recalled unless the records trace it back to the standard.
  claim if cluster.rechecks.has(instrument) { is_traced }
  claim every node in cluster.nodes {
    if node.waiting.has(instrument) { is_traced }
  }

  // No instrument is rechecked twice.
  claim cluster.rechecks.count_of(instrument) <= 1

  // By the time completion is announced, every instrument that traces back has been rechecked.
  claim if cluster.is_announced() and is_traced { cluster.rechecks.has(instrument) } by {
    prove every chain: Chain {
      if traces_within(cluster.calibrations, cluster.standard, instrument, chain.links) {
        cluster.rechecks.has(instrument)
      }
    } by {
      chain_is_rechecked(cluster, instrument, chain.links)
    }
  }
}

// A step changes no other lab's node, and sends nothing in another lab's name.
pub spec fn is_step_of(lab: Int, before: [Node], after: [Node], sends: [Message]) -> Bool {
  after.size == before.size
    and (every other in 0..after.size { other == lab or identical(after[other], before[other]) })
    and every message in sends { message.sender() == lab }
}

// A lab that has had a notice before is either holding it or has acknowledged it.
pub spec fn Cluster.is_first_copy_of_notice(self, message: Message) -> Bool {
  message is :notice(notice)
    and notice.to < @nodes.size
    and @nodes[notice.to].role != :working_for(notice)
    and not @sent.has(:ack(notice))
}

// A lab has a recheck to do, or has a notice to retry that its receiver isn't holding.
pub spec fn Cluster.can_progress_at(self, lab: Int) -> Bool {
  0 <= lab < @nodes.size
    and (not @nodes[lab].waiting.is_empty() or any notice in @nodes[lab].unanswered {
      @sent.has(:notice(notice))
        and notice.to < @nodes.size
        and @nodes[notice.to].role != :working_for(notice)
    })
}

// The labs never all wait for each other. The claims on `deliver` say what such a retry achieves.
// - That timers and restarts go on to take these steps is only tested.
pub proof fn is_never_stuck(cluster: Cluster) {
  claim cluster.is_announced() or any lab in 0..cluster.nodes.size { cluster.can_progress_at(lab) }

  if not cluster.is_announced() { progress_below(cluster, cluster.standard.lab) }
}

// No step raises this, and each of the steps that `can_progress_at` offers lowers it, as `deliver`
// and `finish_recheck` claim.
pub spec fn Cluster.work_left(self) -> Int {
  Int(not @nodes[@standard.lab].rechecked.has(@standard)) + total_work_left(@calibrations, @nodes)
}

// So completion comes after at most three such steps for each calibration, and one more.
pub proof fn has_limited_work(cluster: Cluster) {
  claim 0 <= cluster.work_left() <= 3 * cluster.calibrations.size + 1
}
