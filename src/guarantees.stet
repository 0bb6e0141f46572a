// The rules of NOTES.md, for every state that a Cluster can reach.
part of cluster

pub spec fn Cluster.is_announced(self) -> Bool {
  any node in @nodes { node.has_announced }
}

// Whether one calibration passes the recall on. An undated one always does, and keeps the day. A
// dated one does if its reference is suspect from that day or an earlier one, and gives its own.
spec fn passes_on(calibrations: [Calibration], from: Suspicion, to: Suspicion) -> Bool {
  undated = Calibration { reference: from.instrument, instrument: to.instrument, day: none }
  (calibrations.has(undated) and to.since == from.since)
    or (calibrations.has(Calibration { ..undated, day: to.since }) and from.since <= to.since)
}

// Whether a chain of at most `links` such calibrations leads from the standard to the suspicion.
spec fn traces_within(
  calibrations: [Calibration],
  standard: Suspicion,
  suspicion: Suspicion,
  links: Int,
) -> Bool {
  suspicion == standard
    or (links > 0 and any from: Suspicion {
      passes_on(calibrations, from, suspicion)
        and traces_within(calibrations, standard, from, links - 1)
    })
}

pub spec fn traces_back(
  calibrations: [Calibration],
  standard: Suspicion,
  suspicion: Suspicion,
) -> Bool {
  any chain: ChainLength {
    traces_within(calibrations, standard, suspicion, chain.links)
  }
}

// Completion is never announced while a recheck is unfinished, a notice is unacknowledged or an
// earlier day is still to be passed on.
pub proof fn is_never_announced_early(cluster: Cluster) {
  claim every lab, node in cluster.nodes {
    if cluster.is_announced() {
      node.waiting.is_empty() and node.backlog.is_empty() and node.unanswered.is_empty()
    }
  } by {
    origin_waits_for(cluster, lab)
  }

  // A lab can't get there by forgetting a notice.
  claim every notice: Notice {
    if cluster.is_announced() and cluster.sent.has(:notice(notice)) {
      cluster.sent.has(:ack(notice))
    }
  }
}

pub proof fn reaches_exactly_what_traces_back(cluster: Cluster, suspicion: Suspicion) {
  spec instrument = suspicion.instrument
  spec is_traced = traces_back(cluster.calibrations, cluster.standard, suspicion)

  // No instrument is recalled or given a day, unless the records trace it back with that day.
  claim if cluster.rechecks.has(instrument) and cluster.day_of(instrument) == suspicion.since {
    is_traced
  }

  claim every node in cluster.nodes {
    if node.has_to_pass_on(suspicion) { is_traced }
  }

  // No instrument is rechecked twice.
  claim cluster.rechecks.count_of(instrument) <= 1

  // By the time completion is announced, every instrument that traces back has been rechecked, and
  // no chain gives it an earlier day than the one that it has.
  claim if cluster.is_announced() and is_traced {
    cluster.rechecks.has(instrument) and cluster.day_of(instrument) <= suspicion.since
  } by {
    prove every chain: ChainLength {
      if traces_within(cluster.calibrations, cluster.standard, suspicion, chain.links) {
        cluster.has_passed_on(suspicion)
      }
    } by {
      chain_is_rechecked(cluster, suspicion, chain.links)
    }
  }
}

// A lab is sent a notice only if what it says is true, and passes the recall on to that lab.
pub proof fn alarms_no_unaffected_lab(cluster: Cluster, notice: Notice) {
  claim if cluster.sent.has(:notice(notice)) {
    traces_back(cluster.calibrations, cluster.standard, notice.suspicion())
      and any each in cluster.calibrations {
        each.reference == notice.suspect
          and each.instrument.lab == notice.to
          and (each.day is not some(day) or day >= notice.since)
      }
  }
}

// The instrument is in the lab's queue, or behind an earlier day that the lab is holding back.
spec fn is_kept_waiting(node: Node, instrument: Instrument) -> Bool {
  node.waiting.days.has(instrument) or node.holds_back(instrument)
}

// Whether starting this recheck would keep the lab's urgent instrument waiting, or is one of the
// rest and would keep waiting one that leads to it. `Simulation.schedule` rules that out for every
// recheck that starts.
pub spec fn Cluster.would_overtake_urgent(self, instrument: Instrument) -> Bool {
  @urgent is some(urgent)
    and instrument != urgent
    and instrument.lab == urgent.lab
    and @nodes.get(urgent.lab) is some(node)
    and not node.rechecked.has(urgent)
    and (is_kept_waiting(node, urgent)
      or (not leads_to(node.records, instrument, urgent) and any other: Instrument {
        leads_to(node.records, other, urgent) and is_kept_waiting(node, other)
      }))
}

// A step changes no other lab's node, and sends nothing in another lab's name.
pub spec fn is_step_of(lab: Int, before: [Node], after: [Node], sends: [Message]) -> Bool {
  after.size == before.size
    and (every other in 0..after.size { other == lab or identical(after[other], before[other]) })
    and every message in sends { message.sender() == lab }
}

// A lab that has had a notice before is either holding it or has acknowledged it.
pub spec fn Cluster.is_first_copy_of_notice(self, message: Message) -> Bool {
  message is :notice(notice)
    and notice.to < @nodes.size
    and @nodes[notice.to].role != :working_for(notice)
    and not @sent.has(:ack(notice))
}

// A lab has a recheck or an earlier day to see to, or a notice to retry that its receiver isn't
// holding.
pub spec fn Cluster.can_progress_at(self, lab: Int) -> Bool {
  0 <= lab < @nodes.size
    and (@nodes[lab].has_own_work() or any notice in @nodes[lab].unanswered {
      @sent.has(:notice(notice))
        and notice.to < @nodes.size
        and @nodes[notice.to].role != :working_for(notice)
    })
}

// The labs never all wait for each other. The claims on `deliver` say what such a retry achieves.
// - That timers and restarts go on to take these steps is only tested.
pub proof fn is_never_stuck(cluster: Cluster) {
  claim cluster.is_announced() or any lab in 0..cluster.nodes.size { cluster.can_progress_at(lab) }

  if not cluster.is_announced() { progress_below(cluster, cluster.standard.instrument.lab) }
}

// No step raises this, and each of the steps that `can_progress_at` offers lowers it, as `deliver`
// and `finish` claim.
pub spec fn Cluster.work_left(self) -> Int {
  Int(not @has_passed_on(@standard))
    + total_work_left(@calibrations, possible_days(@calibrations, @standard), @nodes)
}

// So completion comes after at most three such steps for each calibration, and one more. Each
// dated calibration may bring a new day, and so three more for each calibration.
pub proof fn has_limited_work(cluster: Cluster) {
  spec dated = cluster.calibrations.count(each => each.day is not none)
  claim 0 <= cluster.work_left() <= 3 * cluster.calibrations.size * (1 + dated) + 1

  counts_days(cluster.calibrations, cluster.standard)
}
