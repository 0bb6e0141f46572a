// What a lab owes its urgent instrument, and why it holds back no day that it mustn't.
part of node

// Whether an earlier day that the lab has still to pass on leads to the suspicion, by at most
// `links` of its calibrations, each from an instrument that has been rechecked.
spec fn Node.holds_back_within(self, suspicion: Suspicion, links: Int) -> Bool {
  @backlog.has(suspicion)
    or (links > 0 and any from: Suspicion {
      @rechecked.has(from.instrument)
        and @is_affected(suspicion, from)
        and @holds_back_within(from, links - 1)
    })
}

// The instrument isn't recalled, but would be if the lab passed on all of its earlier days.
pub spec fn Node.holds_back(self, instrument: Instrument) -> Bool {
  not @waiting.days.has(instrument) and not @rechecked.has(instrument) and any since: Day {
    any chain: ChainLength {
      @holds_back_within(Suspicion { since, instrument }, chain.links)
    }
  }
}

// The urgent instrument isn't recalled, and the lab holds back that or one that leads to it.
pub spec fn Node.holds_back_leader(self) -> Bool {
  @awaits_urgent() and any each: Instrument { @leaders.has(each) and @holds_back(each) }
}

// Each dated calibration among the leaders is listed until it has passed the recall on.
spec fn Node.lists_pending_dates(self) -> Bool {
  every each: Calibration {
    if is_between(each, @leaders, @records) and each.day is some(day) {
      @pending_dates.has(PendingDate { day, reference: each.reference })
        or covers(@rechecked, Suspicion { since: day, instrument: each.reference })
    }
  }
}

// The instrument has been rechecked, and the day doesn't move back past any of those dates.
spec fn Node.can_wait(self, suspicion: Suspicion) -> Bool {
  @rechecked.get(suspicion.instrument) is some(known)
    and @pending_dates.have_none_between(suspicion.since, known)
}

// In the queue of rechecks, the leaders and no others are hurried, until the urgent one is done.
spec fn Node.hurries_just_the_waiting_leaders(self) -> Bool {
  every each: Suspicion {
    if @waiting.has(each) and @urgent is some(urgent) and not @rechecked.has(urgent) {
      @waiting.is_hurried(each) == @leaders.has(each.instrument)
    }
  }
}

// In the backlog, each of a leader's earlier days is hurried unless it can wait.
spec fn Node.hurries_days_that_cannot_wait(self) -> Bool {
  every each: Suspicion {
    if @backlog.has(each) and @leaders.has(each.instrument) {
      @backlog.is_hurried(each) or @can_wait(each)
    }
  }
}

// Days that can wait lead only to others that can, or to instruments that are already waiting.
proof fn unhurried_days_recall_no_leader(node: Node, to: Suspicion, links: Int) {
  require node.is_consistent(), node.urgent is not none
  require every each: Suspicion { not node.backlog.is_hurried(each) }
  require node.leaders.has(to.instrument), node.holds_back_within(to, links)
  claim node.waiting.days.has(to.instrument) or node.can_wait(to)
  decreases max(links, 0)

  if not node.backlog.has(to) {
    prove every from: Suspicion {
      if node.rechecked.has(from.instrument)
          and node.is_affected(to, from)
          and node.holds_back_within(from, links - 1) {
        node.waiting.days.has(to.instrument) or node.can_wait(to)
      }
    } by {
      if node.urgent is some(urgent) {
        reference_leads_too(node.records, from.instrument, to.instrument, urgent)
      }

      unhurried_days_recall_no_leader(node, from, links - 1)
      known = Suspicion { ..from, since: node.rechecked[from.instrument] }
      if node.records.show(from.instrument, to.instrument, to.since) {
        // The day doesn't move back past this date, so it has passed the recall on already.
        prove node.is_affected(to, known)
      } else {
        // An undated calibration has already passed on the known day.
        recalled_leader_can_wait(node, Suspicion { ..to, since: known.since })
      }
    }
  }
}

proof fn recalled_leader_can_wait(node: Node, to: Suspicion) {
  require every each: Suspicion { not node.backlog.is_hurried(each) }
  require node.leaders.has(to.instrument), node.has_recalled(to)
  claim node.waiting.days.has(to.instrument) or node.can_wait(to)

  if node.backlog.days.get(to.instrument) is some(since) {
    prove node.can_wait(Suspicion { ..to, since })
  }
}

proof fn only_hurried_days_recall_leaders(node: Node) {
  claim if node.is_consistent() and node.holds_back_leader() {
    any each: Suspicion { node.backlog.is_hurried(each) }
  }

  if node.is_consistent()
      and node.urgent is not none
      and every each: Suspicion { not node.backlog.is_hurried(each) } {
    prove every to: Suspicion {
      every chain: ChainLength {
        if node.leaders.has(to.instrument) and node.holds_back_within(to, chain.links) {
          node.waiting.days.has(to.instrument) or node.rechecked.has(to.instrument)
        }
      }
    } by {
      unhurried_days_recall_no_leader(node, to, chain.links)
    }
  }
}
