// What each of a node's steps does, said as a relation between the node before it, the node after
// it and the messages that it sends. The proofs about a whole recall rest on these alone.
part of node

pub spec fn Message.subject(self) -> Notice {
  match self {
    :notice(notice) | :ack(notice) => notice
  }
}

pub spec fn Message.sender(self) -> Lab {
  match self {
    :notice(notice) => notice.suspect.lab
    :ack(notice) => notice.to
  }
}

// Whether the instrument is there with this day or an earlier one.
pub spec fn covers(suspects: Suspects, suspicion: Suspicion) -> Bool {
  suspects.get(suspicion.instrument) is some(since) and since <= suspicion.since
}

// Whether the instrument is there with just this day.
pub spec fn lists(suspects: Suspects, suspicion: Suspicion) -> Bool {
  suspects.get(suspicion.instrument) == suspicion.since
}

// What holds of a node between calls.
pub spec fn Node.is_consistent(self) -> Bool {
  (@role is :idle) == (not @has_work())
    and @has_only_news_queued()
    and (every notice in @unanswered { notice.suspect.lab == @lab })
    and @has_followed(@heard)
    and @has_followed(@rechecked)
    and (if @role is :working_for(notice) { notice.to == @lab and @has_acted_on(notice) })
}

// A lab queues only its own instruments: for a first recheck, or with a day that's earlier.
spec fn Node.has_only_news_queued(self) -> Bool {
  (every instrument: Instrument {
    if @waiting.days.has(instrument) { instrument.lab == @lab and not @rechecked.has(instrument) }
  })
    and every instrument: Instrument {
      if @backlog.days.get(instrument) is some(since) {
        instrument.lab == @lab and @rechecked.get(instrument) is some(known) and since < known
      }
    }
}

// The lab knows of this suspicion, or of an earlier day for its instrument.
pub spec fn Node.has_recalled(self, suspicion: Suspicion) -> Bool {
  covers(@waiting.days, suspicion)
    or covers(@rechecked, suspicion)
    or covers(@backlog.days, suspicion)
}

// The lab has still to pass this on, after a recheck or without one.
pub spec fn Node.has_to_pass_on(self, suspicion: Suspicion) -> Bool {
  @waiting.has(suspicion) or @backlog.has(suspicion)
}

// The lab has a recheck to do, or an earlier day to pass on.
pub spec fn Node.has_own_work(self) -> Bool { not @waiting.is_empty() or not @backlog.is_empty() }

// The lab has recalled each of its own instruments that these suspects lead to.
pub spec fn Node.has_followed(self, suspects: Suspects) -> Bool {
  every from: Suspicion {
    every to: Suspicion {
      if lists(suspects, from) and @is_affected(to, from) { @has_recalled(to) }
    }
  }
}

// The lab has had this notice, or one with an earlier day, so a repeat would bring no work.
pub spec fn Node.has_acted_on(self, notice: Notice) -> Bool { covers(@heard, notice.suspicion()) }

// Whether `from` leads to `to`, which is about one of the lab's own instruments.
pub spec fn Node.is_affected(self, to: Suspicion, from: Suspicion) -> Bool {
  to.instrument.lab == @lab and @records.lead(from, to)
}

// Whether the notice is for another lab, and leads to one of that lab's instruments.
pub spec fn Node.is_for_customer(self, notice: Notice) -> Bool {
  notice.to != @lab and any to: Suspicion {
    to.instrument.lab == notice.to and @records.lead(notice.suspicion(), to)
  }
}

pub spec fn is_receive_step(before: Node, message: Message, after: Node, sends: [Message]) -> Bool {
  match message {
    :notice(notice) => notice.to == before.lab and is_notice_step(before, notice, after, sends)
    :ack(notice) => is_ack_step(before, notice, after, sends)
  }
}

spec fn is_notice_step(before: Node, notice: Notice, after: Node, sends: [Message]) -> Bool {
  identical(after, Node {
    ..before,
    role: after.role,
    heard: after.heard,
    waiting: after.waiting,
    backlog: after.backlog,
  })
    and takes_in(before.heard, notice.suspicion(), after.heard)
    and after.is_consistent()
    and recalls_from(before, notice.suspicion(), after)
    and (after.role == before.role
      or (before.role is :idle
        and not before.has_acted_on(notice)
        and after.role == :working_for(notice)))
    and (if after.role == :working_for(notice) {
      sends.is_empty()
    } else {
      sends == [:ack(notice)]
    })
}

spec fn is_ack_step(before: Node, notice: Notice, after: Node, sends: [Message]) -> Bool {
  identical(after, Node {
    ..before,
    role: after.role,
    unanswered: after.unanswered,
    has_announced: after.has_announced,
  })
    and (every other: Notice {
      after.unanswered.has(other) == (before.unanswered.has(other) and other != notice)
    })
    and (every other: Notice { not sends.has(:notice(other)) })
    and reports_if_finished(before, after, sends)
}

// What finishing the job would pass on.
pub spec fn Node.suspicion_of(self, job: Job) -> Suspicion {
  require job is not :recheck(instrument) or @waiting.days.has(instrument)

  match job {
    :recheck(instrument) => Suspicion { since: @waiting.days[instrument], instrument }
    :earlier_day(suspicion) => suspicion
  }
}

// A finished recheck, or an earlier day that's passed on.
pub spec fn is_passing_step(before: Node, done: Suspicion, after: Node, sends: [Message]) -> Bool {
  after.lab == before.lab
    and after.urgent == before.urgent
    and identical(after.records, before.records)
    and identical(after.heard, before.heard)
    and before.has_to_pass_on(done)
    and takes_in(before.rechecked, done, after.rechecked)
    and recalls_from(before, done, after)
    and notifies_customers(before, done, after, sends)
    and reports_if_finished(before, after, sends)
}

// The suspicion's instrument gets its day, unless it has an earlier one.
spec fn takes_in(before: Suspects, suspicion: Suspicion, after: Suspects) -> Bool {
  every instrument: Instrument {
    if instrument == suspicion.instrument and not covers(before, suspicion) {
      after.get(instrument) == suspicion.since
    } else {
      after.get(instrument) == before.get(instrument)
    }
  }
}

// Nothing is forgotten, and `from` leads to any new work.
spec fn recalls_from(before: Node, from: Suspicion, after: Node) -> Bool {
  every each: Suspicion {
    (if before.has_recalled(each) { after.has_recalled(each) })
      and (if after.has_to_pass_on(each) and not before.has_to_pass_on(each) {
        before.is_affected(each, from)
      })
  }
}

// The same, for a list that has been looked up, all of which is recalled if it's the lab's own.
spec fn recalls(before: Node, found: [Suspicion], after: Node) -> Bool {
  every each: Suspicion {
    is_found = found.has(each) and each.instrument.lab == before.lab
    (if before.has_recalled(each) or is_found { after.has_recalled(each) })
      and (if after.has_to_pass_on(each) and not before.has_to_pass_on(each) { is_found })
  }
}

// The lab has recalled all of its own that `from` leads to, and that `known` didn't.
spec fn Node.has_recalled_news(self, from: Suspicion, known: Day?) -> Bool {
  every to: Suspicion {
    if to.instrument.lab == @lab and @records.newly_lead(from, known, to) { @has_recalled(to) }
  }
}

// A customer is notified just if the day is news, and leads to something new at that customer.
spec fn notifies_customers(before: Node, from: Suspicion, after: Node, sends: [Message]) -> Bool {
  known = before.rechecked.get(from.instrument)
  every notice: Notice {
    is_due = notice.suspicion() == from
      and notice.to != before.lab
      and not covers(before.rechecked, from)
      and any to: Suspicion {
        to.instrument.lab == notice.to and before.records.newly_lead(from, known, to)
      }

    after.unanswered.has(notice) == (before.unanswered.has(notice) or is_due)
      and sends.has(:notice(notice)) == (is_due and not before.unanswered.has(notice))
  }
}

// The same, for a list that has been looked up.
spec fn notifies(
  before: Node,
  from: Suspicion,
  found: [Suspicion],
  after: Node,
  sends: [Message],
) -> Bool {
  every notice: Notice {
    is_due = notice.suspicion() == from
      and notice.to != before.lab
      and any to in found { to.instrument.lab == notice.to }

    after.unanswered.has(notice) == (before.unanswered.has(notice) or is_due)
      and sends.has(:notice(notice)) == (is_due and not before.unanswered.has(notice))
  }
}

spec fn reports_if_finished(before: Node, after: Node, sends: [Message]) -> Bool {
  is_finished = after.role is :idle
  after.is_consistent()
    and (is_finished or after.role == before.role)
    and after.has_announced == (before.has_announced or (is_finished and before.role is :origin))
    and every notice: Notice {
      sends.has(:ack(notice)) == (is_finished and before.role == :working_for(notice))
    }
}

// It's enough to recall what's new, since the later day has already led to the rest.
proof fn news_is_enough(
  before: Node,
  known: Suspects,
  from: Suspicion,
  after: Node,
  now_known: Suspects,
) {
  require after.lab == before.lab, identical(after.records, before.records)
  require before.has_followed(known), takes_in(known, from, now_known)
  require every each: Suspicion {
    if before.has_recalled(each) { after.has_recalled(each) }
  }

  require covers(known, from) or after.has_recalled_news(from, known.get(from.instrument))
  claim after.has_followed(now_known)
}
