// What each of a node's steps does, said as a relation between the node before it, the node after
// it and the messages that it sends. The proofs about a whole recall rest on these alone.
part of node

pub spec fn Message.subject(self) -> Notice {
  match self {
    :notice(notice) | :ack(notice) => notice
  }
}

pub spec fn Message.sender(self) -> Lab {
  match self {
    :notice(notice) => notice.suspect.lab
    :ack(notice) => notice.to
  }
}

// What holds of a node between calls.
pub spec fn Node.is_consistent(self) -> Bool {
  (@role is :idle) == (@waiting.is_empty() and @unanswered.is_empty())
    and (every instrument in @waiting { instrument.lab == @lab and not @rechecked.has(instrument) })
    and (every notice in @unanswered { notice.suspect.lab == @lab })
    and (every notice in @heard { @has_acted_on(notice) })
    and (if @role is :working_for(notice) { notice.to == @lab and @has_acted_on(notice) })
}

pub spec fn Node.has_recalled(self, instrument: Instrument) -> Bool {
  @waiting.has(instrument) or @rechecked.has(instrument)
}

// The lab has had this notice and recalled all that it's about, so a repeat would bring no work.
pub spec fn Node.has_acted_on(self, notice: Notice) -> Bool {
  @heard.has(notice) and every instrument: Instrument {
    if @is_affected(instrument, notice.suspect) { @has_recalled(instrument) }
  }
}

// Whether this is one of the lab's own instruments, and was calibrated from `suspect`.
pub spec fn Node.is_affected(self, instrument: Instrument, suspect: Instrument) -> Bool {
  instrument.lab == @lab and @records.show(suspect, instrument, none)
}

// Whether `other` is another lab, and relied on `suspect`.
pub spec fn Node.is_customer(self, other: Lab, suspect: Instrument) -> Bool {
  other != @lab and any instrument: Instrument {
    instrument.lab == other and @records.show(suspect, instrument, none)
  }
}

pub spec fn is_receive_step(before: Node, message: Message, after: Node, sends: [Message]) -> Bool {
  match message {
    :notice(notice) => notice.to == before.lab and is_notice_step(before, notice, after, sends)
    :ack(notice) => is_ack_step(before, notice, after, sends)
  }
}

spec fn is_notice_step(before: Node, notice: Notice, after: Node, sends: [Message]) -> Bool {
  identical(after, Node { ..before, role: after.role, heard: after.heard, waiting: after.waiting })
    and (every other: Notice {
      after.heard.has(other) == (before.heard.has(other) or other == notice)
    })
    and after.is_consistent()
    and recalls_from(before, notice.suspect, after)
    and (after.role == before.role or (before.role is :idle and after.role == :working_for(notice)))
    and (if after.role == :working_for(notice) {
      sends.is_empty()
    } else {
      sends == [:ack(notice)]
    })
}

spec fn is_ack_step(before: Node, notice: Notice, after: Node, sends: [Message]) -> Bool {
  identical(after, Node {
    ..before,
    role: after.role,
    unanswered: after.unanswered,
    has_announced: after.has_announced,
  })
    and (every other: Notice {
      after.unanswered.has(other) == (before.unanswered.has(other) and other != notice)
    })
    and (every other: Notice { not sends.has(:notice(other)) })
    and reports_if_finished(before, after, sends)
}

pub spec fn is_recheck_step(before: Node, done: Instrument, after: Node, sends: [Message]) -> Bool {
  after.lab == before.lab
    and identical(after.records, before.records)
    and identical(after.heard, before.heard)
    and before.waiting.has(done)
    and (every other: Instrument {
      after.rechecked.has(other) == (before.rechecked.has(other) or other == done)
    })
    and recalls_from(before, done, after)
    and notifies_customers(before, done, after, sends)
    and reports_if_finished(before, after, sends)
}

spec fn recalls_from(before: Node, suspect: Instrument, after: Node) -> Bool {
  every instrument: Instrument {
    after.waiting.has(instrument)
      == ((before.waiting.has(instrument) or before.is_affected(instrument, suspect))
        and not after.rechecked.has(instrument))
  }
}

spec fn notifies_customers(
  before: Node,
  suspect: Instrument,
  after: Node,
  sends: [Message],
) -> Bool {
  every notice: Notice {
    is_due = notice.suspect == suspect and before.is_customer(notice.to, suspect)
    after.unanswered.has(notice) == (before.unanswered.has(notice) or is_due)
      and sends.has(:notice(notice)) == (is_due and not before.unanswered.has(notice))
  }
}

spec fn reports_if_finished(before: Node, after: Node, sends: [Message]) -> Bool {
  is_finished = after.role is :idle
  after.is_consistent()
    and (is_finished or after.role == before.role)
    and after.has_announced == (before.has_announced or (is_finished and before.role is :origin))
    and every notice: Notice {
      sends.has(:ack(notice)) == (is_finished and before.role == :working_for(notice))
    }
}
