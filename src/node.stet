// The rules that one lab's node follows. They are Dijkstra and Scholten's termination detection,
// made safe against lost and repeated messages.
//
// A Node is exactly what the lab saves. Whoever runs one has to:
// - save it after each call, before sending any message that the call returned;
// - keep rechecking `next_recheck()` while there is one;
// - keep resending each notice in `unanswered`, at the waits that are given below.
// A restart needs no rule of its own, since those last two pick up whatever was interrupted.
import ./records { Instrument, Lab, Records }

part steps

pub const first_retry_wait = 1s
const longest_retry_wait = 16s

// A lab may rightly hold a notice for a long time, so retries slow down. They never stop.
pub fn next_retry_wait(wait: Duration) -> Duration { min(wait * 2, longest_retry_wait) }

// The lab that owns `suspect` tells a lab that relied on it. There is only one such notice in a
// recall, so it needs no sequence number.
pub data Notice { suspect: Instrument, to: Lab }

pub type Message = notice(Notice) | ack(Notice)

pub fn Message.receiver(self) -> Lab {
  match self {
    :notice(notice) => notice.to
    :ack(notice) => notice.suspect.lab
  }
}

// Why a lab is working. Its parent is the sender of the notice that set it working.
pub type Role = idle | origin | working_for(Notice)

pub type Node {
  pub readonly lab: Lab,
  pub readonly records: Records,
  pub readonly role: Role = :idle,
  pub readonly heard: Set<Notice> = Set(),        // received, and looked up in the records
  pub readonly waiting: Set<Instrument> = Set(),  // recalled, and not yet rechecked
  pub readonly rechecked: Set<Instrument> = Set(),
  pub readonly unanswered: Set<Notice> = Set(),
  pub readonly has_announced: Bool = false,
}

// A lab that hasn't heard of the recall.
pub fn Node.new(lab: Lab, take records: Records) -> Node { Node { lab, records } }

// The lab that has found its standard to be wrong.
pub fn Node.originate(standard: Instrument, take records: Records) -> Node {
  Node { lab: standard.lab, records, role: :origin, waiting: Set.of([standard]) }
}

pub fn Node.has_work(self) -> Bool { not @waiting.is_empty() or not @unanswered.is_empty() }

pub fn Node.next_recheck(self) -> Instrument? {
  claim if result is some(instrument) { @waiting.has(instrument) } else { @waiting.is_empty() }

  if @waiting.is_empty() { none } else { @waiting.key_at(0) }
}

// Returns the messages to send.
pub fn Node.receive(edit self, message: Message) -> List<Message> {
  require message.receiver() == @lab

  claim if (old self).is_consistent() { is_receive_step(old self, message, self, result) }

  match message {
    :notice(notice) => @receive_notice(notice)
    :ack(notice) => @receive_ack(notice)
  }
}

// Records a recheck, and passes the recall on from that instrument. Returns the messages to send.
pub fn Node.finish_recheck(edit self, instrument: Instrument) -> List<Message> {
  require @waiting.has(instrument)

  claim if (old self).is_consistent() { is_recheck_step(old self, instrument, self, result) }

  @waiting.swap_remove(instrument)
  @rechecked.add(instrument)
  @recall_own_instruments(instrument)
  notices = @notify_customers(instrument)
  notices + @report_if_finished()
}

fn Node.receive_notice(edit self, notice: Notice) -> List<Message> {
  // A repeat would find nothing new, and a lab with a long queue gets thousands of them.
  if @heard.add(notice) { @recall_own_instruments(notice.suspect) }
  if @role is :idle and @has_work() { @role = :working_for(notice) }

  // Any other notice is acknowledged at once, even if it brought work. The parent waits for that
  // work, and if this sender waited too, labs in a loop would wait for each other forever.
  if @role == :working_for(notice) { [] } else { [:ack(notice)] }
}

fn Node.receive_ack(edit self, notice: Notice) -> List<Message> {
  @unanswered.swap_remove(notice)
  @report_if_finished()
}

fn Node.recall_own_instruments(edit self, suspect: Instrument) {
  claim identical(self, Node { ..old self, waiting: @waiting })
  claim every instrument: Instrument {
    @waiting.has(instrument)
      == ((old @waiting).has(instrument)
        or (@is_affected(instrument, suspect) and not @rechecked.has(instrument)))
  }

  calibrated = @records.calibrated_from(suspect)
  for at, instrument in calibrated {
    invariant every other: Instrument {
      @waiting.has(other)
        == ((old @waiting).has(other)
          or (calibrated[..at].has(other) and other.lab == @lab and not @rechecked.has(other)))
    }

    if instrument.lab == @lab and not @rechecked.has(instrument) { @waiting.add(instrument) }
  }
}

fn Node.notify_customers(edit self, suspect: Instrument) -> List<Message> {
  claim identical(self, Node { ..old self, unanswered: @unanswered })
  claim notifies_customers(old self, suspect, self, result)
  claim every message in result { message is :notice(_) }

  var messages = List<Message>()
  calibrated = @records.calibrated_from(suspect)
  for at, instrument in calibrated {
    invariant every notice: Notice {
      @unanswered.has(notice) == ((old @unanswered).has(notice) or messages.has(:notice(notice)))
    }

    invariant every message in messages {
      message is :notice(notice)
        and notice.suspect == suspect
        and @is_customer(notice.to, suspect)
        and not (old @unanswered).has(notice)
    }

    invariant every done in calibrated[..at] {
      done.lab == @lab or @unanswered.has(Notice { suspect, to: done.lab })
    }

    notice = Notice { suspect, to: instrument.lab }
    if instrument.lab != @lab and @unanswered.add(notice) { messages.push(:notice(notice)) }
  }

  messages
}

// An acknowledgement isn't retried. If it's lost, the parent repeats its notice and gets another.
fn Node.report_if_finished(edit self) -> List<Message> {
  if @has_work() { return [] }
  match replace(edit @role, :idle) {
    :working_for(notice) => [:ack(notice)]
    :origin => {
      @has_announced = true
      []
    }
    :idle => []
  }
}
