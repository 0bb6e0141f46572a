// The rules that one lab's node follows. They are Dijkstra and Scholten's termination detection,
// made safe against lost and repeated messages.
//
// A Node is exactly what the lab saves. Whoever runs one has to:
// - save it after each call, before sending any message that the call returned;
// - keep rechecking `next_recheck()` while there is one;
// - keep passing on `next_earlier_day()` while there is one;
// - keep resending each notice in `unanswered`, at the waits that are given below.
// A restart needs no rule of its own, since those last three pick up whatever was interrupted.
import ./days { Day }
import ./leaders { are_leaders_of, leaders_of, reference_leads_too }
import ./pending_dates { PendingDate, PendingDates, is_between }
import ./queue { Order, Queue }
import ./records { Calibration, ChainLength, Instrument, Lab, Records, Suspicion }

part steps, urgency

pub const first_retry_wait = 1s
const longest_retry_wait = 16s

// A lab may rightly hold a notice for a long time, so retries slow down. They never stop.
pub fn next_retry_wait(wait: Duration) -> Duration { min(wait * 2, longest_retry_wait) }

// The lab that owns `suspect` tells a lab that relied on it. There is only one such notice in a
// recall for each day, so it needs no sequence number. One with an earlier day doesn't replace it:
// the receiver may still be holding the first, so each has to have its own acknowledgement.
pub data Notice { suspect: Instrument, since: Day, to: Lab }

pub fn Notice.suspicion(self) -> Suspicion { Suspicion { since: @since, instrument: @suspect } }

pub type Message = notice(Notice) | ack(Notice)

pub fn Message.receiver(self) -> Lab {
  match self {
    :notice(notice) => notice.to
    :ack(notice) => notice.suspect.lab
  }
}

// A piece of a lab's own work. Either kind ends by passing the recall on from its instrument.
pub type Job =
  | recheck(Instrument)
  | earlier_day(Suspicion)  // for an instrument that has already been rechecked

pub fn Job.lab(self) -> Lab {
  match self {
    :recheck(instrument) => instrument.lab
    :earlier_day(suspicion) => suspicion.instrument.lab
  }
}

// Why a lab is working. Its parent is the sender of the notice that set it working.
pub type Role = idle | origin | working_for(Notice)

// Instruments, each with a day from which it's suspect.
pub type Suspects = Map<Instrument, Day>

pub type Node {
  pub readonly lab: Lab,
  pub readonly records: Records,
  pub readonly urgent: Instrument?,          // the lab's own instrument that can't wait
  pub readonly leaders: Set<Instrument>,     // that one, and those that lead to it
  pub readonly pending_dates: PendingDates,  // between leaders, and yet to pass the recall on
  pub readonly role: Role = :idle,
  pub readonly heard: Suspects = Map(),          // named in notices, and looked up in the records
  pub readonly waiting: Queue,                   // recalled, and not yet rechecked
  pub readonly rechecked: Suspects = Map(),      // with the earliest day that has been passed on
  pub readonly backlog: Queue = Queue(:by_day),  // earlier days that came after the recheck
  pub readonly unanswered: Set<Notice> = Set(),
  pub readonly has_announced: Bool = false,
}
  claim if @urgent is some(urgent) { are_leaders_of(@leaders, urgent, @records) }
  claim @lists_pending_dates()
  claim @hurries_just_the_waiting_leaders()
  claim @hurries_days_that_cannot_wait()

// A lab that hasn't heard of the recall. `order` is that of the rechecks that aren't hurried.
pub fn Node.new(
  lab: Lab,
  take records: Records,
  urgent: Instrument? = none,
  order: Order = :by_day,
) -> Node {
  leaders: Set<Instrument> = if urgent is some(own) { leaders_of(own, records) } else { Set() }
  Node {
    lab,
    pending_dates: PendingDates(leaders, records),
    leaders,
    records,
    urgent,
    waiting: Queue(order),
  }
}

// The lab that has found its standard to be wrong.
pub fn Node.originate(
  standard: Suspicion,
  take records: Records,
  urgent: Instrument? = none,
  order: Order = :by_day,
) -> Node {
  var node = Node(standard.instrument.lab, records, urgent, order)
  node.role = :origin
  node.waiting.add(standard, node.hurries(standard.instrument))
  node
}

pub fn Node.has_work(self) -> Bool {
  not @waiting.is_empty() or not @backlog.is_empty() or not @unanswered.is_empty()
}

// The urgent instrument goes first, and then those that lead to it. Apart from that, any early days
// go first, or each day in turn could run through all the labs downstream.
pub fn Node.next_recheck(self) -> Instrument? {
  claim if result is some(instrument) { @waiting.days.has(instrument) } else { @waiting.is_empty() }
  claim if @urgent is some(urgent) and @waiting.days.has(urgent) { result == urgent }
  claim every each: Instrument {
    if @hurries(each) and @waiting.days.has(each) { result is some(next) and @leaders.has(next) }
  }

  prove every instrument, since in @waiting.days {
    if @hurries(instrument) { @waiting.is_hurried(Suspicion { since, instrument }) }
  }

  if @urgent is some(urgent) and @waiting.days.has(urgent) { return urgent }
  @waiting.first()?.instrument
}

// Any order would be right. But a recheck may bring a still earlier day, so rechecks go first, and
// then the earliest day. Otherwise day after day could run down one long chain of instruments.
// A day that may recall the urgent instrument or one that leads to it can't wait, or they would be
// rechecked last of all.
pub fn Node.next_earlier_day(self) -> Suspicion? {
  claim if result is some(suspicion) {
    @backlog.has(suspicion)
  } else {
    @backlog.is_empty() or not @waiting.is_empty()
  }

  claim if result is none and @is_consistent() { not @holds_back_leader() }

  proof only_hurried_days_recall_leaders(self)
  first = try @backlog.first()
  if @waiting.is_empty() or (@awaits_urgent() and @backlog.is_hurried(first)) {
    first
  } else {
    none
  }
}

fn Node.hurries(self, instrument: Instrument) -> Bool {
  @urgent is some(urgent) and not @rechecked.has(urgent) and @leaders.has(instrument)
}

// Whether an earlier day might recall a leader that the later day `known` didn't. Both days go down
// the same undated calibrations, so that takes a dated one which lies between them.
fn Node.may_recall_leader(self, earlier: Suspicion, known: Day) -> Bool {
  claim result
    == (@leaders.has(earlier.instrument)
      and not @pending_dates.have_none_between(earlier.since, known))

  @leaders.has(earlier.instrument) and @pending_dates.have_any_between(earlier.since, known)
}

// Whether the lab has an urgent instrument that the recall hasn't reached.
fn Node.awaits_urgent(self) -> Bool {
  @urgent is some(urgent) and not @waiting.days.has(urgent) and not @rechecked.has(urgent)
}

// Returns the messages to send.
pub fn Node.receive(edit self, message: Message) -> List<Message> {
  require message.receiver() == @lab

  claim if (old self).is_consistent() { is_receive_step(old self, message, self, result) }

  match message {
    :notice(notice) => @receive_notice(notice)
    :ack(notice) => @receive_ack(notice)
  }
}

// Records a job as done, and passes the recall on from it. Returns the messages to send.
pub fn Node.finish(edit self, job: Job) -> List<Message> {
  require @has_job(job)

  claim if (old self).is_consistent() {
    is_passing_step(old self, (old self).suspicion_of(job), self, result)
  }

  suspicion = @dequeue(job)
  notices = @pass_on(suspicion)
  prove if (old self).is_consistent() { @has_followed(@rechecked) } by {
    news_is_enough(old self, old @rechecked, suspicion, self, @rechecked)
  }

  notices + @report_if_finished()
}

fn Node.has_job(self, job: Job) -> Bool {
  match job {
    :recheck(instrument) => @waiting.days.has(instrument)
    :earlier_day(suspicion) => @backlog.has(suspicion)
  }
}

// Returns what's to be passed on. A recheck's day may have moved back while it was under way.
fn Node.dequeue(edit self, job: Job) -> Suspicion {
  match job {
    :recheck(instrument) => {
      suspicion = Suspicion { since: @waiting.days[instrument], instrument }
      @waiting.remove(suspicion)
      suspicion
    }
    :earlier_day(suspicion) => {
      @backlog.remove(suspicion)
      suspicion
    }
  }
}

fn is_news(day: Day, known: Day?) -> Bool { known is not some(since) or day < since }

fn Node.receive_notice(edit self, notice: Notice) -> List<Message> {
  proved require notice.to == @lab
  claim if (old self).is_consistent() { is_notice_step(old self, notice, self, result) }

  // A repeat would find nothing new, and a lab with a long queue gets thousands of them.
  known = @heard.get(notice.suspect)
  if is_news(notice.since, known) {
    found = @records.look_up(notice.suspicion(), known)
    @heard[notice.suspect] = notice.since
    @recall_own_instruments(found)
  }

  if @role is :idle and @has_work() { @role = :working_for(notice) }
  prove if (old self).is_consistent() { @has_followed(@heard) } by {
    news_is_enough(old self, old @heard, notice.suspicion(), self, @heard)
  }

  // Any other notice is acknowledged at once, even if it brought work. The parent waits for that
  // work, and if this sender waited too, labs in a loop would wait for each other forever.
  if @role == :working_for(notice) { [] } else { [:ack(notice)] }
}

fn Node.receive_ack(edit self, notice: Notice) -> List<Message> {
  @unanswered.swap_remove(notice)
  @report_if_finished()
}

fn Node.pass_on(edit self, suspicion: Suspicion) -> List<Message> {
  claim identical(self, Node {
    ..old self,
    waiting: @waiting,
    rechecked: @rechecked,
    backlog: @backlog,
    unanswered: @unanswered,
    pending_dates: @pending_dates,
  })

  claim takes_in(old @rechecked, suspicion, @rechecked)
  claim recalls_from(old self, suspicion, self)
  claim @has_recalled_news(suspicion, (old @rechecked).get(suspicion.instrument))
  claim notifies_customers(old self, suspicion, self, result)
  claim every message in result { message is :notice(_) }
  claim if (old self).has_only_news_queued()
      and not (old @waiting).days.has(suspicion.instrument)
      and not (old @backlog).days.has(suspicion.instrument) {
    @has_only_news_queued()
  }

  found = @records.look_up(suspicion, known: @rechecked.get(suspicion.instrument))
  @rechecked[suspicion.instrument] = suspicion.since
  if @leaders.has(suspicion.instrument) { @pending_dates.strike_off(suspicion.instrument, found) }
  @recall_own_instruments(found)
  @notify_customers(suspicion, found)
}

fn Node.recall_own_instruments(edit self, found: [Suspicion]) {
  claim identical(self, Node { ..old self, waiting: @waiting, backlog: @backlog })
  claim recalls(old self, found, self)
  claim if (old self).has_own_work() { @has_own_work() }
  claim if (old self).has_only_news_queued() { @has_only_news_queued() }

  for at, suspicion in found {
    invariant recalls(old self, found[..at], self)
    invariant if (old self).has_own_work() { @has_own_work() }
    invariant if (old self).has_only_news_queued() { @has_only_news_queued() }

    Suspicion { since, instrument } = suspicion
    if instrument.lab != @lab { continue }
    if @rechecked.get(instrument) is some(known) {
      if since < known {
        @backlog.add(suspicion, @may_recall_leader(suspicion, known))
      }
    } else {
      @waiting.add(suspicion, @hurries(instrument))
    }
  }
}

fn Node.notify_customers(edit self, from: Suspicion, found: [Suspicion]) -> List<Message> {
  claim identical(self, Node { ..old self, unanswered: @unanswered })
  claim notifies(old self, from, found, self, result)
  claim every message in result { message is :notice(_) }

  var messages = List<Message>()
  for suspicion in found {
    notice = Notice { suspect: from.instrument, since: from.since, to: suspicion.instrument.lab }
    if notice.to != @lab and @unanswered.add(notice) { messages.push(:notice(notice)) }
  }

  messages
}

// An acknowledgement isn't retried. If it's lost, the parent repeats its notice and gets another.
fn Node.report_if_finished(edit self) -> List<Message> {
  if @has_work() { return [] }
  match replace(edit @role, :idle) {
    :working_for(notice) => [:ack(notice)]
    :origin => {
      @has_announced = true
      []
    }
    :idle => []
  }
}
