// Each onlooker follows a simulated run a step at a time, and holds it to one part of README.md and
// NOTES.md. Their numbers come from those pages, and not from the code's constants.
import ./node { Message, Node, Notice }
import ./records { Calibration, Instrument, Lab }
import ./simulation { Event, Simulation }

// The lab that has to be running for the event to happen, or none if it's not a lab's doing.
fn actor(event: Event) -> Lab? {
  match event {
    :sent(:notice(notice)) | :retried(notice) | :received(:ack(notice)) => notice.suspect.lab
    :sent(:ack(notice)) | :received(:notice(notice)) | :took_parent(notice) => notice.to
    :rechecked(instrument) => instrument.lab
    :announced(lab) | :crashed(lab, _) => lab
    :lost(_) | :repeated(_) | :interrupted(_) | :restarted(_) => none
  }
}

data Outage { since: Duration, saved: Node }

// A crashed lab does nothing until it restarts, 0.1 to 3 s later, with the state that it had saved.
pub data Outages { by_lab: Map<Lab, Outage> = Map() }

pub fn Outages.see(edit self, run: Simulation) {
  for event in run.events {
    if actor(event) is some(lab) { expect not @by_lab.has(lab) }
    match event {
      :crashed(lab, _) => @by_lab[lab] = Outage { since: run.now, saved: run.cluster.nodes[lab] }
      :restarted(lab) => {
        outage = @by_lab.swap_remove(lab) else panic("only a crashed lab restarts")
        expect 100ms <= run.now - outage.since <= 3s
        expect run.cluster.nodes[lab] == outage.saved
      }
      else => {}
    }
  }
}

// Each copy of a message is either received or lost, once.
pub data Traffic { in_flight: Map<Message, Int> = Map() }

pub fn Traffic.see(edit self, run: Simulation, outages: Outages) {
  for event in run.events {
    match event {
      :sent(message) | :repeated(message) => @in_flight.increment(message)
      :retried(notice) => @in_flight.increment(:notice(notice))
      :received(message) | :lost(message) => {
        edit copies = @in_flight.get_or_insert(message, 0)
        expect copies > 0
        copies -= 1
      }
      else => {}
    }
  }

  // A step that begins with a loss is an arrival, which only a crash can lose.
  if run.events is [:lost(message), ..] { expect outages.by_lab.has(message.receiver()) }
}

const retry_waits = [1s, 2s, 4s, 8s, 16s]

// `wait_count` is how many waits have begun since the notice was first sent, or its lab restarted.
data Retry { due: Duration, wait_count: Size }

// An unanswered notice is retried after each of those waits, with the last repeating, and at no
// other time. A restart resends it at once, and begins the waits again.
pub data Retries { by_notice: Map<Notice, Retry> = Map() }

pub fn Retries.see(edit self, run: Simulation) {
  for event in run.events {
    match event {
      :sent(:notice(notice)) => @begin_wait(notice, run.now, 0)
      :retried(notice) => {
        retry = @by_notice.get(notice) else panic("only an unanswered notice is retried")
        expect run.now == retry.due
        @begin_wait(notice, run.now, retry.wait_count)
      }
      :received(:ack(notice)) => @by_notice.swap_remove(notice)
      :crashed(lab, _) => @by_notice.retain((notice, _) => notice.suspect.lab != lab)
      :restarted(lab) => for notice in run.cluster.nodes[lab].unanswered {
        @by_notice[notice] = Retry { due: run.now, wait_count: 0 }
      }
      else => {}
    }
  }

  expect @by_notice.all((_, retry) => retry.due >= run.now)
}

fn Retries.begin_wait(edit self, notice: Notice, now: Duration, earlier_waits: Size) {
  wait = retry_waits[min(earlier_waits, retry_waits.size - 1)]
  @by_notice[notice] = Retry { due: now + wait, wait_count: earlier_waits + 1 }
}

data Recheck { instrument: Instrument, since: Duration }

// A running lab rechecks its waiting instruments one at a time and without a pause, taking 50 to
// 500 ms for each. A crash interrupts the one that's under way.
pub data Benches {
  by_lab: Map<Lab, Recheck> = Map(),
  just_started: List<Instrument> = [],  // in the latest step
}

pub fn Benches.see(edit self, run: Simulation, outages: Outages) {
  var cut_short = List<Event>()
  for event in run.events {
    match event {
      :rechecked(instrument) => {
        recheck = @by_lab.swap_remove(instrument.lab) else panic("no recheck was under way")
        expect recheck.instrument == instrument and 50ms <= run.now - recheck.since <= 500ms
      }
      :crashed(lab, _) => if @by_lab.swap_remove(lab) is some(recheck) {
        cut_short.push(:interrupted(recheck.instrument))
      }
      else => {}
    }
  }

  expect run.events.filter(event => event is :interrupted(_)) == cut_short
  @just_started.clear()
  for node in run.cluster.nodes {
    if outages.by_lab.has(node.lab) or @by_lab.has(node.lab) { continue }
    instrument = node.next_recheck() else continue
    @by_lab[node.lab] = Recheck { instrument, since: run.now }
    @just_started.push(instrument)
  }
}

// A plain model of the urgent instrument, and those from which a chain in its lab runs to it.
fn leading_to(urgent: Instrument, calibrations: [Calibration]) -> Set<Instrument> {
  var found = Set.of([urgent])
  loop {
    known_count = found.size
    for each in calibrations {
      if each.reference.lab == urgent.lab and found.has(each.instrument) {
        found.add(each.reference)
      }
    }

    if found.size == known_count { return found }
  }
}

// What's in the queue, or would be if the lab passed on all of its earlier days.
fn waiting_at(take node: Node) -> List<Instrument> {
  while node.backlog.first() is some(suspicion) { _ = node.finish(:earlier_day(suspicion)) }
  node.waiting.days.keys()
}

// Until its urgent instrument is rechecked, a lab takes that first, then those that lead to it, and
// only then the rest.
pub data UrgentOrder { urgent: Instrument?, calibrations: List<Calibration> }

pub fn UrgentOrder.see(self, run: Simulation, benches: Benches) {
  urgent = @urgent else return
  started = benches.just_started.first_where(each => each.lab == urgent.lab) else return
  node = run.cluster.nodes[urgent.lab]
  if node.rechecked.has(urgent) { return }

  (waiting, leaders) = (waiting_at(node), leading_to(urgent, @calibrations))
  if waiting.has(urgent) { expect started == urgent }
  if leaders.has_any(Set.of(waiting)) { expect leaders.has(started) }
}

// A lab's parent is the one that it was seen to take, until it has no work left.
pub data Parents { by_lab: Map<Lab, Notice> = Map() }

pub fn Parents.see(edit self, run: Simulation) {
  for event in run.events {
    if event is :took_parent(notice) {
      expect not @by_lab.has(notice.to) and run.events.has(:received(:notice(notice)))
      @by_lab[notice.to] = notice
    }
  }

  @by_lab.retain((lab, _) => run.cluster.nodes[lab].has_work())
  for node in run.cluster.nodes {
    held = if node.role is :working_for(notice) { notice } else { none }
    expect held == @by_lab.get(node.lab)
  }
}
