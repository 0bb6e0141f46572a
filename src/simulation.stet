// Runs a cluster in simulated time, with a network, a bench and retry timers for its nodes.
import random { Rng }
import ./cluster { Cluster }
import ./faults { CrashPoint, Faults, random_duration }
import ./node { Message, Node, Notice, Role, first_retry_wait, next_retry_wait }
import ./records { Instrument, Lab }

part outages

const shortest_recheck = 50ms
const longest_recheck = 500ms
const shortest_outage = 100ms
const longest_outage = 3s

// What an onlooker sees.
pub type Event =
  | sent(Message)
  | retried(Notice)
  | lost(Message)
  | repeated(Message)
  | received(Message)
  | took_parent(Notice)
  | rechecked(Instrument)
  | announced(Lab)
  | crashed(Lab, CrashPoint)
  | interrupted(Instrument)
  | restarted(Lab)

// What makes a lab take a step.
type Input =
  | start
  | arrival(Message)
  | recheck_done(Instrument)
  | retry_due(notice: Notice, waited: Duration)

// `order` breaks ties, so that inputs due at one time come in the order they were scheduled. `boot`
// is the lab's at that time, which tells whether a crash has since wiped out a timer.
data Scheduled { due: Duration, order: Int, lab: Lab, boot: Int, input: Input }

fn is_sooner(a: Scheduled, b: Scheduled) -> Bool { (a.due, a.order) < (b.due, b.order) }

// What a lab has besides its saved state. A crash ends one boot, with its timers and its recheck.
data Machine { boot: Int = 0, is_down: Bool = false, on_bench: Instrument? = none }

// Where a lab stands in the recall.
data Standing { role: Role, has_announced: Bool }

fn standing_of(node: Node) -> Standing {
  Standing { role: node.role, has_announced: node.has_announced }
}

pub type Simulation {
  pub readonly cluster: Cluster,
  pub readonly now: Duration = 0s,
  pub readonly events: List<Event> = [],  // what happened in the latest step
  faults: Faults,
  rng: Rng,
  machines: List<Machine>,
  agenda: Heap<Scheduled> = Heap(),
  scheduled_count: Int = 0,
}
  claim @machines.size == @cluster.nodes.size
  claim every scheduled in @agenda.items() { is_in_order(scheduled, @machines) }

// The same arguments always give the same run.
pub fn Simulation.new(take cluster: Cluster, faults: Faults, seed: u64) -> Simulation {
  lab_count = cluster.nodes.size
  machines = List.filled(lab_count, Machine {})
  var simulation = Simulation { cluster, faults, rng: random.new(seed), machines }
  for lab in 0..lab_count { simulation.schedule(0s, lab, :start) }
  simulation
}

// Handles the next input. Returns false when none is left, which may be well after completion.
pub fn Simulation.step(edit self) -> Bool {
  // A crashed lab does nothing until it restarts, and its saved state stays as it was.
  claim every event in @events {
    if event is :crashed(lab, _) { lab < @machines.size and @machines[lab].is_down }
  }

  claim every lab, machine in old @machines {
    if machine.is_down and not @events.has(:restarted(lab)) {
      @machines[lab].is_down
        and identical(@cluster.nodes[lab], (old @cluster.nodes)[lab])
        and every event in @events { not is_done_by(event, lab) }
    }
  }

  @events.clear()
  next = @agenda.pop(is_sooner) else return false
  @now = next.due
  machine = @machines[next.lab]
  if next.input is :arrival(message) {
    if machine.is_down { @events.push(:lost(message)) } else { @run_lab(next.lab, next.input) }
  } else if next.boot == machine.boot {
    @run_lab(next.lab, next.input)
  }

  true
}

fn Simulation.run_lab(edit self, lab: Lab, input: Input) {
  proved require lab < @machines.size, is_meant_for(input, lab), input is :start or @is_up(lab)
  claim @has_run_only(lab, old self)
  claim if (old @machines)[lab].is_down { @events.has(:restarted(lab)) }

  if input is :start and replace(edit @machines[lab].is_down, false) {
    @events.push(:restarted(lab))
  }

  match @faults.crash_point(@now, edit @rng) {
    none => {
      @send_all(lab, @handle(lab, input))
      @keep_bench_busy(lab)
    }
    some(:before_saving) => {
      if input is :arrival(message) { @events.push(:lost(message)) }
      @crash(lab, :before_saving)
    }
    some(:after_saving) => {
      messages = @handle(lab, input)
      sent_count = @rng.between(0, messages.size)
      @send_all(lab, messages[..sent_count])
      @crash(lab, :after_saving)
    }
  }
}

// Updates the lab's saved state, and returns the new messages that it has to send.
fn Simulation.handle(edit self, lab: Lab, input: Input) -> List<Message> {
  proved require is_meant_for(input, lab), @is_up(lab)
  claim @has_run_only(lab, old self) and @is_up(lab)
  claim every message in result { message.sender() == lab }
  claim not @cluster.nodes[lab].holds_back_leader()

  before = standing_of(@cluster.nodes[lab])
  var messages = @apply(lab, input)

  // This takes no time, so it's saved along with the rest of the step.
  @cluster.pass_on_earlier_days(lab, edit messages)
  @show_changes(lab, before)
  messages
}

// Does what the input itself calls for, and returns the new messages that come of it.
fn Simulation.apply(edit self, lab: Lab, input: Input) -> List<Message> {
  proved require is_meant_for(input, lab), @is_up(lab)
  claim @has_run_only(lab, old self) and @is_up(lab)
  claim every message in result { message.sender() == lab }

  match input {
    :start => {
      for notice in @cluster.nodes[lab].unanswered.keys() { @retry(notice, first_retry_wait) }

      []
    }
    :arrival(message) => {
      @events.push(:received(message))
      @cluster.deliver(message)
    }
    :recheck_done(instrument) => {
      @machines[lab].on_bench = none
      @events.push(:rechecked(instrument))
      @cluster.finish(:recheck(instrument))
    }
    :retry_due(notice, waited) => {
      if @cluster.nodes[lab].unanswered.has(notice) { @retry(notice, next_retry_wait(waited)) }
      []
    }
  }
}

// Adds the events for a new parent and an announcement. It compares the two ends of a whole step,
// so a parent that's taken and acknowledged within one step isn't shown.
fn Simulation.show_changes(edit self, lab: Lab, before: Standing) {
  proved require @is_up(lab)
  claim @has_run_only(lab, old self) and @is_up(lab)

  after = standing_of(@cluster.nodes[lab])
  if before.role is :idle and after.role is :working_for(notice) {
    @events.push(:took_parent(notice))
  }

  if after.has_announced and not before.has_announced { @events.push(:announced(lab)) }
}

fn Simulation.crash(edit self, lab: Lab, point: CrashPoint) {
  @events.push(:crashed(lab, point))
  if @machines[lab].on_bench is some(instrument) { @events.push(:interrupted(instrument)) }
  @machines[lab] = Machine { boot: @machines[lab].boot + 1, is_down: true }
  outage = random_duration(shortest_outage, longest_outage, edit @rng)
  @schedule(outage, lab, :start)
}

fn Simulation.keep_bench_busy(edit self, lab: Lab) {
  proved require @is_up(lab), not @cluster.nodes[lab].holds_back_leader()
  claim @has_run_only(lab, old self) and @is_up(lab)

  if @machines[lab].on_bench is not none { return }
  instrument = @cluster.nodes[lab].next_recheck() else return
  @machines[lab].on_bench = instrument
  length = random_duration(shortest_recheck, longest_recheck, edit @rng)
  @schedule(length, lab, :recheck_done(instrument))
}

fn Simulation.send_all(edit self, lab: Lab, messages: [Message]) {
  proved require @is_up(lab), every message in messages { message.sender() == lab }
  claim @has_run_only(lab, old self) and @is_up(lab)

  for message in messages { @send(message) }
}

fn Simulation.send(edit self, message: Message) {
  proved require @is_up(message.sender())
  claim @has_run_only(message.sender(), old self) and @machines == old @machines

  @events.push(:sent(message))
  @transmit(message)
  if message is :notice(notice) { @set_retry_timer(notice, first_retry_wait) }
}

fn Simulation.retry(edit self, notice: Notice, next_wait: Duration) {
  proved require @is_up(notice.suspect.lab)
  claim @has_run_only(notice.suspect.lab, old self) and @machines == old @machines

  @events.push(:retried(notice))
  @transmit(:notice(notice))
  @set_retry_timer(notice, next_wait)
}

fn Simulation.set_retry_timer(edit self, notice: Notice, wait: Duration) {
  proved require @is_up(notice.suspect.lab)

  @schedule(wait, notice.suspect.lab, :retry_due(notice, wait))
}

fn Simulation.transmit(edit self, message: Message) {
  times = @faults.travel_times(@now, edit @rng)
  if times.is_empty() { @events.push(:lost(message)) }
  if times.size > 1 { @events.push(:repeated(message)) }
  for time in times { @schedule(time, message.receiver(), :arrival(message)) }
}

fn Simulation.schedule(edit self, wait: Duration, lab: Lab, input: Input) {
  proved require is_meant_for(input, lab), input is :start | :arrival(_) or @is_up(lab)

  // A recheck starts when its end is scheduled, and never ahead of an instrument that's hurried.
  proved require if input is :recheck_done(instrument) {
    not @cluster.would_overtake_urgent(instrument)
  }

  boot = @machines[lab].boot
  @agenda.push(Scheduled { due: @now + wait, order: @scheduled_count, lab, boot, input }, is_sooner)
  @scheduled_count += 1
}
