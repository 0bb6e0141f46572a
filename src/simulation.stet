// Runs a cluster in simulated time, with a network, a bench and retry timers for its nodes.
import random { Rng }
import ./cluster { Cluster }
import ./faults { Faults, random_duration }
import ./node { Message, Notice, first_retry_wait, next_retry_wait }
import ./records { Instrument, Lab }

const shortest_recheck = 50ms
const longest_recheck = 500ms

// What an onlooker sees.
pub type Event =
  | sent(Message)
  | retried(Notice)
  | lost(Message)
  | repeated(Message)
  | received(Message)
  | took_parent(Notice)
  | rechecked(Instrument)
  | announced(Lab)

// What makes a lab take a step.
type Input =
  | start
  | arrival(Message)
  | recheck_done(Instrument)
  | retry_due(notice: Notice, waited: Duration)

// `order` breaks ties, so that inputs due at one time come in the order they were scheduled.
data Scheduled { due: Duration, order: Int, lab: Lab, input: Input }

fn is_sooner(a: Scheduled, b: Scheduled) -> Bool { (a.due, a.order) < (b.due, b.order) }

// What a lab has besides its saved state.
data Machine { is_rechecking: Bool = false }

pub type Simulation {
  pub readonly cluster: Cluster,
  pub readonly now: Duration = 0s,
  pub readonly events: List<Event> = [],  // what happened in the latest step
  faults: Faults,
  rng: Rng,
  machines: List<Machine>,
  agenda: Heap<Scheduled> = Heap(),
  scheduled_count: Int = 0,
}

// The same arguments always give the same run.
pub fn Simulation.new(take cluster: Cluster, faults: Faults, seed: u64) -> Simulation {
  lab_count = cluster.nodes.size
  machines = List.filled(lab_count, Machine {})
  var simulation = Simulation { cluster, faults, rng: random.new(seed), machines }
  for lab in 0..lab_count { simulation.schedule(0s, lab, :start) }
  simulation
}

// Handles the next input. Returns false when none is left, which may be well after completion.
pub fn Simulation.step(edit self) -> Bool {
  @events.clear()
  next = @agenda.pop(is_sooner) else return false
  @now = next.due
  @handle(next.lab, next.input)
  @keep_bench_busy(next.lab)
  true
}

fn Simulation.handle(edit self, lab: Lab, input: Input) {
  role_before = @cluster.nodes[lab].role
  had_announced = @cluster.nodes[lab].has_announced
  messages: List<Message> = match input {
    :start => []
    :arrival(message) => {
      @events.push(:received(message))
      @cluster.deliver(message)
    }
    :recheck_done(instrument) => {
      @machines[lab].is_rechecking = false
      @events.push(:rechecked(instrument))
      @cluster.finish_recheck(instrument)
    }
    :retry_due(notice, waited) => {
      if @cluster.nodes[lab].unanswered.has(notice) { @retry(notice, next_retry_wait(waited)) }
      []
    }
  }

  node = @cluster.nodes[lab]
  if role_before is :idle and node.role is :working_for(notice) {
    @events.push(:took_parent(notice))
  }

  if node.has_announced and not had_announced { @events.push(:announced(lab)) }
  for message in messages { @send(message) }
}

fn Simulation.keep_bench_busy(edit self, lab: Lab) {
  if @machines[lab].is_rechecking { return }
  instrument = @cluster.nodes[lab].next_recheck() else return
  @machines[lab].is_rechecking = true
  length = random_duration(shortest_recheck, longest_recheck, edit @rng)
  @schedule(length, lab, :recheck_done(instrument))
}

fn Simulation.send(edit self, message: Message) {
  @events.push(:sent(message))
  @transmit(message)
  if message is :notice(notice) { @set_retry_timer(notice, first_retry_wait) }
}

fn Simulation.retry(edit self, notice: Notice, next_wait: Duration) {
  @events.push(:retried(notice))
  @transmit(:notice(notice))
  @set_retry_timer(notice, next_wait)
}

fn Simulation.set_retry_timer(edit self, notice: Notice, wait: Duration) {
  @schedule(wait, notice.suspect.lab, :retry_due(notice, wait))
}

fn Simulation.transmit(edit self, message: Message) {
  times = @faults.travel_times(@now, edit @rng)
  if times.is_empty() { @events.push(:lost(message)) }
  if times.size > 1 { @events.push(:repeated(message)) }
  for time in times { @schedule(time, message.receiver(), :arrival(message)) }
}

fn Simulation.schedule(edit self, wait: Duration, lab: Lab, input: Input) {
  @agenda.push(Scheduled { due: @now + wait, order: @scheduled_count, lab, input }, is_sooner)
  @scheduled_count += 1
}
