import random
import ./faults { Percent }
import ./invent { Plan, records_from }
import ./onlookers { Benches, Outages, Parents, Retries, Traffic, UrgentOrder }
import ./records { Calibration }
import ./register
import ./samples {
  DatedSample, Sample, a0, a1, about, b0, b1, c0, c1, calibrations_among, calibrations_of, dated,
  dated_among, detour, is_warranted, lab_b, lab_c, several, standard, traced_back,
}

const tangle =
  calibrations_of([(a0, b0), (a0, c0), (b0, c1), (c0, b1), (b1, a1), (c1, a1), (a1, b0)])

// Runs a recall of a0 to its end, judges every step, and returns the events.
fn watch(
  lab_count: Size,
  calibrations: [Calibration],
  faults: Faults,
  seed: u64,
  urgent: Instrument? = none,
) -> List<Event> {
  traced = traced_back(calibrations)

  // Once it's calm, every lab is up and every notice is retried within 3s + 16s. After that, an
  // instrument takes at most one recheck, one notice and one acknowledgement.
  deadline = faults.calm_after + 3s + 16s + 600ms * traced.size

  var simulation = Simulation(Cluster(lab_count, calibrations, standard, urgent), faults, seed)
  var history = List<Event>(), rechecked = Set<Instrument>(), unanswered = Set<Notice>()
  var is_announced = false
  var outages = Outages {}, traffic = Traffic {}, retries = Retries {}
  var benches = Benches {}, parents = Parents {}
  urgent_order = UrgentOrder { urgent, calibrations }
  while simulation.step() {
    outages.see(simulation)
    traffic.see(simulation, outages)
    retries.see(simulation)
    benches.see(simulation, outages)
    urgent_order.see(simulation, benches)
    parents.see(simulation)
    expect is_announced or simulation.now <= deadline
    history.extend(simulation.events)
    for event in simulation.events {
      match event {
        :rechecked(instrument) => expect traced.has(instrument) and rechecked.add(instrument)
        :sent(:notice(notice)) | :retried(notice) => {
          expect is_warranted(notice, calibrations, traced)
          unanswered.add(notice)
        }
        :received(:ack(notice)) => unanswered.swap_remove(notice)
        :announced(lab) => {
          expect lab == a0.lab and not is_announced
          is_announced = true
        }
        else => {}
      }

      if is_announced {
        expect rechecked.size == traced.size and unanswered.is_empty()
        expect traced.all((instrument, day) => simulation.cluster.day_of(instrument) == day)
      }
    }
  }

  expect is_announced
  expect outages.by_lab.is_empty() and traffic.in_flight.all((_, copies) => copies == 0)
  history
}

test "with no faults, a notice and its acknowledgement are each sent once" (seed: u64) {
  notice = about(a0, 0, lab_b)
  expect watch(2, calibrations_of([(a0, b0)]), Faults { calm_after: 0s }, seed) == [
    :rechecked(a0),
    :sent(:notice(notice)),
    :received(:notice(notice)),
    :took_parent(notice),
    :rechecked(b0),
    :sent(:ack(notice)),
    :received(:ack(notice)),
    :announced(0),
  ]
}

test "a notice is retried after 1 s, and the wait doubles up to 16 s" {
  cluster = Cluster(2, calibrations_of([(a0, b0)]), standard)
  var simulation = Simulation(cluster, Faults { loss: 100, crash: 0 }, 1), times = List<Duration>()
  while simulation.step() {
    if simulation.events.any(event => event is :sent(:notice(_)) | :retried(_)) {
      times.push(simulation.now)
    }
  }

  // The last is the first after the calm, and is answered.
  expect times.map(time => time - times[0]) == [0s, 1s, 3s, 7s, 15s, 31s, 47s, 63s]
}

test "retries outlast an hour in which every message is lost" (seed: u64) {
  history = watch(3, tangle, Faults { loss: 100, calm_after: 1h }, seed)
  expect history.count(event => event is :lost(_)) >= 3600 / 16
}

test "a recall survives labs that crash at every step" (seed: u64) {
  history = watch(3, tangle, Faults { crash: 100 }, seed)
  crashes = history.count(event => event is :crashed(_, _))
  expect crashes >= 20 and history.count(event => event is :restarted(_)) == crashes
}

test "a restart takes up whatever the crash cut short" {
  notice = about(a0, 0, lab_b)
  var history = List<Event>()
  for seed in 0..200 {
    history += watch(2, calibrations_of([(a0, b0)]), Faults { crash: 30 }, u64(seed))
  }

  // These are the awkward moments, which some of those runs have to have met.
  moments: List<(Event, Event)> = [
    (:crashed(1, :before_saving), :interrupted(b0)),
    (:rechecked(a0), :crashed(0, :after_saving)),        // The notice wasn't sent.
    (:took_parent(notice), :crashed(1, :after_saving)),  // The recheck wasn't started.
    (:rechecked(b0), :crashed(1, :after_saving)),        // The acknowledgement wasn't sent.
    (:announced(0), :crashed(0, :after_saving)),
  ]
  for moment in moments {
    expect any at in 1..history.size { (history[at - 1], history[at]) == moment }
  }
}

test "a crash may come after none, some or all of a step's messages" {
  cluster = Cluster(3, calibrations_of([(a0, b0), (a0, c0)]), standard)
  var sent_counts = Set<Int>()
  for seed in 0..200 {
    var simulation = Simulation(cluster, Faults { crash: 30 }, u64(seed))
    while not simulation.events.has(:rechecked(a0)) { expect simulation.step() }
    if simulation.events.has(:crashed(0, :after_saving)) {
      sent_counts.add(simulation.events.count(event => event is :sent(_)))
    }
  }

  expect sent_counts == Set.of([0, 1, 2])
}

test "a message that reaches a crashed lab is lost, and changes nothing" {
  notice = about(a0, 0, lab_b)
  message = each(Message.notice(notice), :ack(notice))
  cluster = Cluster(2, calibrations_of([(a0, b0)]), standard)
  var simulation = Simulation(cluster, Faults { calm_after: 0s }, 1)
  while not simulation.events.has(:sent(message)) { expect simulation.step() }

  // The message arrives within 50 ms, and an outage lasts at least 100.
  simulation.crash(message.receiver(), :after_saving)
  saved = copy simulation.cluster.nodes
  expect simulation.step()
  expect simulation.events == [:lost(message)]
  expect simulation.cluster.nodes == saved
}

test "copies that arrive after completion change nothing" {
  history = watch(3, tangle, Faults { repeat: 100, delay: 1h }, 1)
  announced_at = history.find(:announced(0)) else panic("watch has seen it")
  expect history[announced_at..].any(event => event is :received(:notice(_)))
}

test "the rules hold for any records and any faults" (
  pairs: List<(Sample, Sample)>,
  loss: Percent,
  repeat: Percent,
  crash: Percent,
  delay_ms: u16,
  seed: u64,
) {
  faults = Faults { loss, repeat, crash, delay: Duration.from_ms(delay_ms) }
  _ = watch(3, calibrations_among(pairs), faults, seed)
}

test "the rules hold for merging, looping paths under many seeds" {
  for seed in 0..500 {
    _ = watch(3, tangle, Faults { loss: 30, repeat: 30, crash: 20, delay: 5s }, u64(seed))
  }
}

test "the rules hold for made-up records of many labs" (seed: u64) {
  plan = Plan { labs: 20, instruments: 4, calibrations: 160, seed }
  everyone = register.parse(records_from(plan))
  _ = watch(everyone.lab_count(), everyone.calibrations, Faults { delay: 3s }, seed)
}

test "the rules hold for any records with days and any faults" (
  rows: List<DatedSample>,
  loss: Percent,
  repeat: Percent,
  crash: Percent,
  delay_ms: u16,
  seed: u64,
) {
  faults = Faults { loss, repeat, crash, delay: Duration.from_ms(delay_ms) }
  _ = watch(3, dated_among(rows), faults, seed)
}

test "completion waits for an earlier day that comes after a lab has acknowledged its parent" {
  finished = Event.sent(:ack(about(a0, 0, lab_b)))
  resumed = Event.took_parent(about(c0, 1, lab_b))
  var late_count = 0
  for seed in 0..200 {
    history = watch(3, detour, Faults { loss: 50, repeat: 30, crash: 20 }, u64(seed))
    if history.find(finished) is some(at) and history[at..].has(resumed) { late_count += 1 }
  }

  expect late_count > 0
}

test "the rules hold with any urgent instrument, and the standard still comes first" (
  rows: List<DatedSample>,
  urgent: Sample,
  loss: Percent,
  repeat: Percent,
  crash: Percent,
  seed: u64,
) {
  history = watch(3, dated_among(rows), Faults { loss, repeat, crash }, seed, urgent.instrument)
  expect history.first_where(event => event is :rechecked(_)) == :rechecked(a0)
}

test "an instrument is still urgent after its lab restarts" {
  calibrations = calibrations_of([(a0, b0), (a0, b1)])
  var interrupted_count = 0
  for seed in 0..100 {
    history = watch(2, calibrations, Faults { crash: 40 }, u64(seed), urgent: b1)
    expect history.filter(event => event is :rechecked(_))
      == [:rechecked(a0), :rechecked(b1), :rechecked(b0)]
    if history.has(:interrupted(b1)) { interrupted_count += 1 }
  }

  expect interrupted_count > 0
}

// Lab b has twenty more instruments, which a0 recalls.
const spares = calibrations_of(several(20, lab_b, first_serial: 2).map(spare => (a0, spare)))

// What a lab rechecks after the notice has reached it.
fn rechecks_after(history: [Event], notice: Notice) -> List<Event> {
  at = history.find(:received(:notice(notice))) else panic("the notice arrives")
  history[at..].filter(event => event is :rechecked(instrument) and instrument.lab == notice.to)
}

test "an urgent instrument waits for the recheck that's under way, and no other" (seed: u64) {
  calibrations = spares + calibrations_of([(a0, c0), (c0, b1)])
  history = watch(3, calibrations, Faults { calm_after: 0s }, seed, urgent: b1)
  expect rechecks_after(history, about(c0, 0, lab_b)).find(:rechecked(b1)) == 1
}

test "an earlier day that recalls the urgent instrument doesn't wait for the queue" (seed: u64) {
  // b0 is rechecked as suspect from day 3, which spares b1. Day 1 comes later, by way of c0.
  calibrations = dated([
    (a0, b0, 3),
    (a0, c0, 1),
    (c0, c1, 1),
    (c1, a1, 1),
    (a1, b0, 1),
    (b0, b1, 2),
  ]) + spares.map(spare => Calibration { ..spare, day: 4 })
  history = watch(3, calibrations, Faults { calm_after: 0s }, seed, urgent: b1)
  expect rechecks_after(history, about(a1, 1, lab_b)).find(:rechecked(b1)) == 1
}

// Most of these are at lab b, so that it has long chains of its own.
fn any_instrument(edit rng: Rng) -> Instrument {
  if rng.below(4) == 0 {
    Instrument { lab: lab_c, serial: rng.below(3) }
  } else {
    Instrument { lab: lab_b, serial: rng.below(10) }
  }
}

test "the rules hold at a busy lab, whatever leads to its urgent instrument" (seed: u64) {
  var rng = random.new(seed)
  for _ in 0..10 {
    // Lab b first hears of late days, and earlier ones come by way of lab c.
    var calibrations = calibrations_of([(a0, c0)])
    calibrations += dated(several(6, lab_b, first_serial: 10).map(spare => (a0, spare, 9)))
    for _ in 0..3 {
      calibrations += dated([(a0, any_instrument(edit rng), rng.between(5, 9))])
    }

    for _ in 0..24 {
      calibrations.push(Calibration {
        reference: any_instrument(edit rng),
        instrument: any_instrument(edit rng),
        day: if rng.below(3) == 0 { none } else { rng.between(0, 8) },
      })
    }

    _ = watch(3, calibrations, Faults { crash: rng.below(30) }, rng.next(), urgent: b1)
  }
}
