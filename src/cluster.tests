// These tests visit every state that a small recall can reach, whatever the network does.
import ./samples {
  DatedSample, Sample, a0, a1, b0, b1, c0, c1, calibrations_among, calibrations_of, dated,
  dated_among, detour, from, is_warranted, standard, traced_back,
}

type FewPairs = List<(Sample, Sample)> where it.size <= 7
type FewRows = List<DatedSample> where it.size <= 5

fn Cluster.next_states(self) -> List<Cluster> {
  var states = List<Cluster>()
  for message in @sent {
    var next = self
    _ = next.deliver(message)
    states.push(next)
  }

  for instrument in @nodes.flat_map(node => node.waiting.days.keys()) {
    var next = self
    _ = next.finish(:recheck(instrument))
    states.push(next)
  }

  for suspicion in @nodes.flat_map(
    node => node.backlog.days.map((instrument, day) => from(day, instrument))
  ) {
    var next = self
    _ = next.finish(:earlier_day(suspicion))
    states.push(next)
  }

  states
}

// The same for two states that differ only in the order that things happened.
fn Cluster.fingerprint(self) -> List<Text> {
  var facts = @sent.map(message => "sent {message}")
  facts += @rechecks.map(instrument => "rechecked {instrument} {@day_of(instrument)}")
  for node in @nodes {
    facts.push("{node.lab} {node.role} {node.has_announced}")
    facts += node.heard.map((instrument, day) => "{node.lab} heard {instrument} {day}")
    facts += node.waiting.days.map((instrument, day) => "waiting {instrument} {day}")
    facts += node.backlog.days.map((instrument, day) => "backlog {instrument} {day}")
    facts += node.unanswered.map(notice => "unanswered {notice}")
  }

  facts.sorted()
}

// Lets each lab finish a recheck, pass on its earlier days and retry its notices, over a network
// that loses nothing.
fn Cluster.run_calm_round(edit self) {
  for lab in 0..@nodes.size {
    if @nodes[lab].next_recheck() is some(instrument) { _ = @finish(:recheck(instrument)) }
    while @nodes[lab].next_earlier_day() is some(suspicion) { _ = @finish(:earlier_day(suspicion)) }
    var in_flight = @nodes[lab].unanswered.map(notice => Message.notice(notice))
    while in_flight.pop() is some(message) { in_flight += @deliver(message) }
  }
}

fn check_state(cluster: Cluster, traced: Map<Instrument, Day>) {
  rechecked = Map.of(cluster.rechecks, instrument => (instrument, cluster.day_of(instrument)))
  expect rechecked.size == cluster.rechecks.size
  expect rechecked.all((instrument, day) => traced.get(instrument) is some(since) and since <= day)
  if cluster.nodes.any(node => node.has_announced) {
    expect rechecked == traced
    expect cluster.nodes.all(
      node => node.waiting.is_empty() and node.backlog.is_empty() and node.unanswered.is_empty()
    )
  }

  // Each instrument is allowed three rounds: one for its recheck, one for an earlier day, and one
  // for its notices to be answered.
  var calm = copy cluster
  for _ in 0..3 * traced.size { calm.run_calm_round() }
  expect calm.nodes[0].has_announced
}

fn check_every_state(calibrations: [Calibration]) {
  traced = traced_back(calibrations)
  var unvisited: List<Cluster> = [Cluster(3, calibrations, standard)], seen = Set<List<Text>>()
  while unvisited.pop() is some(cluster) {
    check_state(cluster, traced)
    for message in cluster.sent {
      if message is :notice(notice) { expect is_warranted(notice, calibrations, traced) }
    }

    for next in cluster.next_states() {
      if seen.put(next.fingerprint()) { unvisited.push(next) }
    }
  }
}

test "a standard that calibrated nothing" { check_every_state(calibrations_of([(b0, a0)])) }

test "paths that merge" {
  check_every_state(calibrations_of([(a0, b0), (a0, c0), (b0, c1), (c0, c1), (c1, b1)]))
}

test "a loop back through the originating lab" {
  check_every_state(calibrations_of([(a0, b0), (b0, a0), (b0, a1), (a1, b1), (b1, c0)]))
}

test "two labs that may each become the other's parent" {
  check_every_state(calibrations_of([(a0, b0), (a0, c0), (b0, c1), (c0, b1), (c1, b1), (b1, c1)]))
}

test "any small records" (pairs: FewPairs) {
  check_every_state(calibrations_of([(a0, b0)]) + calibrations_among(pairs))
}

test "an earlier day that may come at any time" { check_every_state(detour) }

test "an earlier day that goes round a loop after the later one" {
  check_every_state(
    dated([(a0, b0, 2), (a0, c0, 1)]) + calibrations_of([(b0, c0), (c0, b0), (c0, a0)])
  )
}

test "any small records with days" (rows: FewRows) {
  check_every_state(dated([(a0, b0, 2), (a0, c0, 0)]) + dated_among(rows))
}
