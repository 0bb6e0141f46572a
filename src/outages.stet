// Why a crashed lab does nothing until it restarts.
part of simulation

spec fn Simulation.is_up(self, lab: Int) -> Bool {
  0 <= lab < @machines.size and not @machines[lab].is_down
}

// Whether the lab has to be running for the event to happen.
spec fn is_done_by(event: Event, lab: Int) -> Bool {
  match event {
    :sent(message) => message.sender() == lab
    :retried(notice) => notice.suspect.lab == lab
    :received(message) => message.receiver() == lab
    :took_parent(notice) => notice.to == lab
    :rechecked(instrument) => instrument.lab == lab
    :announced(other) | :crashed(other, _) => other == lab
    :lost(_) | :repeated(_) | :interrupted(_) | :restarted(_) => false
  }
}

spec fn is_meant_for(input: Input, lab: Int) -> Bool {
  match input {
    :start => true
    :arrival(message) => message.receiver() == lab
    :recheck_done(instrument) => instrument.lab == lab
    :retry_due(notice, _) => notice.suspect.lab == lab
  }
}

// An input goes to the lab that it's about, and a lab that's down has set no timer since it
// crashed.
spec fn is_in_order(scheduled: Scheduled, machines: [Machine]) -> Bool {
  scheduled.lab < machines.size
    and is_meant_for(scheduled.input, scheduled.lab)
    and scheduled.boot <= machines[scheduled.lab].boot
    and (if scheduled.boot == machines[scheduled.lab].boot and machines[scheduled.lab].is_down {
      scheduled.input is :start | :arrival(_)
    })
}

// Since `before`, events have only been added, the lab is down if it has crashed, and no other lab
// has done or saved anything.
spec fn Simulation.has_run_only(self, lab: Int, before: Simulation) -> Bool {
  @cluster.nodes.size == before.cluster.nodes.size
    and (every event in before.events { @events.has(event) })
    and (every event in @events {
      if event is :crashed(other, _) and not before.events.has(event) {
        other == lab and not @is_up(lab)
      }
    })
    and every other in 0..@cluster.nodes.size {
      if other != lab {
        identical(@cluster.nodes[other], before.cluster.nodes[other])
          and @machines[other] == before.machines[other]
          and every event in @events { before.events.has(event) or not is_done_by(event, other) }
      }
    }
}
