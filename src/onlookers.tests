// Each onlooker follows a simulated run a step at a time, and holds it to one part of README.md and
// NOTES.md. Their numbers come from those pages, and not from the code's constants.
import ./node { Message, Node }
import ./records { Lab }
import ./simulation { Event, Simulation }

// The lab that has to be running for the event to happen, or none if it's not a lab's doing.
fn actor(event: Event) -> Lab? {
  match event {
    :sent(:notice(notice)) | :retried(notice) | :received(:ack(notice)) => notice.suspect.lab
    :sent(:ack(notice)) | :received(:notice(notice)) | :took_parent(notice) => notice.to
    :rechecked(instrument) => instrument.lab
    :announced(lab) | :crashed(lab, _) => lab
    :lost(_) | :repeated(_) | :interrupted(_) | :restarted(_) => none
  }
}

data Outage { since: Duration, saved: Node }

// A crashed lab does nothing until it restarts, 0.1 to 3 s later, with the state that it had saved.
pub data Outages { by_lab: Map<Lab, Outage> = Map() }

pub fn Outages.see(edit self, run: Simulation) {
  for event in run.events {
    if actor(event) is some(lab) { expect not @by_lab.has(lab) }
    match event {
      :crashed(lab, _) => @by_lab[lab] = Outage { since: run.now, saved: run.cluster.nodes[lab] }
      :restarted(lab) => {
        outage = @by_lab.swap_remove(lab) else panic("only a crashed lab restarts")
        expect 100ms <= run.now - outage.since <= 3s
        expect run.cluster.nodes[lab] == outage.saved
      }
      else => {}
    }
  }
}

// Each copy of a message is either received or lost, once.
pub data Traffic { in_flight: Map<Message, Int> = Map() }

pub fn Traffic.see(edit self, run: Simulation, outages: Outages) {
  for event in run.events {
    match event {
      :sent(message) | :repeated(message) => @in_flight.increment(message)
      :retried(notice) => @in_flight.increment(:notice(notice))
      :received(message) | :lost(message) => {
        edit copies = @in_flight.get_or_insert(message, 0)
        expect copies > 0
        copies -= 1
      }
      else => {}
    }
  }

  // A step that begins with a loss is an arrival, which only a crash can lose.
  if run.events is [:lost(message), ..] { expect outages.by_lab.has(message.receiver()) }
}
