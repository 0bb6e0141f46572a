// Suspicions that come out in order of their days, with any that are hurried ahead of the rest.
// Each instrument keeps only its earliest.
import sorted { SortedMap }
import ./days { Day }
import ./records { Instrument, Suspicion }

// Turns are taken in the order of these fields.
data Turn { can_wait: Bool, suspicion: Suspicion }

Turn is Ordered

pub type Backlog { pub readonly days: Map<Instrument, Day>, turns: SortedMap<Turn, ()> }
  claim @turns.is_valid()
  claim every each: Suspicion {
    (@turns.has(Turn { can_wait: true, suspicion: each }) or @is_hurried(each)) == @has(each)
  }

Backlog is Equal {
  fn equals(self, other: Backlog) -> Bool { @turns.keys() == other.turns.keys() }
}

pub fn Backlog.new() -> Backlog {
  claim result.is_empty()

  Backlog { days: Map(), turns: SortedMap.new() }
}

pub fn Backlog.has(self, suspicion: Suspicion) -> Bool {
  @days.get(suspicion.instrument) == suspicion.since
}

pub fn Backlog.is_hurried(self, suspicion: Suspicion) -> Bool {
  @turns.has(Turn { can_wait: false, suspicion })
}

pub fn Backlog.is_empty(self) -> Bool { @days.is_empty() }

pub fn Backlog.first(self) -> Suspicion? {
  claim if result is some(found) { @has(found) } else { @is_empty() }

  @turns.first()?.key.suspicion
}

pub fn Backlog.add(edit self, suspicion: Suspicion, is_hurried: Bool) {
  claim not @is_empty()
  claim every each: Instrument {
    if each == suspicion.instrument {
      @days.get(each) == min(suspicion.since, (old @days).get(each) else suspicion.since)
    } else {
      @days.get(each) == (old @days).get(each)
    }
  }

  Suspicion { since, instrument } = suspicion
  if @days.get(instrument) is some(known) {
    if known <= since { return }
    remove_turn(edit @turns, Suspicion { since: known, instrument })
  }

  @days[instrument] = since
  _ = @turns.put(Turn { can_wait: not is_hurried, suspicion }, ())
}

pub fn Backlog.remove(edit self, suspicion: Suspicion) {
  require @has(suspicion)

  claim every each: Instrument {
    @days.get(each) == if each == suspicion.instrument { none } else { (old @days).get(each) }
  }

  @days.swap_remove(suspicion.instrument)
  remove_turn(edit @turns, suspicion)
}

fn remove_turn(edit turns: SortedMap<Turn, ()>, suspicion: Suspicion) {
  _ = turns.remove(Turn { can_wait: false, suspicion })
  _ = turns.remove(Turn { can_wait: true, suspicion })
}
