// Suspicions that come out in order of their days. Each instrument keeps only its earliest.
import sorted { SortedMap }
import ./days { Day }
import ./records { Instrument, Suspicion }

pub type Backlog { pub readonly days: Map<Instrument, Day>, by_day: SortedMap<Suspicion, ()> }
  claim @by_day.is_valid()
  claim every each: Suspicion {
    @by_day.has(each) == (@days.get(each.instrument) == each.since)
  }

Backlog is Equal {
  fn equals(self, other: Backlog) -> Bool { @days == other.days }
}

pub fn Backlog.new() -> Backlog {
  claim result.is_empty()

  Backlog { days: Map(), by_day: SortedMap.new() }
}

pub fn Backlog.has(self, suspicion: Suspicion) -> Bool {
  @days.get(suspicion.instrument) == suspicion.since
}

pub fn Backlog.is_empty(self) -> Bool { @days.is_empty() }

pub fn Backlog.earliest(self) -> Suspicion? {
  claim if result is some(found) { @has(found) } else { @is_empty() }

  prove every instrument, since in @days { @by_day.has(Suspicion { since, instrument }) }
  @by_day.first()?.key
}

pub fn Backlog.add(edit self, suspicion: Suspicion) {
  claim not @is_empty()
  claim every each: Instrument {
    if each == suspicion.instrument {
      @days.get(each) == min(suspicion.since, (old @days).get(each) else suspicion.since)
    } else {
      @days.get(each) == (old @days).get(each)
    }
  }

  Suspicion { since, instrument } = suspicion
  if @days.get(instrument) is some(known) {
    if known <= since { return }
    _ = @by_day.remove(Suspicion { since: known, instrument })
  }

  @days[instrument] = since
  _ = @by_day.put(suspicion, ())
}

pub fn Backlog.remove(edit self, suspicion: Suspicion) {
  require @has(suspicion)

  claim every each: Instrument {
    @days.get(each) == if each == suspicion.instrument { none } else { (old @days).get(each) }
  }

  @days.swap_remove(suspicion.instrument)
  _ = @by_day.remove(suspicion)
}
