// A set of suspicions that gives out the earliest first.
import sorted { SortedMap }
import ./records { Suspicion }

pub type Backlog { by_day: SortedMap<Suspicion, ()> }
  claim @by_day.is_valid()

Backlog is Equal {
  fn equals(self, other: Backlog) -> Bool { @list() == other.list() }
}

pub fn Backlog.new() -> Backlog {
  claim every each: Suspicion { not result.has(each) }

  Backlog { by_day: SortedMap.new() }
}

pub fn Backlog.has(self, suspicion: Suspicion) -> Bool { @by_day.has(suspicion) }

pub fn Backlog.is_empty(self) -> Bool { @earliest() is none }

pub fn Backlog.list(self) -> List<Suspicion> { @by_day.keys() }

pub fn Backlog.earliest(self) -> Suspicion? {
  claim if result is some(found) {
    @has(found)
  } else {
    every each: Suspicion { not @has(each) }
  }

  @by_day.first()?.key
}

pub fn Backlog.add(edit self, suspicion: Suspicion) {
  claim every each: Suspicion { @has(each) == ((old self).has(each) or each == suspicion) }

  _ = @by_day.put(suspicion, ())
}

pub fn Backlog.remove(edit self, suspicion: Suspicion) {
  claim every each: Suspicion { @has(each) == ((old self).has(each) and each != suspicion) }

  _ = @by_day.remove(suspicion)
}
