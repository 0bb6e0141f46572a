// Suspicions that wait their turn. Each instrument keeps only its earliest. Those that are hurried
// come out first, by day, and then the rest in the queue's own order.
import random
import sorted { SortedMap }
import ./days { Day }
import ./records { Instrument, Suspicion }

pub type Order =
  | by_day          // the earliest day goes next
  | last_fills_gap  // the first in line goes next, and the last takes the place of any that leaves

// Turns are taken in the order of these fields, so the hurried lane, which is 0, comes first.
data Turn { lane: u8, since: Day, lot: u64, instrument: Instrument }

Turn is Ordered

// Instruments with the same day go by lot. They may lead to different days further on, and in the
// order of the records each of those could be earlier than the last. By lot, few are.
fn turn_of(suspicion: Suspicion, is_hurried: Bool) -> Turn {
  Suspicion { since, instrument } = suspicion
  var rng = random.new(instrument.serial)
  Turn { lane: if is_hurried { 0 } else { 1 }, since, lot: rng.next(), instrument }
}

// The entries of `days` are the line. Just those that go by day also have a turn.
pub type Queue { pub readonly days: Map<Instrument, Day>, order: Order, turns: SortedMap<Turn, ()> }
  claim @turns.is_valid()
  claim every turn: Turn {
    suspicion = Suspicion { since: turn.since, instrument: turn.instrument }
    if @turns.has(turn) {
      @has(suspicion) and turn == turn_of(suspicion, is_hurried: turn.lane == 0)
    }
  }

Queue is Equal {
  fn equals(self, other: Queue) -> Bool {
    @days == other.days and @order == other.order and @turns.keys() == other.turns.keys()
  }
}

pub fn Queue.new(order: Order) -> Queue {
  claim result.is_empty()

  Queue { days: Map(), order, turns: SortedMap.new() }
}

pub fn Queue.has(self, suspicion: Suspicion) -> Bool {
  @days.get(suspicion.instrument) == suspicion.since
}

pub fn Queue.is_hurried(self, suspicion: Suspicion) -> Bool {
  claim if result { @has(suspicion) }

  @turns.has(turn_of(suspicion, is_hurried: true))
}

pub fn Queue.is_empty(self) -> Bool { @days.is_empty() }

pub fn Queue.first(self) -> Suspicion? {
  claim if result is some(found) { @has(found) } else { @is_empty() }
  claim every each: Suspicion {
    if @is_hurried(each) { result is some(found) and @is_hurried(found) }
  }

  if @turns.first()?.key is some(turn) {
    return Suspicion { since: turn.since, instrument: turn.instrument }
  }

  // Nothing has a turn, so the first in line is next.
  if @is_empty() {
    none
  } else {
    Suspicion { since: @days.value_at(0), instrument: @days.key_at(0) }
  }
}

pub fn Queue.add(edit self, suspicion: Suspicion, is_hurried: Bool) {
  claim not @is_empty()
  claim every each: Instrument {
    if each == suspicion.instrument {
      @days.get(each) == min(suspicion.since, (old @days).get(each) else suspicion.since)
    } else {
      @days.get(each) == (old @days).get(each)
    }
  }

  spec is_news = (old @days).get(suspicion.instrument) is not some(day) or suspicion.since < day
  claim every each: Suspicion {
    if is_news and each.instrument == suspicion.instrument {
      @is_hurried(each) == (is_hurried and each == suspicion)
    } else {
      @is_hurried(each) == (old self).is_hurried(each)
    }
  }

  Suspicion { since, instrument } = suspicion
  if @days.get(instrument) is some(known) {
    if known <= since { return }
    remove_turn(edit @turns, Suspicion { since: known, instrument })
  }

  @days[instrument] = since
  if is_hurried or @order is :by_day { _ = @turns.put(turn_of(suspicion, is_hurried), ()) }
}

pub fn Queue.remove(edit self, suspicion: Suspicion) {
  require @has(suspicion)

  claim every each: Instrument {
    @days.get(each) == if each == suspicion.instrument { none } else { (old @days).get(each) }
  }

  claim every each: Suspicion {
    @is_hurried(each) == ((old self).is_hurried(each) and each != suspicion)
  }

  @days.swap_remove(suspicion.instrument)  // The last in line fills the gap.
  remove_turn(edit @turns, suspicion)
}

fn remove_turn(edit turns: SortedMap<Turn, ()>, suspicion: Suspicion) {
  if turns.is_empty() { return }
  _ = turns.remove(turn_of(suspicion, is_hurried: true))
  _ = turns.remove(turn_of(suspicion, is_hurried: false))
}
