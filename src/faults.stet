// What goes wrong in a simulated run, and for how long.
import cli
import random { Rng }

pub type Percent = Int where 0 <= it <= 100
pub type Span = Duration where it >= 0s, "can't be negative"

const min_latency = 5ms
const max_latency = 50ms

pub data Faults {
  loss: Percent = 20,      // percent of messages that are lost
  repeat: Percent = 10,    // percent of the rest that arrive twice
  delay: Span = 500ms,     // the longest that a message is held up
  crash: Percent = 5,      // percent of a lab's steps in which it crashes
  calm_after: Span = 60s,  // when failures stop
}

pub Faults is cli.Cli

// In a step, a lab saves its new state all at once, and then sends its messages one by one.
pub type CrashPoint = before_saving | after_saving

// Returns how long each copy of a message takes to arrive. A lost message has no copies.
pub fn Faults.travel_times(self, now: Duration, edit rng: Rng) -> List<Duration> {
  if @strikes(@loss, now, edit rng) { return [] }
  copies = if @strikes(@repeat, now, edit rng) { 2 } else { 1 }
  longest = if now < @calm_after { max_latency + @delay } else { max_latency }
  List.filled_by(copies, _ => random_duration(min_latency, longest, edit rng))
}

// Returns where a step that a lab takes now is cut short, if it is.
pub fn Faults.crash_point(self, now: Duration, edit rng: Rng) -> CrashPoint? {
  if @strikes(@crash, now, edit rng) { rng.choice(CrashPoint.all) } else { none }
}

fn Faults.strikes(self, chance: Percent, now: Duration, edit rng: Rng) -> Bool {
  now < @calm_after and rng.below(100) < chance
}

pub fn random_duration(shortest: Duration, longest: Duration, edit rng: Rng) -> Duration {
  Duration.from_ms(rng.between(shortest.ms(), longest.ms()))
}
