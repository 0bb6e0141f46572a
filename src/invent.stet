// Makes up calibration records, for recalls that are too large to write by hand.
import cli
import random { Rng }

pub type Count = Int where it >= 1

pub data Plan {
  labs: Count = 5,
  instruments: Count = 4,  // the most that a lab has
  calibrations: Count = 30,
  seed: u64 = 1,  // the same seed gives the same records
}

pub Plan is cli.Cli

// Every set of records begins with this instrument, so that there's a known one to recall.
const standard = "lab1/gauge1"

// Passes each line to `print`. Both ends of a calibration are random, so paths merge and loop.
pub fn write_records<E>(plan: Plan, print: fn(Str) fails E) {
  var rng = random.new(plan.seed)
  print("{standard} -> {any_instrument(plan, edit rng)}\n")
  for _ in 1..plan.calibrations {
    reference = any_instrument(plan, edit rng)
    print("{reference} -> {any_instrument(plan, edit rng)}\n")
  }
}

fn any_instrument(plan: Plan, edit rng: Rng) -> Text {
  lab = rng.between(1, plan.labs)
  "lab{lab}/gauge{rng.between(1, plan.instruments)}"
}
