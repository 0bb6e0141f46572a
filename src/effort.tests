// Each earlier day that a lab passes on may go all the way down the records again. These tests
// count how often that happens, in records that could bring many such days.
import random
import ./cluster { Cluster }
import ./days { Day }
import ./faults { Faults }
import ./records { Calibration, Instrument }
import ./samples {
  a0, a1, b0, b1, b2, b3, b4, c0, calibrations_of, dated, lab_a, lab_b, several, standard,
}
import ./simulation { Simulation }

// How many days the labs pass on from `suspect`, which has to have one customer.
fn days_passed_on(suspect: Instrument, take cluster: Cluster, seed: u64) -> Int {
  var simulation = Simulation(cluster, Faults { calm_after: 0s }, seed), count = 0
  while simulation.step() {
    count += simulation.events.count(
      event => event is :sent(:notice(notice)) and notice.suspect == suspect
    )
  }

  count
}

fn chain(instruments: [Instrument]) -> List<Calibration> {
  calibrations_of(List.filled_by(instruments.size - 1, n => (instruments[n], instruments[n + 1])))
}

test "a busy lab passes on few of many earlier days, wherever its urgent instrument is" {
  // Forty steps give b0 the days from 50 down to 11, while its lab has pipettes to recheck.
  steps = several(40, each(lab_a, lab_b), first_serial: 100)
  (middle, last, weights) = (b2, b3, b4)
  var calibrations = chain([a0] + steps) + chain([b0, middle, last, c0])
  for n, step in steps { calibrations += dated([(step, b0, 50 - n)]) }
  calibrations += dated(several(150, lab_b, first_serial: 200).map(pipette => (a0, pipette, 99)))

  reference = each(a0, b0, middle, last)
  days: List<Day?> = [none, 5, 30, 60, 70]
  calibrations += [
    Calibration { reference, instrument: weights, day: each(days) },
    Calibration { reference: weights, instrument: b1, day: each(days) },
  ]

  // One after the recheck, one for each of those two calibrations, and the earliest.
  expect 1 <= days_passed_on(last, Cluster(3, calibrations, standard, urgent: b1), seed: 1) <= 4
}

type Order = earliest_first | latest_first | shuffled

test "few of a maker's 200 days are passed on, wherever they're written and in any order" (
  seed: u64,
) {
  var days = List<Day>(), rng = random.new(seed)
  for day in 1..=200 { days.push(day) }
  match each(Order.all) {
    :earliest_first => {}
    :latest_first => days.reverse()
    :shuffled => rng.shuffle(edit days)
  }

  // Each working standard reaches b0 through a dealer, and one of the three links has its day.
  dated_link = each(0..3)
  (working, dealers) = (several(200, lab_a, first_serial: 2), several(200, lab: 3, first_serial: 0))
  var calibrations = calibrations_of([(b0, c0)])
  for n, day in days {
    var links = chain([a0, working[n], dealers[n], b0])
    links[dated_link].day = day
    calibrations += links
  }

  has_spare = each(false, true)
  if has_spare { calibrations += dated([(a0, a1, 0)]) }

  // In a random order, about six of the days would be the earliest so far.
  expect 1 <= days_passed_on(b0, Cluster(4, calibrations, standard), seed) <= 25
}
