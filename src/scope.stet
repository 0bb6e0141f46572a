// Whether days limit a recall. All that differs between the two kinds of recall is decided here.
import ./cluster { Cluster }
import ./days { Day, first_day }
import ./records { Calibration, Instrument, Suspicion }
import ./register { Register }

// With --since, the standard is suspect from that day on, and each lab takes its earliest days
// first.
//
// A recall without days follows the same rules, on records whose days have been dropped. So every
// calibration passes it on, and every instrument is suspect from one and the same day, which is
// never printed. With nothing to sort by, a lab takes the first in line, and the last fills the
// gap: p, q, r and s come out as p, s, r and q. Hurried instruments still go first.
pub type Scope = since(Day) | without_days

pub fn Scope.start_recall(
  self,
  everyone: Register,
  standard: Instrument,
  urgent: Instrument?,
) -> Cluster {
  match self {
    :since(day) => {
      suspicion = Suspicion { since: day, instrument: standard }
      Cluster(everyone.lab_count(), everyone.calibrations, suspicion, urgent, :by_day)
    }
    :without_days => {
      // An early day alone wouldn't lift the limits, as a dated calibration passes on its own day.
      undated = everyone.calibrations.map(each => Calibration { ..each, day: none })
      suspicion = Suspicion { since: first_day, instrument: standard }
      Cluster(everyone.lab_count(), undated, suspicion, urgent, :last_fills_gap)
    }
  }
}

// How a report names an instrument that's suspect from the day `since` on.
pub fn Scope.describe_suspect(self, take name: Text, since: Day) -> Text {
  match self {
    :since(_) => "{name} since {days.format(since)}"
    :without_days => name
  }
}
