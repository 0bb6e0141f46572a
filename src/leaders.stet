// A lab's leaders: its urgent instrument, and those that lead to it.
import graph
import ./days { Day }
import ./records { Calibration, Instrument, Records }

part chains

pub spec fn are_leaders_of(found: Set<Instrument>, urgent: Instrument, records: Records) -> Bool {
  every each: Instrument { found.has(each) == leads_to(records, each, urgent) }
}

pub fn leaders_of(urgent: Instrument?, records: Records) -> Set<Instrument> {
  claim if urgent is some(last) { are_leaders_of(result, last, records) }

  last = urgent else return Set()
  calibrations = records.within(last.lab)
  found = search_back(last, calibrations)
  proof search_is_exact(records, last, calibrations, found)
  found
}

fn search_back(last: Instrument, calibrations: [Calibration]) -> Set<Instrument> {
  claim is_search_from(last, calibrations, result)

  by_instrument = calibrations.group_by(each => each.instrument)
  graph.reachable([last], instrument => {
    if by_instrument.get(instrument) is some(found) {
      found.map(each => each.reference)
    } else {
      []
    }
  })
}
