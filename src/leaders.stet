// A lab's leaders: its urgent instrument, and those that lead to it.
import graph
import ./days { Day }
import ./records { Calibration, ChainLength, Instrument, Records }

part leads_to

pub spec fn are_leaders_of(found: Set<Instrument>, urgent: Instrument, records: Records) -> Bool {
  every each: Instrument { found.has(each) == leads_to(records, each, urgent) }
}

pub fn leaders_of(urgent: Instrument, records: Records) -> Set<Instrument> {
  claim are_leaders_of(result, urgent, records)

  calibrations = records.within(urgent.lab)
  found = search_back(urgent, calibrations)
  proof search_is_exact(records, urgent, calibrations, found)
  found
}

fn search_back(urgent: Instrument, calibrations: [Calibration]) -> Set<Instrument> {
  claim is_search_from(urgent, calibrations, result)

  by_instrument = calibrations.group_by(each => each.instrument)
  graph.reachable([urgent], instrument => {
    if by_instrument.get(instrument) is some(found) {
      found.map(each => each.reference)
    } else {
      []
    }
  })
}
