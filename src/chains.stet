// What it means to lead to the urgent instrument, and why the search finds just those that do.
part of leaders

// Whether a calibration is on file between the two instruments, and they're at the same lab.
pub spec fn is_link(records: Records, reference: Instrument, instrument: Instrument) -> Bool {
  reference.lab == instrument.lab
    and (records.show(reference, instrument, none)
      or any day: Day { records.show(reference, instrument, day) })
}

spec fn leads_within(records: Records, from: Instrument, urgent: Instrument, links: Int) -> Bool {
  from == urgent
    or (links > 0 and any next: Instrument {
      is_link(records, from, next) and leads_within(records, next, urgent, links - 1)
    })
}

spec data Chain { links: Int }

// Whether it's the urgent instrument, or a chain within their lab runs from it to that one.
pub spec fn leads_to(records: Records, from: Instrument, urgent: Instrument) -> Bool {
  any chain: Chain { leads_within(records, from, urgent, chain.links) }
}

// No reference is left out, and each was found from an instrument that was found before it.
spec fn is_search_from(
  last: Instrument,
  calibrations: [Calibration],
  found: Set<Instrument>,
) -> Bool {
  found.has(last)
    and (every each in calibrations {
      if found.has(each.instrument) { found.has(each.reference) }
    })
    and every at in 0..found.size {
      found.key_at(at) == last or any earlier in 0..at {
        any each in calibrations {
          each.reference == found.key_at(at) and each.instrument == found.key_at(earlier)
        }
      }
    }
}

proof fn search_is_exact(
  records: Records,
  last: Instrument,
  calibrations: [Calibration],
  found: Set<Instrument>,
) {
  require records.have_within(last.lab, calibrations), is_search_from(last, calibrations, found)
  claim every each: Instrument {
    if found.has(each) { each.lab == last.lab }
  }

  claim every each: Instrument { found.has(each) == leads_to(records, each, last) }

  prove every at in 0..found.size { leads_to(records, found.key_at(at), last) } by {
    found_one_leads(records, last, calibrations, found, at)
  }

  prove every each: Instrument {
    every chain: Chain {
      if leads_within(records, each, last, chain.links) { found.has(each) and each.lab == last.lab }
    }
  } by {
    leader_is_found(records, last, calibrations, found, each, chain.links)
  }
}

proof fn leader_is_found(
  records: Records,
  last: Instrument,
  calibrations: [Calibration],
  found: Set<Instrument>,
  from: Instrument,
  links: Int,
) {
  require records.have_within(last.lab, calibrations), is_search_from(last, calibrations, found)
  require leads_within(records, from, last, links)
  claim found.has(from) and from.lab == last.lab
  decreases max(links, 0)

  if from != last {
    prove every next: Instrument {
      if is_link(records, from, next) and leads_within(records, next, last, links - 1) {
        found.has(from) and from.lab == last.lab
      }
    } by {
      leader_is_found(records, last, calibrations, found, next, links - 1)
    }
  }
}

proof fn found_one_leads(
  records: Records,
  last: Instrument,
  calibrations: [Calibration],
  found: Set<Instrument>,
  at: Int,
) {
  require records.have_within(last.lab, calibrations), is_search_from(last, calibrations, found)
  require 0 <= at < found.size
  claim leads_to(records, found.key_at(at), last)
  decreases at

  if found.key_at(at) != last {
    prove every earlier in 0..at {
      if is_link(records, found.key_at(at), found.key_at(earlier)) {
        leads_to(records, found.key_at(at), last)
      }
    } by {
      found_one_leads(records, last, calibrations, found, earlier)
      reference_leads_too(records, found.key_at(at), found.key_at(earlier), last)
    }
  }
}

pub proof fn reference_leads_too(
  records: Records,
  from: Instrument,
  next: Instrument,
  last: Instrument,
) {
  require is_link(records, from, next), leads_to(records, next, last)
  claim leads_to(records, from, last)

  prove every chain: Chain {
    if leads_within(records, next, last, chain.links) { leads_to(records, from, last) }
  } by {
    chain_leads_to(records, from, last, Chain { links: max(chain.links, 0) + 1 })
  }
}

proof fn chain_leads_to(records: Records, from: Instrument, last: Instrument, chain: Chain) {
  require leads_within(records, from, last, chain.links)
  claim leads_to(records, from, last)
}
