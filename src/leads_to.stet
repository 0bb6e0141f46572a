// What it means to lead to the urgent instrument, and why the search finds just those that do.
part of leaders

// Whether a calibration is on file between the two instruments, and they're at the same lab.
pub spec fn is_link(records: Records, reference: Instrument, instrument: Instrument) -> Bool {
  reference.lab == instrument.lab
    and (records.show(reference, instrument, none)
      or any day: Day { records.show(reference, instrument, day) })
}

spec fn leads_within(records: Records, from: Instrument, urgent: Instrument, links: Int) -> Bool {
  from == urgent
    or (links > 0 and any next: Instrument {
      is_link(records, from, next) and leads_within(records, next, urgent, links - 1)
    })
}

// Whether it's the urgent instrument, or a chain within their lab runs from it to that one.
pub spec fn leads_to(records: Records, from: Instrument, urgent: Instrument) -> Bool {
  any chain: ChainLength { leads_within(records, from, urgent, chain.links) }
}

// No reference is left out, and each was found from an instrument that was found before it.
spec fn is_search_from(
  urgent: Instrument,
  calibrations: [Calibration],
  found: Set<Instrument>,
) -> Bool {
  found.has(urgent)
    and (every each in calibrations {
      if found.has(each.instrument) { found.has(each.reference) }
    })
    and every at in 0..found.size {
      found.key_at(at) == urgent or any earlier in 0..at {
        any each in calibrations {
          each.reference == found.key_at(at) and each.instrument == found.key_at(earlier)
        }
      }
    }
}

proof fn search_is_exact(
  records: Records,
  urgent: Instrument,
  calibrations: [Calibration],
  found: Set<Instrument>,
) {
  require records.have_within(urgent.lab, calibrations), is_search_from(urgent, calibrations, found)
  claim every each: Instrument {
    if found.has(each) { each.lab == urgent.lab }
  }

  claim every each: Instrument { found.has(each) == leads_to(records, each, urgent) }

  prove every at in 0..found.size { leads_to(records, found.key_at(at), urgent) } by {
    found_one_leads(records, urgent, calibrations, found, at)
  }

  prove every each: Instrument {
    every chain: ChainLength {
      if leads_within(records, each, urgent, chain.links) {
        found.has(each) and each.lab == urgent.lab
      }
    }
  } by {
    leader_is_found(records, urgent, calibrations, found, each, chain.links)
  }
}

proof fn leader_is_found(
  records: Records,
  urgent: Instrument,
  calibrations: [Calibration],
  found: Set<Instrument>,
  from: Instrument,
  links: Int,
) {
  require records.have_within(urgent.lab, calibrations), is_search_from(urgent, calibrations, found)
  require leads_within(records, from, urgent, links)
  claim found.has(from) and from.lab == urgent.lab
  decreases max(links, 0)

  if from != urgent {
    prove every next: Instrument {
      if is_link(records, from, next) and leads_within(records, next, urgent, links - 1) {
        found.has(from) and from.lab == urgent.lab
      }
    } by {
      leader_is_found(records, urgent, calibrations, found, next, links - 1)
    }
  }
}

proof fn found_one_leads(
  records: Records,
  urgent: Instrument,
  calibrations: [Calibration],
  found: Set<Instrument>,
  at: Int,
) {
  require records.have_within(urgent.lab, calibrations), is_search_from(urgent, calibrations, found)
  require 0 <= at < found.size
  claim leads_to(records, found.key_at(at), urgent)
  decreases at

  if found.key_at(at) != urgent {
    prove every earlier in 0..at {
      if is_link(records, found.key_at(at), found.key_at(earlier)) {
        leads_to(records, found.key_at(at), urgent)
      }
    } by {
      found_one_leads(records, urgent, calibrations, found, earlier)
      reference_leads_too(records, found.key_at(at), found.key_at(earlier), urgent)
    }
  }
}

pub proof fn reference_leads_too(
  records: Records,
  from: Instrument,
  next: Instrument,
  urgent: Instrument,
) {
  require is_link(records, from, next), leads_to(records, next, urgent)
  claim leads_to(records, from, urgent)

  prove every chain: ChainLength {
    if leads_within(records, next, urgent, chain.links) { leads_to(records, from, urgent) }
  } by {
    chain_leads_to(records, from, urgent, ChainLength { links: max(chain.links, 0) + 1 })
  }
}

proof fn chain_leads_to(
  records: Records,
  from: Instrument,
  urgent: Instrument,
  chain: ChainLength,
) {
  require leads_within(records, from, urgent, chain.links)
  claim leads_to(records, from, urgent)
}
