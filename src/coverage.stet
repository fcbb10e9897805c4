// Finds the permitted amounts that aren't in exactly one band.
import ./band { Band }
import ./money { Cedis, pesewa }
import ./pricing { Pricing }

// A run of amounts that are each in `bands` bands. That's 0 for a gap, and more for an overlap.
pub data Fault { from: Cedis, to: Cedis, bands: Size }

pub spec fn is_covered_once(pricing: Pricing) -> Bool {
  every amount: Cedis {
    if pricing.limits.smallest <= amount <= pricing.limits.largest {
      pricing.bands.count(band => band.from <= amount <= band.to) == 1
    }
  }
}

// Every amount that the fault names is permitted, and is in as many bands as it says.
spec fn is_real(pricing: Pricing, fault: Fault) -> Bool {
  pricing.limits.smallest <= fault.from <= fault.to <= pricing.limits.largest
    and fault.bands != 1
    and every amount: Cedis {
      if fault.from <= amount <= fault.to { pricing.bands_with(amount) == fault.bands }
    }
}

// They name just the permitted amounts that aren't in one band, each once, from the lowest.
pub spec fn are_all_faults(pricing: Pricing, found: [Fault]) -> Bool {
  (every fault in found { is_real(pricing, fault) })
    and (every at in 1..found.size { found[at - 1].to < found[at].from })
    and every amount: Cedis {
      if pricing.limits.permits(amount) and pricing.bands_with(amount) != 1 {
        any fault in found { fault.from <= amount <= fault.to }
      }
    }
}

// Returns the last amount, up to `largest`, before a band starts or ends.
pub fn end_of_run(bands: [Band], from: Cedis, largest: Cedis) -> Cedis {
  require from <= largest
  claim from <= result <= largest
  claim every band in bands {
    not from < band.from <= result and not from <= band.to < result
  }

  var end = largest
  for band in bands {
    if band.from > from { end = min(end, band.from - pesewa) }
    if band.to >= from { end = min(end, band.to) }
  }

  end
}

// Returns the gaps and overlaps, from the lowest.
pub fn faults(pricing: Pricing) -> List<Fault> {
  claim result.is_empty() == is_covered_once(pricing)
  claim are_all_faults(pricing, result)

  var found = List<Fault>(), from: Cedis = pricing.limits.smallest
  while from <= pricing.limits.largest {
    to = end_of_run(pricing.bands, from, pricing.limits.largest)
    bands = pricing.bands_with(from)
    if bands != 1 { found.push(Fault { from, to, bands }) }
    from = to + pesewa
  }

  found
}
