// What the typical payments bring in.
import ./band { Band }
import ./pricing { Pricing, Typical }

// Sums are in pesewas, and are wide enough for any number of rows.
pub data Revenue {
  payments: Int = 0,
  fees: i128 = 0,
  commissions: i128 = 0,
  // Payments that have no fee to add, since no single band prices them.
  left_out: Int = 0,
}

pub fn Revenue.net(self) -> i128 {
  claim result + @commissions == @fees

  @fees - @commissions
}

spec fn fees_from(pricing: Pricing, typical: Typical) -> Int {
  band = pricing.band_for(typical.amount) else return 0
  band.fee(typical.amount).units * typical.count
}

spec fn commissions_on(pricing: Pricing, typical: Typical) -> Int {
  band = pricing.band_for(typical.amount) else return 0
  band.commission(typical.amount).units * typical.count
}

spec fn unpriced(pricing: Pricing, typical: Typical) -> Int {
  if pricing.band_for(typical.amount) is none { typical.count } else { 0 }
}

// Each payment either adds its band's fee and commission, or is counted as left out. None is lost
// or counted twice.
pub spec fn is_total(total: Revenue, pricing: Pricing, payments: [Typical]) -> Bool {
  total.fees == payments.sum(typical => fees_from(pricing, typical))
    and total.commissions == payments.sum(typical => commissions_on(pricing, typical))
    and total.left_out == payments.sum(typical => unpriced(pricing, typical))
    and total.payments + total.left_out == payments.sum(typical => typical.count)
}

pub spec fn is_total_of_band(total: Revenue, pricing: Pricing, band: Band) -> Bool {
  is_total(total, pricing, pricing.payments.filter(typical => band.has(typical.amount)))
}

// Each payment's fee and commission are rounded before they're added up.
pub fn of(pricing: Pricing, payments: [Typical]) -> Revenue {
  claim is_total(result, pricing, payments)

  var total = Revenue {}
  for at, typical in payments {
    invariant is_total(total, pricing, payments[..at])

    if pricing.band_for(typical.amount) is some(band) {
      total.payments += typical.count
      total.fees += i128(band.fee(typical.amount).units) * typical.count
      total.commissions += i128(band.commission(typical.amount).units) * typical.count
    } else {
      total.left_out += typical.count
    }
  }

  total
}

pub fn of_band(pricing: Pricing, band: Band) -> Revenue {
  claim is_total_of_band(result, pricing, band)

  of(pricing, pricing.payments.filter(typical => band.has(typical.amount)))
}
