// What the typical payments bring in.
import ./band { Band }
import ./pricing { Pricing, Typical }

// Sums are in pesewas, and are wide enough for any number of rows.
pub data Revenue {
  payments: Int = 0,
  fees: i128 = 0,
  commissions: i128 = 0,
  // Payments that have no fee to add, since no single band prices them.
  left_out: Int = 0,
}

pub fn Revenue.net(self) -> i128 { @fees - @commissions }

// Each payment's fee and commission are rounded before they're added up.
pub fn of(pricing: Pricing, payments: [Typical]) -> Revenue {
  var total = Revenue {}
  for typical in payments {
    if pricing.band_for(typical.amount) is some(band) {
      total.payments += typical.count
      total.fees += i128(band.fee(typical.amount).units) * typical.count
      total.commissions += i128(band.commission(typical.amount).units) * typical.count
    } else {
      total.left_out += typical.count
    }
  }

  total
}

pub fn of_band(pricing: Pricing, band: Band) -> Revenue {
  of(pricing, pricing.payments.filter(typical => band.has(typical.amount)))
}
