// How much of the fees on the typical payments customers could avoid by splitting.
import ./money { Amount, Cedis }
import ./pricing { Pricing }
import ./splits { Split }

pub data Risk {
  // In pesewas.
  fees: i128 = 0,
  // Payments that have a fee, but have pesewas or are above the check's limit.
  unchecked: Int = 0,
}

// `found` are the table's splits.
pub fn of(pricing: Pricing, found: [Split]) -> Risk {
  proved require splits.are_all_splits(pricing, found)

  var risk = Risk {}
  for typical in pricing.payments {
    if pricing.fee(typical.amount) is none { continue }
    if typical.amount % 1 != 0 or typical.amount > Cedis(pricing.limits.check_up_to) {
      risk.unchecked += typical.count
    } else if short_saving(found, typical.amount) is some(saving)
        and saving >= pricing.limits.easy_saving {
      risk.fees += i128(saving.units) * typical.count
    }
  }

  risk
}

// The most that two or three payments save on the amount, if they save anything.
fn short_saving(found: [Split], amount: Amount) -> Cedis? {
  split = try found.first_where(split => Cedis(split.cedis) == amount)
  split.saving(try split.short)
}
