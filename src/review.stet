// A fee table together with all that's worked out from it.
import ./band { Band }
import ./coverage { Fault }
import ./losses
import ./money { Amount, Cedis }
import ./pricing { Limits, Pricing }
import ./revenue { Revenue }
import ./splits { Split }
import ./ways { Way }

// The amount in a band that saves most in a few payments, and those payments.
pub data Dodge { split: Split, way: Way }

pub data BandReview {
  // The permitted amount on which the band loses most.
  loss: Amount?,
  // It's there if the band is easily avoided.
  dodge: Dodge?,
  // Whether any split saves anything on an amount in the band.
  has_splits: Bool,
  revenue: Revenue,
}

// Only `Review.new` makes one, and nothing can change it, so its parts are always of one table.
pub type Review {
  pub readonly pricing: Pricing,
  pub readonly faults: List<Fault>,
  pub readonly splits: List<Split>,
  // In the same order as the table's bands.
  pub readonly bands: List<BandReview>,
  pub readonly revenue: Revenue,
}

pub fn Review.new(take pricing: Pricing) -> Review {
  found = splits.find(pricing)
  Review {
    faults: coverage.faults(pricing),
    bands: pricing.bands.map(band => review_band(pricing, found, band)),
    revenue: revenue.of(pricing, pricing.payments),
    splits: found,
    pricing,
  }
}

fn review_band(pricing: Pricing, found: [Split], band: Band) -> BandReview {
  inside = found.filter(split => band.has(Cedis(split.cedis)))
  BandReview {
    loss: permitted_loss(pricing.limits, band),
    dodge: best_dodge(inside, pricing.limits.easy_saving),
    has_splits: not inside.is_empty(),
    revenue: revenue.of_band(pricing, band),
  }
}

fn permitted_loss(limits: Limits, band: Band) -> Amount? {
  claim if result is some(worst) {
    limits.permits(worst) and band.has(worst) and band.commission(worst) > band.fee(worst)
  }

  claim every amount: Amount {
    if limits.permits(amount) and band.has(amount) and band.commission(amount) > band.fee(amount) {
      result is not none
    }
  }

  losses.worst_loss(try limits.permitted_part(band))
}

// A tie goes to the lowest amount.
fn best_dodge(found: [Split], least_saving: Amount) -> Dodge? {
  dodges = found.filter_map(split => Dodge { split, way: try split.short })
  best = try dodges.min_by(dodge => -dodge.split.saving(dodge.way))
  if best.split.saving(best.way) >= least_saving { best } else { none }
}
