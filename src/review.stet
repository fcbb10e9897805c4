// A fee table together with all that's worked out from it.
import ./band { Band }
import ./coverage { Fault }
import ./losses
import ./money { Amount, Cedis }
import ./pricing { Limits, Pricing }
import ./revenue { Revenue }
import ./splits { Split }
import ./ways { Way }

// What makes a band easily avoided: the amount in it that saves most in a few payments, and those
// payments.
pub data EasySplit { split: Split, way: Way }

pub data BandReview {
  // The permitted amount on which the band loses most.
  loss: Amount?,
  // It's there if the band is easily avoided.
  easy: EasySplit?,
  // Whether any split saves anything on an amount in the band.
  has_splits: Bool,
  // Whether it holds a permitted whole-cedi amount above the check's limit.
  is_over_limit: Bool,
  // False if it's over the limit, or holds a permitted whole-cedi amount in an overlap.
  is_all_checked: Bool,
  revenue: Revenue,
}

// The screen and the review list are drawn from this, so its claims carry the proofs to them.
pub type Review {
  pub readonly pricing: Pricing,
  pub readonly faults: List<Fault>,
  pub readonly splits: List<Split>,
  // In the same order as the table's bands.
  pub readonly bands: List<BandReview>,
  pub readonly revenue: Revenue,
  // What the same payments bring in under the tariff in force, if there's one.
  pub readonly revenue_in_force: Revenue?,
}
  claim coverage.are_all_faults(@pricing, @faults)
  claim @faults.is_empty() == coverage.is_covered_once(@pricing)
  claim splits.are_all_splits(@pricing, @splits)
  claim revenue.is_total(@revenue, @pricing, @pricing.payments)
  claim match @pricing.as_in_force() {
    some(kept) => @revenue_in_force is some(total) and revenue.is_total(total, kept, kept.payments)
    none => @revenue_in_force is none
  }

  claim @bands.size == @pricing.bands.size
  claim every at, verdict in @bands { is_review_of(@pricing, @splits, @pricing.bands[at], verdict) }

pub fn Review.new(take pricing: Pricing) -> Review {
  claim result.pricing == old pricing

  (faults, found) = (coverage.faults(pricing), splits.find(pricing))
  Review {
    bands: pricing.bands.map(band => review_band(pricing, faults, found, band)),
    faults,
    revenue: revenue.of(pricing, pricing.payments),
    revenue_in_force: pricing.as_in_force().map(kept => revenue.of(kept, kept.payments)),
    splits: found,
    pricing,
  }
}

// There's a loss exactly when the agent gets more than the fee on some permitted amount in the
// band, and no such amount loses more.
spec fn is_worst_loss(limits: Limits, band: Band, loss: Amount?) -> Bool {
  (if loss is some(worst) {
    limits.permits(worst) and band.has(worst) and band.commission(worst) > band.fee(worst)
  })
    and every amount: Amount {
      if limits.permits(amount)
          and band.has(amount)
          and band.commission(amount) > band.fee(amount) {
        loss is some(worst)
          and band.commission(worst) - band.fee(worst) >= band.commission(amount) - band.fee(amount)
      }
    }
}

// It's the short way of a split that's in the band, and it saves enough.
spec fn is_easy_split(found: [Split], band: Band, least_saving: Amount, easy: EasySplit) -> Bool {
  found.has(easy.split)
    and is_in_band(band, easy.split)
    and easy.split.short == easy.way
    and saved(easy.split, easy.way) >= least_saving.units
}

// If a short way saves enough on an amount in the band, there's an easy split that saves as much.
spec fn misses_no_easy_split(
  found: [Split],
  band: Band,
  least_saving: Amount,
  easy: EasySplit?,
) -> Bool {
  every split in found {
    if is_in_band(band, split)
        and split.short is some(way)
        and saved(split, way) >= least_saving.units {
      easy is some(best) and saved(best.split, best.way) >= saved(split, way)
    }
  }
}

spec fn is_in_band(band: Band, split: Split) -> Bool {
  band.from.units <= split.cedis * 100 <= band.to.units
}

// In pesewas.
spec fn saved(split: Split, way: Way) -> Int { split.fee.units - way.cost.units }

spec fn holds_amount_over_limit(limits: Limits, band: Band) -> Bool {
  any cedis: Int {
    band.from.units <= cedis * 100 <= band.to.units
      and limits.permits(Cedis(cedis))
      and cedis > limits.check_up_to
  }
}

spec fn is_review_of(pricing: Pricing, found: [Split], band: Band, verdict: BandReview) -> Bool {
  least_saving = pricing.limits.easy_saving
  is_worst_loss(pricing.limits, band, verdict.loss)
    and (if verdict.easy is some(easy) { is_easy_split(found, band, least_saving, easy) })
    and misses_no_easy_split(found, band, least_saving, verdict.easy)
    and verdict.has_splits == found.any(split => is_in_band(band, split))
    and verdict.is_over_limit == holds_amount_over_limit(pricing.limits, band)
    and verdict.is_all_checked == splits.is_all_checked(pricing, band)
    and revenue.is_total_of_band(verdict.revenue, pricing, band)
}

// All of the band was checked, and nothing was found.
pub spec fn has_passed(review: Review, row: Size) -> Bool {
  row < review.bands.size
    and splits.is_all_checked(review.pricing, review.pricing.bands[row])
    and review.bands[row].loss is none
    and not review.splits.any(split => is_in_band(review.pricing.bands[row], split))
}

fn review_band(pricing: Pricing, faults: [Fault], found: [Split], band: Band) -> BandReview {
  proved require coverage.are_all_faults(pricing, faults)
  claim is_review_of(pricing, found, band, result)

  inside = found.filter(split => band.has(Cedis(split.cedis)))
  limits = pricing.limits
  is_over_limit =
    band.has_whole_cedi(max(limits.smallest, Cedis(limits.check_up_to + 1)), limits.largest)
  is_in_overlap = faults.any(fault => band.has_whole_cedi(fault.from, fault.to))
  BandReview {
    loss: permitted_loss(limits, band),
    easy: best_easy_split(inside, limits.easy_saving),
    has_splits: not inside.is_empty(),
    is_over_limit,
    is_all_checked: not is_over_limit and not is_in_overlap,
    revenue: revenue.of_band(pricing, band),
  }
}

fn permitted_loss(limits: Limits, band: Band) -> Amount? {
  claim is_worst_loss(limits, band, result)

  losses.worst_loss(try limits.permitted_part(band))
}

// A tie goes to the lowest amount.
fn best_easy_split(found: [Split], least_saving: Amount) -> EasySplit? {
  candidates = found.filter_map(split => EasySplit { split, way: try split.short })
  best = try candidates.min_by(easy => -easy.split.saving(easy.way))
  if best.split.saving(best.way) >= least_saving { best } else { none }
}
