// The table on the screen, which is the proposal, beside its tariff in force.
import ./pricing { Limits, Pricing, Typical }
import ./ranges { Range }
import ./revenue { Revenue }
import ./review { Review }
import ./risk { Risk }
import ./splits

pub data Side { revenue: Revenue, risk: Risk }

// Numbers of typical payments. One isn't compared if either side gives it no fee.
pub data Payers { more: Int = 0, less: Int = 0, same: Int = 0, not_compared: Int = 0 }

pub data Comparison {
  in_force: Side,
  proposal: Side,
  payers: Payers,
  ranges: List<Range>,
  // The proposal's. Its check limit and Easy saving hold for both sides.
  limits: Limits,
}

// Returns none if there's no tariff in force. It's too slow to be worked out at each edit.
pub fn of(review: Review) -> Comparison? {
  claim (result is none) == (review.pricing.in_force is none)
  claim if result is some(found) and review.pricing.as_in_force() is some(kept) {
    ranges.are_all_changes(kept, review.pricing, found.ranges)
      and are_counted(found.payers, kept, review.pricing, review.pricing.payments)
      and revenue.is_total(found.in_force.revenue, kept, kept.payments)
      and revenue.is_total(found.proposal.revenue, review.pricing, review.pricing.payments)
  }

  (kept, proposal) = (try review.pricing.as_in_force(), review.pricing)
  Comparison {
    in_force: Side { revenue: try review.revenue_in_force, risk: risk.of(kept, splits.find(kept)) },
    proposal: Side { revenue: review.revenue, risk: risk.of(proposal, review.splits) },
    payers: count_payers(kept, proposal),
    ranges: ranges.changed(kept, proposal),
    limits: proposal.limits,
  }
}

// The payment's count if `high` charges more for it than `low`, and otherwise 0.
spec fn dearer(low: Pricing, high: Pricing, typical: Typical) -> Int {
  (some(less), some(more)) = (low.fee(typical.amount), high.fee(typical.amount)) else return 0
  if less < more { typical.count } else { 0 }
}

spec fn unpriced(before: Pricing, after: Pricing, typical: Typical) -> Int {
  if before.fee(typical.amount) is none or after.fee(typical.amount) is none {
    typical.count
  } else {
    0
  }
}

// Each payment is counted once, and where its two fees put it.
spec fn are_counted(payers: Payers, before: Pricing, after: Pricing, payments: [Typical]) -> Bool {
  payers.more + payers.less + payers.same + payers.not_compared
      == payments.sum(typical => typical.count)
    and payers.more == payments.sum(typical => dearer(before, after, typical))
    and payers.less == payments.sum(typical => dearer(after, before, typical))
    and payers.not_compared == payments.sum(typical => unpriced(before, after, typical))
}

fn count_payers(before: Pricing, after: Pricing) -> Payers {
  claim are_counted(result, before, after, after.payments)

  var payers = Payers {}
  for at, typical in after.payments {
    invariant are_counted(payers, before, after, after.payments[..at])

    match (before.fee(typical.amount), after.fee(typical.amount)) {
      (some(was), some(now)) if now > was => payers.more += typical.count
      (some(was), some(now)) if now < was => payers.less += typical.count
      (some(_), some(_)) => payers.same += typical.count
      (none, _) | (_, none) => payers.not_compared += typical.count
    }
  }

  payers
}
