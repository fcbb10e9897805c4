// Finds the whole-cedi amounts that a customer could send more cheaply in pieces.
import ./band { Band, Charge }
import ./money { Cedis }
import ./pricing { Pricing }
import ./ways { Way }

// The most payments that a customer is thought to bother with.
pub const easy_payments = 3

pub data Split {
  cedis: Size,
  // The fee for sending it all at once.
  fee: Charge,
  cheapest: Way,
  // The cheapest way in at most `easy_payments`, if that saves anything.
  short: Way?,
}

pub fn Split.saving(self, way: Way) -> Cedis {
  claim way.cost + result == @fee

  @fee - way.cost
}

// The largest number of cedis that's checked.
pub fn last_checked(pricing: Pricing) -> Int {
  claim result <= pricing.limits.check_up_to and Cedis(result) <= pricing.limits.largest
  claim result == pricing.limits.check_up_to or Cedis(result + 1) > pricing.limits.largest

  min(pricing.limits.check_up_to, pricing.limits.largest.units / 100)
}

// The fee for one payment of whole cedis, from 0 up to the last that's checked.
fn checked_fees(pricing: Pricing) -> List<Charge?> {
  claim result.size == last_checked(pricing) + 1
  claim every cedis, fee in result { fee == pricing.fee(Cedis(cedis)) }

  var fees = List<Charge?>()
  for cedis in 0..last_checked(pricing) + 1 { fees.push(pricing.fee(Cedis(cedis))) }
  fees
}

// The search for splits tries every permitted whole-cedi amount in the band.
pub spec fn is_all_checked(pricing: Pricing, band: Band) -> Bool {
  every cedis: Int {
    if band.from.units <= cedis * 100 <= band.to.units and pricing.limits.permits(Cedis(cedis)) {
      cedis <= pricing.limits.check_up_to and pricing.bands_with(Cedis(cedis)) == 1
    }
  }
}

// The pieces add up, each has the fee that the table gives it, and together they cost less.
spec fn really_saves(fees: [Charge?], split: Split, way: Way) -> Bool {
  ways.is_way(fees, way, split.cedis) and way.cost < split.fee
}

spec fn is_real(fees: [Charge?], split: Split) -> Bool {
  split.cedis < fees.size
    and fees[split.cedis] == split.fee
    and really_saves(fees, split, split.cheapest)
    and if split.short is some(way) { really_saves(fees, split, way) and way.payments <= 3 }
}

// If these pieces cost less than their total does in one payment, a split as cheap is reported.
spec fn is_reported(fees: [Charge?], splits: [Split], pieces: [Int]) -> Bool {
  cedis = pieces.sum()
  cost = ways.cost_of(fees, pieces)
  if ways.can_send(fees, pieces)
      and 0 <= cedis < fees.size
      and fees[cedis] is some(fee)
      and cost < fee.units {
    any split in splits {
      split.cedis == cedis
        and split.cheapest.cost.units <= cost
        and if pieces.size <= 3 { split.short is some(way) and way.cost.units <= cost }
    }
  }
}

// Each split is real, no saving is missed, and no amount is listed twice or out of order.
pub spec fn are_all_splits(pricing: Pricing, found: [Split]) -> Bool {
  fees = checked_fees(pricing)
  (every split in found { is_real(fees, split) })
    and (every pieces: [Int] { is_reported(fees, found, pieces) })
    and every at in 1..found.size { found[at - 1].cedis < found[at].cedis }
}

// Returns a split for each checked amount that has one, from the lowest.
pub fn find(pricing: Pricing) -> List<Split> {
  claim are_all_splits(pricing, result)

  fees = checked_fees(pricing)
  (cheapest, short) = (ways.cheapest(fees), ways.cheapest_within(fees, easy_payments))
  var found = List<Split>()
  for cedis in 0..fees.size {
    invariant every pieces: [Int] {
      if pieces.sum() < cedis { is_reported(fees, found, pieces) }
    }

    fee = fees[cedis] else continue
    way = if_cheaper(cheapest[cedis], fee) else continue
    found.push(Split { cedis, fee, cheapest: way, short: if_cheaper(short[cedis], fee) })
  }

  found
}

fn if_cheaper(way: Way?, fee: Charge) -> Way? {
  if (try way).cost < fee { way } else { none }
}
