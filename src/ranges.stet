// Finds the ranges of amounts that a proposal treats differently from the tariff in force.
import ./band { Band, Charge }
import ./coverage
import ./money { Amount, Cedis, pesewa }
import ./pricing { Pricing }
import ./rises

// The two fees on one amount. `low` is the one in force for a rise, and the proposal's for a cut.
pub data Difference { amount: Amount, low: Charge, high: Charge }

pub type Change =
  | no_longer_permitted
  | no_fee
  | newly_permitted
  | fees(rise: Difference?, cut: Difference?)

pub data Range { from: Amount, to: Amount, change: Change }

// Its fees are the two tables' own, on an amount in the range, and `high` charges more.
spec fn is_real(low: Pricing, high: Pricing, from: Amount, to: Amount, found: Difference?) -> Bool {
  if found is some(top) {
    from <= top.amount <= to
      and low.fee(top.amount) == top.low
      and high.fee(top.amount) == top.high
      and top.low < top.high
  }
}

// If `high` charges more on the amount, what's found is larger, or as large and no higher up.
spec fn is_no_larger(low: Pricing, high: Pricing, amount: Amount, found: Difference?) -> Bool {
  low.fee(amount) is some(less)
    and high.fee(amount) is some(more)
    and if less < more {
      found is some(top)
        and (more - less < top.high - top.low
          or (more - less == top.high - top.low and top.amount <= amount))
    }
}

spec fn describes(before: Pricing, after: Pricing, change: Change, amount: Amount) -> Bool {
  (was_permitted, is_permitted) = (before.limits.permits(amount), after.limits.permits(amount))
  match change {
    :no_longer_permitted => was_permitted and not is_permitted
    :no_fee => is_permitted and after.bands_with(amount) != 1
    :newly_permitted => not was_permitted and after.fee(amount) is not none
    :fees(rise, cut) =>
      is_no_larger(before, after, amount, rise) and is_no_larger(after, before, amount, cut)
  }
}

// What it says holds of every amount in it, and it has something to say.
spec fn is_true(before: Pricing, after: Pricing, range: Range) -> Bool {
  range.from <= range.to
    and (every amount: Amount {
      if range.from <= amount <= range.to { describes(before, after, range.change, amount) }
    })
    and if range.change is :fees(rise, cut) {
      (rise is not none or cut is not none)
        and is_real(before, after, range.from, range.to, rise)
        and is_real(after, before, range.from, range.to, cut)
    }
}

// It has the same fee on both sides, or neither permits it.
spec fn is_unchanged(before: Pricing, after: Pricing, amount: Amount) -> Bool {
  before.fee(amount) == after.fee(amount)
    and before.limits.permits(amount) == after.limits.permits(amount)
}

// Each is true, they go up from the lowest, and no amount changes without being in one.
pub spec fn are_all_changes(before: Pricing, after: Pricing, found: [Range]) -> Bool {
  (every range in found { is_true(before, after, range) })
    and (every at in 1..found.size { found[at - 1].to < found[at].from })
    and every amount: Amount {
      is_unchanged(before, after, amount) or any range in found { range.from <= amount <= range.to }
    }
}

pub fn changed(before: Pricing, after: Pricing) -> List<Range> {
  proved require coverage.is_covered_once(before)
  claim are_all_changes(before, after, result)

  last = max(before.limits.largest, after.limits.largest)
  var found = List<Range>(), from: Cedis = min(before.limits.smallest, after.limits.smallest)
  while from <= last {
    invariant every range in found { is_true(before, after, range) and range.to < from }
    invariant every amount: Amount {
      amount >= from
        or is_unchanged(before, after, amount)
        or any range in found { range.from <= amount <= range.to }
    }

    to = end_of_range(after, from, end_of_range(before, from, last))
    if range_if_changed(before, after, from, to) is some(range) { found.push(range) }
    from = to + pesewa
  }

  found
}

// The table treats every amount from `from` to `to` as it does the first.
spec fn is_uniform(pricing: Pricing, from: Amount, to: Amount) -> Bool {
  every amount: Amount {
    if from <= amount <= to {
      pricing.limits.permits(amount) == pricing.limits.permits(from)
        and pricing.band_for(amount) == pricing.band_for(from)
    }
  }
}

// Returns the last amount, up to `last`, before the permitted amounts or a band's permitted part
// start or end.
fn end_of_range(pricing: Pricing, from: Amount, last: Amount) -> Amount {
  require from <= last
  claim from <= result <= last and is_uniform(pricing, from, result)

  if from < pricing.limits.smallest { return min(last, pricing.limits.smallest - pesewa) }
  if from > pricing.limits.largest { return last }
  coverage.end_of_run(pricing.bands, from, min(last, pricing.limits.largest))
}

fn range_if_changed(before: Pricing, after: Pricing, from: Amount, to: Amount) -> Range? {
  require from <= to
  proved require coverage.is_covered_once(before)
  proved require is_uniform(before, from, to), is_uniform(after, from, to)
  claim if result is some(range) {
    range.from == from and range.to == to and is_true(before, after, range)
  } else {
    every amount: Amount {
      if from <= amount <= to { is_unchanged(before, after, amount) }
    }
  }

  change: Change = match (before.band_for(from), after.band_for(from)) {
    (_, none) if after.limits.permits(from) => :no_fee
    (none, none) => return none
    (some(_), none) => :no_longer_permitted
    (none, some(_)) => :newly_permitted
    (some(was), some(now)) => {
      (rise, cut) = (largest_difference(was, now, from, to), largest_difference(now, was, from, to))
      if rise is none and cut is none { return none }
      :fees(rise, cut)
    }
  }

  Range { from, to, change }
}

// Returns none if `high` never charges more than `low`.
fn largest_difference(low: Band, high: Band, from: Amount, to: Amount) -> Difference? {
  require from <= to
  claim if result is some(top) {
    from <= top.amount <= to
      and top.low == low.fee(top.amount)
      and top.high == high.fee(top.amount)
      and top.low < top.high
  }

  claim every amount: Amount {
    rise = high.fee(amount) - low.fee(amount)
    if from <= amount <= to and rise > 0 {
      result is some(top)
        and (rise < top.high - top.low or (rise == top.high - top.low and top.amount <= amount))
    }
  }

  amount = rises.steepest(low, high, from, to)
  top = Difference { amount, low: low.fee(amount), high: high.fee(amount) }
  if top.low < top.high { top } else { none }
}
