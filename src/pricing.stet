// The fee table as staff edit it. It may have gaps and overlaps until it's ready to publish.
import json { Json }
import ./band { Band, Charge }
import ./coverage
import ./in_force { InForce }
import ./money { Amount, Cedis, pesewa }

// The time to check for splits grows with the square of this number of cedis.
pub type CheckLimit = Int where 1 <= it <= 10_000

pub type Count = Int where 0 <= it <= 1_000_000_000

pub data Limits {
  // The permitted amounts are those from `smallest` to `largest`, to the pesewa.
  smallest: Amount,
  largest: Amount,
  check_up_to: CheckLimit,
  // The least saving that makes a band easily avoided.
  easy_saving: Amount,
} where 0 < smallest <= largest, "the smallest payment has to be from 0.01 to the largest"

// A made-up number of payments of one amount. They don't belong to a band, so that moving a band's
// edge shows what happens to the same customers.
pub data Typical { amount: Amount, count: Count }

pub data Pricing {
  limits: Limits,
  bands: List<Band>,
  payments: List<Typical>,
  // It's kept here so that it's saved, undone and redone with the rest.
  in_force: InForce? = none,
}

pub Pricing is Json { is_saved = true }

pub fn Limits.permits(self, amount: Cedis) -> Bool { @smallest <= amount <= @largest }

// The least that an easy split saves, as the user is told it. Pieces that save nothing aren't a
// split, so an Easy saving of 0 works as one pesewa.
pub fn Limits.least_easy_saving(self) -> Amount { max(@easy_saving, pesewa) }

// Returns the band cut down to its permitted amounts, or none if it has none.
pub fn Limits.permitted_part(self, band: Band) -> Band? {
  claim every amount: Cedis {
    (result is some(part) and part.has(amount)) == (band.has(amount) and @permits(amount))
  }

  claim if result is some(part) { part == Band { ..band, from: part.from, to: part.to } }

  (from, to) = (max(band.from, @smallest), min(band.to, @largest))
  if from <= to { Band { ..band, from, to } } else { none }
}

pub fn Pricing.bands_with(self, amount: Cedis) -> Size { @bands.count(band => band.has(amount)) }

// Returns the band that prices a payment. There's none if the amount isn't permitted, or is in a
// gap or an overlap.
pub fn Pricing.band_for(self, amount: Cedis) -> Band? {
  claim (result is not none) == (@limits.permits(amount) and @bands_with(amount) == 1)
  claim if result is some(band) { @bands.has(band) and band.has(amount) }

  if not @limits.permits(amount) or @bands_with(amount) != 1 { return none }
  @bands.first_where(band => band.has(amount))
}

pub fn Pricing.fee(self, amount: Amount) -> Charge? {
  claim (result is not none) == (@limits.permits(amount) and @bands_with(amount) == 1)
  claim if result is some(fee) {
    any band in @bands { band.has(amount) and band.fee(amount) == fee }
  }

  (try @band_for(amount)).fee(amount)
}

// Whether `after` has the bands and the permitted amounts of `before` as its tariff in force.
pub spec fn is_put_in_force(before: Pricing, after: Pricing) -> Bool {
  after.in_force is some(kept)
    and is_permutation(kept.bands, before.bands)
    and kept.smallest == before.limits.smallest
    and kept.largest == before.limits.largest
}

// Makes the table's own bands and permitted amounts its tariff in force. InForce checks that they
// have no gap or overlap.
pub fn Pricing.put_in_force(edit self) {
  claim is_put_in_force(old self, self)

  // allow(slow-guard): it runs only when f is pressed, and it's what keeps a gap out of force.
  @in_force = InForce { smallest: @limits.smallest, largest: @limits.largest, bands: @bands }
}

// Returns the table with the bands and the permitted amounts of its tariff in force, if it has one.
pub fn Pricing.as_in_force(self) -> Pricing? {
  claim (result is none) == (@in_force is none)
  claim if result is some(restored) and @in_force is some(kept) {
    restored.bands == kept.bands
      and restored.limits.smallest == kept.smallest
      and restored.limits.largest == kept.largest
      and restored.limits.check_up_to == @limits.check_up_to
      and restored.limits.easy_saving == @limits.easy_saving
      and restored.payments == @payments
      and restored.in_force == @in_force
  }

  claim if result is some(restored) { coverage.is_covered_once(restored) }

  kept = try @in_force
  limits = Limits { ..@limits, smallest: kept.smallest, largest: kept.largest }
  Pricing { ..self, limits, bands: kept.bands }
}

// Whether there's a tariff in force, and the table's bands or permitted amounts differ from it.
// The order of the bands isn't a difference.
pub fn Pricing.is_proposal(self) -> Bool {
  claim result
    == (@in_force is some(kept)
      and not (kept.smallest == @limits.smallest
        and kept.largest == @limits.largest
        and is_permutation(kept.bands, @bands)))

  kept = @in_force else return false
  kept.smallest != @limits.smallest
    or kept.largest != @limits.largest
    or (kept.bands + @bands).any(band => {
      kept.bands.count(other => other == band) != @bands.count(other => other == band)
    })
}

// A made-up table to start from. It has some of each kind of problem with its prices.
pub fn sample() -> Pricing {
  Pricing {
    limits: Limits { smallest: 1, largest: 10_000, check_up_to: 2_000, easy_saving: 0.5 },
    bands: [
      Band { from: 1, to: 50, flat: 0.5, agent_flat: 0.2 },
      Band { from: 50.01, to: 250, rate: 1, agent_flat: 0.6 },
      Band { from: 250.01, to: 500, flat: 2.5, agent_rate: 0.4 },
      Band { from: 500.01, to: 1_000, flat: 1, rate: 1, agent_rate: 0.4 },
      Band { from: 1_000.01, to: 10_000, rate: 0.5, cap: 20, agent_flat: 1, agent_rate: 0.15 },
    ],
    payments: [
      Typical { amount: 20, count: 40_000 },
      Typical { amount: 55, count: 25_000 },
      Typical { amount: 150, count: 18_000 },
      Typical { amount: 400, count: 9_000 },
      Typical { amount: 800, count: 4_000 },
      Typical { amount: 3_000, count: 1_000 },
    ],
  }
}

test "a payment has a fee only if it's permitted and in one band" {
  var pricing = sample()
  expect pricing.fee(50) == 0.5 and pricing.fee(500.01) == 6 and pricing.fee(10_000) == 20
  pricing.limits.largest = 5_000
  pricing.bands[0].to = 49
  pricing.bands[1].to = 300
  expect pricing.fee(each(0.99, 49.5, 275, 5_000.01)) is none
}
