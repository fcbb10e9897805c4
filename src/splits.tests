import ./band { Band }
import ./pricing { Limits, sample }
import ./ways { Part }

fn with_bands(take bands: List<Band>, check_up_to: pricing.CheckLimit) -> Pricing {
  Pricing { ..sample(), limits: Limits { ..sample().limits, check_up_to }, bands }
}

// Free up to 100, and then a flat 5.
fn free_band(check_up_to: pricing.CheckLimit) -> Pricing {
  with_bands([Band { from: 1, to: 100 }, Band { from: 100.01, to: 10_000, flat: 5 }], check_up_to)
}

test "a free band undercuts every amount above it, up to the limit" {
  found = find(free_band(400))
  expect found.size == 300 and found[0].cedis == 101 and found[299].cedis == 400
  expect found[0].cheapest.parts
    == [Part { cedis: 1, fee: 0, times: 1 }, Part { cedis: 100, fee: 0, times: 1 }]

  // 300 takes three payments, and 301 takes four.
  expect found[199].short?.payments == 3
  expect found[200].short is none and found[200].cheapest.payments == 4
}

test "pieces that cost the same as the whole aren't a saving" {
  expect find(with_bands([Band { from: 1, to: 10_000, rate: 1 }], 300)).is_empty()
}

test "rounding alone can make a saving" {
  // At 0.75%, 3 cedis cost 0.02 and 6 cost 0.05.
  split = find(with_bands([Band { from: 1, to: 10_000, rate: 0.75 }], 6))[0]
  expect split.cedis == 6 and split.saving(split.cheapest) == 0.01
}

test "rounding can take away a saving" {
  // Before rounding, 1 + 1 would cost 0.018 and 2 would cost 0.02.
  bands = [Band { from: 1, to: 1, rate: 0.9 }, Band { from: 1.01, to: 10_000, rate: 1 }]
  expect find(with_bands(bands, 2)).is_empty()
}

test "no piece is below the smallest payment, and no amount is above the largest" {
  var pricing = free_band(400)
  (pricing.limits.smallest, pricing.limits.largest) = (60, 150.5)
  found = find(pricing)
  expect found[0].cedis == 120 and found.last()?.cedis == 150
}

test "an amount in a gap or an overlap is neither checked nor used as a piece" {
  var pricing = free_band(200)
  pricing.bands[0].from = 91
  pricing.bands.push(Band { from: 91, to: 99 })
  expect find(pricing).map(split => split.cedis) == [200]
}
