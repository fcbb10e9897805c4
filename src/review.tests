import ./model
import ./pricing { sample }

fn easy_amounts(pricing: Pricing) -> List<Size?> {
  Review(pricing).bands.map(band => band.easy?.split.cedis)
}

test "the sample loses money only at the bottom of its second band" {
  expect Review(sample()).bands.map(band => band.loss) == [none, 50.01, none, none, none]
}

test "a loss on amounts that aren't permitted doesn't count" {
  var pricing = sample()
  pricing.limits.smallest = each(59.5, 300)
  expect Review(pricing).bands[1].loss is none
  pricing.limits.smallest = 59.49
  expect Review(pricing).bands[1].loss == 59.49
}

test "a band is easily avoided from the saving that staff set" {
  // 1,000 costs 11.00, and two payments of 500 cost 5.00.
  var pricing = sample()
  pricing.limits.easy_saving = 6
  expect easy_amounts(pricing) == [none, none, none, 1_000, none]
  pricing.limits.easy_saving = 6.01
  expect easy_amounts(pricing)[3] is none and Review(pricing).bands[3].has_splits
}

test "a saving that takes four payments isn't easy" {
  bands: List<Band> = [
    Band { from: 1, to: 100 },
    Band { from: 100.01, to: 300, flat: 5 },
    Band { from: 300.01, to: 10_000, flat: 5 },
  ]
  pricing = Pricing { ..sample(), bands }
  expect easy_amounts(pricing) == [none, 101, none] and Review(pricing).bands[2].has_splits
}

test "a review agrees with the plain model" (seed: Int) {
  pricing = model.small_table(seed)
  (review, savings) = (Review(pricing), model.savings(pricing))
  expect review.faults.is_empty() == model.is_covered(pricing)
  expect savings == review.splits.map(split => model.Saving {
    cedis: split.cedis,
    most: split.saving(split.cheapest).units,
    short: if split.short is some(way) { split.saving(way).units } else { 0 },
  })

  for at, band in pricing.bands {
    (verdict, (fees, commissions)) = (review.bands[at], model.takings(pricing, band))
    expect verdict.revenue.fees == fees and verdict.revenue.commissions == commissions
    expect (verdict.loss is not none) == (model.loss(pricing, band) > 0)
    expect verdict.easy?.split.cedis == model.easiest(pricing, savings, band)?.cedis
    expect verdict.has_splits == savings.any(saving => model.is_in(band, saving.cedis * 100))
  }
}
