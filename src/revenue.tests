import ./money
import ./pricing { Limits, sample }

test "the sample's revenue is as worked out by hand" {
  // Fees:        20,000 + 13,750 + 27,000 + 22,500 + 36,000 + 15,000
  // Commissions:  8,000 + 15,000 + 10,800 + 14,400 + 12,800 +  5,500
  expect of(sample(), sample().payments)
    == Revenue { payments: 97_000, fees: 134_250_00, commissions: 66_500_00 }
  expect of_band(sample(), sample().bands[1]).net() == 14_950_00
}

test "each payment is rounded by itself" {
  pricing = Pricing { ..sample(), bands: [Band { from: 1, to: 10, rate: 0.75 }] }
  expect of(pricing, [Typical { amount: 3, count: 1_000 }]).fees == 20_00
}

test "payments that no single band prices are counted apart" {
  var pricing = sample()
  pricing.bands[0].to = 60
  total = of(pricing, [Typical { amount: 55, count: 7 }, Typical { amount: 20_000, count: 2 }])
  expect total == Revenue { left_out: 9 }
}

test "the largest sums don't overflow" {
  pricing = Pricing {
    limits: Limits { ..sample().limits, largest: 1_000_000 },
    bands: [Band { from: 1, to: 1_000_000, flat: 1_000_000, rate: 100 }],
    payments: List.filled(100, Typical { amount: 1_000_000, count: 1_000_000_000 }),
  }

  expect money.show_total(of(pricing, pricing.payments).net()) == "200,000,000,000,000,000.00"
}
