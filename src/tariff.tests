import ./pricing { sample }

test "the tariff gives each band's range and fee" {
  expect text(sample()) == """
    Fees for sending money, in Ghana cedis (GHS)

        From         To  Fee
        1.00      50.00  0.50
       50.01     250.00  1% of the amount
      250.01     500.00  2.50
      500.01   1,000.00  1.00 + 1% of the amount
    1,000.01  10,000.00  0.5% of the amount, at most 20.00 in all

    Fees are rounded to the nearest pesewa. Half a pesewa is rounded up.

    """
}

test "it's in order, and has only permitted amounts" {
  var pricing = sample()
  pricing.bands.reverse()
  (pricing.limits.smallest, pricing.limits.largest) = (100, 300)
  expect rows(pricing).map(row => (row.from, row.to)) == [(100, 250), (250.01, 300)]
}

test "a fee that never varies is given as one sum" {
  expect fee_text(Band { from: 1, to: 50 }) == "Free"
  expect fee_text(Band { from: 1, to: 50, flat: 5, cap: 2 }) == "2.00"
  expect fee_text(Band { from: 1_000, to: 5_000, rate: 1, cap: 10 }) == "10.00"
}

test "the smallest flat charge, rate and cap are all given" {
  expect fee_text(Band { from: 1, to: 50, flat: 0.5, rate: 1 }) == "0.50 + 1% of the amount"
  expect fee_text(Band { from: 1, to: 500, flat: 0.01, rate: 0.01, cap: 0.02 })
    == "0.01 + 0.01% of the amount, at most 0.02 in all"
}

test "a gap or an overlap of one pesewa is enough to refuse it" {
  var pricing = sample()
  pricing.bands[0].to = each(49.99, 50.01)
  expect text(pricing) fails NotCovered { .. }
}
