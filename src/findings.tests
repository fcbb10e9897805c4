import ./pricing { Pricing, sample }

test "the list names each band that loses money or is easily avoided" {
  var pricing = sample()
  pricing.limits.easy_saving = 6
  expect report(Review(pricing)).lines() == [
    "Loss-making and easily avoided bands (all sums in GHS)",
    "",
    "Loss            Band 2 (50.01 to 250.00) loses up to 0.10 a payment. On 50.01 the fee is 0.50 "
      + "and the agent gets 0.60.",
    "Easily avoided  Band 4 (500.01 to 1,000.00). Sending 1,000 as 2×500 costs 5.00 in place of "
      + "11.00, which saves 6.00.",
    "",
    "A band is easily avoided if at most 3 whole-cedi payments in place of one save 6.00 or more.",
    "Whole-cedi amounts up to 2,000 that are cheaper in pieces: {Review(pricing).splits.size}. "
      + "Larger amounts aren't checked.",
  ]
}

test "gaps and overlaps come first" {
  var pricing = sample()
  (pricing.bands[0].to, pricing.bands[2].from) = (49, 250)
  expect list(Review(pricing))[..2] == [
    Finding { kind: :gap, text: "No band covers 49.01 to 50.00." },
    Finding { kind: :overlap, text: "2 bands cover 250.00." },
  ]
}

test "a sound table says that nothing was found" {
  var pricing = Pricing { ..sample(), bands: [Band { from: 1, to: 500.5, flat: 1 }] }
  pricing.limits.largest = 500.5
  text = report(Review(pricing))
  expect text.contains("None found.")
    and text.ends_with("up to 500 that are cheaper in pieces: 0.\n")
}

test "pieces are listed from the largest" {
  split = Review(sample()).splits.first_where(each => each.cedis == 520) else panic("it's there")
  expect pieces(split.cheapest) == "500 + 20"
}
