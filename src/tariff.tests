import ./model
import ./pricing { sample }
import ./reader { blanks, pesewas }

test "the tariff gives each band's range and fee" {
  expect text(sample()) == """
    Fees for sending money, in Ghana cedis (GHS)

        From         To  Fee
        1.00      50.00  0.50
       50.01     250.00  1% of the amount
      250.01     500.00  2.50
      500.01   1,000.00  1.00 + 1% of the amount
    1,000.01  10,000.00  0.5% of the amount, at most 20.00 in all

    Fees are rounded to the nearest pesewa. Half a pesewa is rounded up.

    """
}

test "it's in order, and has only permitted amounts" {
  var pricing = sample()
  pricing.bands.reverse()
  (pricing.limits.smallest, pricing.limits.largest) = (100, 300)
  expect rows(pricing).map(row => (row.from, row.to)) == [(100, 250), (250.01, 300)]
}

test "a fee that never varies is given as one sum" {
  expect fee_text(Band { from: 1, to: 50 }) == "Free"
  expect fee_text(Band { from: 1, to: 50, flat: 5, cap: 2 }) == "2.00"
  expect fee_text(Band { from: 1_000, to: 5_000, rate: 1, cap: 10 }) == "10.00"
}

test "the smallest flat charge, rate and cap are all given" {
  expect fee_text(Band { from: 1, to: 50, flat: 0.5, rate: 1 }) == "0.50 + 1% of the amount"
  expect fee_text(Band { from: 1, to: 500, flat: 0.01, rate: 0.01, cap: 0.02 })
    == "0.01 + 0.01% of the amount, at most 0.02 in all"
}

test "a gap or an overlap of one pesewa is enough to refuse it" {
  var pricing = sample()
  pricing.bands[0].to = each(49.99, 50.01)
  expect text(pricing) fails NotCovered { .. }
}

// Returns the flat charge, the rate and the cap that these words give.
fn read_fee(words: Str) -> (Int, Int, Int?) {
  (formula, cap) = words.trim_suffix(" in all").cut_text(", at most ")
  most = cap.map(sum => pesewas(sum))
  if blanks(formula, "_ + _% of the amount") is some([flat, rate]) {
    (pesewas(flat), reader.hundredths(rate), most)
  } else if blanks(formula, "_% of the amount") is some([rate]) {
    (0, reader.hundredths(rate), most)
  } else {
    (if words == "Free" { 0 } else { pesewas(words) }, 0, none)
  }
}

test "a customer who reads the tariff finds each permitted amount once, with its fee" (seed: Int) {
  pricing = model.small_table(seed)
  if not model.is_covered(pricing) {
    expect text(pricing) fails NotCovered { .. }
    return
  }

  tariff = text(pricing)
  printed = tariff.lines()
  var next = pricing.limits.smallest.units
  for line in printed[3..printed.size - 2] {
    some([from, to, words]) = blanks(reader.squeezed(line), "_ _ _") else panic("can't read {line}")
    (flat, rate, cap) = read_fee(words)
    expect pesewas(from) == next
    for amount in pesewas(from)..=pesewas(to) {
      expect model.fee(pricing, amount) == model.charge(amount, flat, rate, cap)
    }

    next = pesewas(to) + 1
  }

  expect next == pricing.limits.largest.units + 1
}
