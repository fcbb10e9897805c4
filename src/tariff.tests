import ./model
import ./pricing { sample }
import ./reader { blanks, pesewas }

test "the tariff gives each band's range and fee" {
  expect text(sample()) == """
    Fees for sending money, in Ghana cedis (GHS)

        From         To  Fee
        1.00      50.00  0.50
       50.01     250.00  1% of the amount
      250.01     500.00  2.50
      500.01   1,000.00  1.00 + 1% of the amount
    1,000.01  10,000.00  0.5% of the amount, at most 20.00 in all

    Fees are rounded to the nearest pesewa. Half a pesewa is rounded up.

    """
}

test "it's in order, and has only permitted amounts" {
  var pricing = sample()
  pricing.bands.reverse()
  (pricing.limits.smallest, pricing.limits.largest) = (100, 300)
  expect rows(pricing).map(row => (row.from, row.to)) == [(100, 250), (250.01, 300)]
}

test "a fee that never varies is given as one sum" {
  expect fee_text(Band { from: 1, to: 50 }) == "Free"
  expect fee_text(Band { from: 1, to: 50, flat: 5, cap: 2 }) == "2.00"
  expect fee_text(Band { from: 1_000, to: 5_000, rate: 1, cap: 10 }) == "10.00"
}

test "the smallest flat charge, rate and cap are all given" {
  expect fee_text(Band { from: 1, to: 50, flat: 0.5, rate: 1 }) == "0.50 + 1% of the amount"
  expect fee_text(Band { from: 1, to: 500, flat: 0.01, rate: 0.01, cap: 0.02 })
    == "0.01 + 0.01% of the amount, at most 0.02 in all"
}

test "a gap or an overlap of one pesewa is enough to refuse it" {
  var pricing = sample()
  pricing.bands[0].to = each(49.99, 50.01)
  expect text(pricing) fails NotCovered { .. }
}

test "only a row with a Step says that it's rounded up, and the nearest pesewa comes first" {
  var pricing = sample()
  pricing.bands[1].step = 0.1
  expect text(pricing) == """
    Fees for sending money, in Ghana cedis (GHS)

        From         To  Fee
        1.00      50.00  0.50
       50.01     250.00  1% of the amount, rounded up to a multiple of 0.10
      250.01     500.00  2.50
      500.01   1,000.00  1.00 + 1% of the amount
    1,000.01  10,000.00  0.5% of the amount, at most 20.00 in all

    Fees are rounded to the nearest pesewa. Half a pesewa is rounded up.
    Rounding to the nearest pesewa comes first. Where a row names a multiple, the
    whole fee then goes up to the next such multiple, unless it's already one.
    Any "at most" comes last, so the fee is never above it.

    """
}

test "a row gives its Step before its cap" {
  expect fee_text(Band { from: 1, to: 500, flat: 0.02, rate: 1, cap: 0.53, step: 0.05 })
    == "0.02 + 1% of the amount, rounded up to a multiple of 0.05, at most 0.53 in all"
}

test "a fee that never varies after its Step is given as one sum" {
  expect fee_text(Band { from: 1, to: 10, rate: 1, step: 0.1 }) == "0.10"
  expect fee_text(Band { from: 1, to: 10, step: 0.1 }) == "Free"
}

test "a Step that no row names isn't explained" {
  var pricing = sample()
  pricing.limits.largest = 1_000
  plain = text(pricing)
  pricing.bands[each(0, 4)].step = 0.1
  expect text(pricing) == plain
}

// What a row's words give. A step of one pesewa rounds nothing.
data Terms { flat: Int = 0, rate: Int = 0, step: Int = 1, cap: Int? = none }

fn read_terms(words: Str) -> Terms {
  (uncapped, cap) = words.trim_suffix(" in all").cut_text(", at most ")
  (formula, step) = uncapped.cut_text(", rounded up to a multiple of ")
  terms = Terms { step: pesewas(step else "0.01"), cap: cap.map(sum => pesewas(sum)) }
  if blanks(formula, "_ + _% of the amount") is some([flat, rate]) {
    Terms { ..terms, flat: pesewas(flat), rate: reader.hundredths(rate) }
  } else if blanks(formula, "_% of the amount") is some([rate]) {
    Terms { ..terms, rate: reader.hundredths(rate) }
  } else {
    Terms { flat: if words == "Free" { 0 } else { pesewas(words) } }
  }
}

// Follows the terms in the order that the row gives them.
fn Terms.fee(self, amount: Int) -> Int {
  rounded = model.charge(amount, @flat, @rate, none).ceil_div(@step) * @step
  if @cap is some(most) { min(rounded, most) } else { rounded }
}

test "a customer who reads the tariff finds each permitted amount once, with its fee" (seed: Int) {
  pricing = model.small_table(seed)
  if not model.is_covered(pricing) {
    expect text(pricing) fails NotCovered { .. }
    return
  }

  tariff = text(pricing)
  [_, printed, footnote] = tariff.split_text("\n\n").list() else panic("can't read {tariff}")
  expect footnote.contains("nearest pesewa comes first") == printed.contains("rounded up")
  var next = pricing.limits.smallest.units
  for line in printed.lines()[1..] {
    some([from, to, words]) = blanks(reader.squeezed(line), "_ _ _") else panic("can't read {line}")
    terms = read_terms(words)
    expect pesewas(from) == next
    for amount in pesewas(from)..=pesewas(to) {
      expect model.fee(pricing, amount) == terms.fee(amount)
    }

    next = pesewas(to) + 1
  }

  expect next == pricing.limits.largest.units + 1
}
