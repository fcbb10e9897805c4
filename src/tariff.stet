// The price list for customers. It says nothing about commissions or payment counts.
import unicode
import ./band { Band }
import ./coverage { Fault }
import ./money { Amount, Cedis, show }
import ./pricing { Pricing }

// `first` is the lowest gap or overlap.
pub data NotCovered { first: Fault }

// The bands from the lowest, cut down to the permitted amounts.
fn rows(pricing: Pricing) -> List<Band> {
  claim every amount: Cedis {
    result.count(row => row.has(amount))
      == if pricing.limits.permits(amount) { pricing.bands_with(amount) } else { 0 }
  }

  // A row charges what the table does, on every amount that it holds.
  claim every row in result {
    every amount: Amount {
      if row.has(amount) and pricing.fee(amount) is some(fee) { row.fee(amount) == fee }
    }
  }

  claim every at in 1..result.size { result[at - 1].from <= result[at].from }

  pricing.bands.filter_map(band => pricing.limits.permitted_part(band)).sorted_by(row => row.from)
}

// A customer who follows these words works out `fee` for `amount`. Each wording is paired with its
// arithmetic, so words that leave out a charge pass only where it makes no difference.
spec fn reads_as(words: Str, band: Band, amount: Amount, fee: Cedis) -> Bool {
  (share, share_words) =
    (money.share(amount, band.rate), "{money.show_rate(band.rate)} of the amount")
  (words == "Free" and fee == 0)
    or words == show(fee)
    or reads_as_rounded(words, share_words, share.units, band, fee)
    or reads_as_rounded(
      words,
      "{show(band.flat)} + {share_words}",
      band.flat.units + share.units,
      band,
      fee,
    )
}

// The words start with `formula`, which comes to `sum` pesewas, with or without the Step.
spec fn reads_as_rounded(words: Str, formula: [u8], sum: Int, band: Band, fee: Cedis) -> Bool {
  reads_as_formula(words, formula, sum, band.cap, fee)
    or (band.step is some(step)
      and reads_as_formula(
        words,
        formula + ", rounded up to a multiple of {show(step)}",
        sum.ceil_div(step.units) * step.units,
        band.cap,
        fee,
      ))
}

// The words are `formula`, which comes to `sum` pesewas, with or without the cap.
spec fn reads_as_formula(words: Str, formula: [u8], sum: Int, cap: Amount?, fee: Cedis) -> Bool {
  (words == formula and fee.units == sum)
    or (cap is some(most)
      and words == formula + ", at most {show(most)} in all"
      and fee.units == min(sum, most.units))
}

// Where the fee is the same at both ends, it's the same throughout.
fn has_one_fee(band: Band) -> Bool { band.fee(band.from) == band.fee(band.to) }

fn fee_text(band: Band) -> Text {
  claim every amount: Amount {
    if band.has(amount) { reads_as(result, band, amount, band.fee(amount)) }
  }

  if has_one_fee(band) {
    return if band.fee(band.to) == 0 { "Free" } else { show(band.fee(band.to)) }
  }

  flat = if band.flat > 0 { "{show(band.flat)} + " } else { "" }
  step = if band.step is some(size) { ", rounded up to a multiple of {show(size)}" } else { "" }
  cap = if band.cap is some(most) { ", at most {show(most)} in all" } else { "" }
  "{flat}{money.show_rate(band.rate)} of the amount{step}{cap}"
}

// The line gives the row's ends, and words that lead to the table's fee for each amount in it.
spec fn is_line_for(pricing: Pricing, row: Band, line: [Text]) -> Bool {
  line is [from, to, words]
    and from == show(row.from)
    and to == show(row.to)
    and every amount: Amount {
      if row.has(amount) and pricing.fee(amount) is some(fee) { reads_as(words, row, amount, fee) }
    }
}

// The cells of the tariff, with the headings first.
fn lines(pricing: Pricing) -> List<List<Text>> {
  claim result.size == rows(pricing).size + 1
  claim every at, row in rows(pricing) { is_line_for(pricing, row, result[at + 1]) }

  var cells: List<List<Text>> = [["From", "To", "Fee"]]
  for row in rows(pricing) { cells.push([show(row.from), show(row.to), fee_text(row)]) }
  cells
}

const alignments: [unicode.Align; 3] = [:right, :right, :left]

const order_of_rounding = """
  Rounding to the nearest pesewa comes first. Where a row names a multiple, the
  whole fee then goes up to the next such multiple, unless it's already one.
  Any "at most" comes last, so the fee is never above it.

  """

pub fn text(pricing: Pricing) -> Text {
  claim succeeds == coverage.is_covered_once(pricing)
  claim if succeeds {
    result.contains(unicode.format_table(lines(pricing), alignments))
  }

  if coverage.faults(pricing).first() is some(first) { fail NotCovered { first } }
  names_step = rows(pricing).any(row => row.step is not none and not has_one_fee(row))
  "Fees for sending money, in Ghana cedis (GHS)\n\n"
    + unicode.format_table(lines(pricing), alignments)
    + "\nFees are rounded to the nearest pesewa. Half a pesewa is rounded up.\n"
    + if names_step { order_of_rounding } else { "" }
}
