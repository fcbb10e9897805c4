// The price list for customers. It says nothing about commissions or payment counts.
import unicode
import ./band { Band }
import ./coverage { Fault }
import ./money { Cedis, show }
import ./pricing { Pricing }

// `first` is the lowest gap or overlap.
pub data NotCovered { first: Fault }

// The bands from the lowest, cut down to the permitted amounts.
fn rows(pricing: Pricing) -> List<Band> {
  claim every amount: Cedis {
    result.count(row => row.has(amount))
      == if pricing.limits.permits(amount) { pricing.bands_with(amount) } else { 0 }
  }

  pricing.bands.filter_map(band => pricing.limits.permitted_part(band)).sorted_by(row => row.from)
}

fn fee_text(band: Band) -> Text {
  // Where the fee is the same at both ends, it's the same throughout.
  if band.fee(band.from) == band.fee(band.to) {
    return if band.fee(band.to) == 0 { "Free" } else { show(band.fee(band.to)) }
  }

  flat = if band.flat > 0 { "{show(band.flat)} + " } else { "" }
  cap = if band.cap is some(most) { ", at most {show(most)} in all" } else { "" }
  "{flat}{money.show_rate(band.rate)} of the amount{cap}"
}

pub fn text(pricing: Pricing) -> Text {
  claim succeeds == coverage.is_covered_once(pricing)

  if coverage.faults(pricing).first() is some(first) { fail NotCovered { first } }
  var lines: List<List<Text>> = [["From", "To", "Fee"]]
  for row in rows(pricing) { lines.push([show(row.from), show(row.to), fee_text(row)]) }
  "Fees for sending money, in Ghana cedis (GHS)\n\n"
    + unicode.format_table(lines, [:right, :right, :left])
    + "\nFees are rounded to the nearest pesewa. Half a pesewa is rounded up.\n"
}
