// What the rows show, and how they fit on the screen.
import ../band { Band }
import ../keyboard { back_tab, down, right }
import ../model
import ../money { Cedis }
import ../pricing { Limits, Pricing, Typical, sample }
import ../reader { blanks, pesewas, squeezed }

// What each band shows between its Agent % and its Net.
fn flags_on(screen: Str) -> List<Text> {
  rows = screen.lines().filter_map(line => blanks(squeezed(line), "_ _ _ _ _% _ _ _ _% _"))
  rows.map(cells => Text(if cells[9].cut_last(' ') is (flags, some(_)) { flags } else { "" }))
}

// The findings pane's words, as one line.
fn findings_on(screen: Str) -> Text {
  squeezed(screen.lines().filter_map(line => line.cut_text("││").1).join(" "))
}

fn expect_band_row(pricing: Pricing, row: Size, line: Str) {
  (band, savings) = (pricing.bands[row], model.savings(pricing))
  some([from, to, flat, rate, cap, step, agent_flat, agent_rate, rest]) =
    blanks(squeezed(line), "{row + 1} _ _ _ _% _ _ _ _% _") else panic("can't read {line}")
  expect [from, to, flat, agent_flat].map(sum => pesewas(sum))
    == [band.from, band.to, band.flat, band.agent_flat].map(sum => sum.units)
  expect reader.hundredths(rate) == band.rate.units
  expect reader.hundredths(agent_rate) == band.agent_rate.units
  expect band.cap?.units == if cap == "none" { none } else { pesewas(cap) }
  expect band.step?.units == if step == "none" { none } else { pesewas(step) }

  var flags = List<Text>()
  if model.loss(pricing, band) > 0 { flags.push("loss") }
  if model.easiest(pricing, savings, band) is not none { flags.push("easy") }
  if flags.is_empty() and savings.any(saving => model.is_in(band, saving.cedis * 100)) {
    flags.push("splits")
  }

  is_checked = model.whole_cedis(pricing, band).all(cedis => model.is_checked(pricing, cedis))
  if flags.is_empty() and not is_checked { flags.push("unchecked") }
  net = rest.words().last() else panic("{line} has no net revenue")
  (fees, commissions) = model.takings(pricing, band)
  expect rest.trim_suffix(net).trim() == flags.join(", ") and pesewas(net) == fees - commissions
}

fn expect_payment_row(pricing: Pricing, row: Size, line: Str) {
  typical = pricing.payments[row]
  pane = line.split_text("│").get(1) else panic("{line} has no border")
  some([amount, count, fee]) = blanks(squeezed(pane), "_ _ _") else panic("can't read {line}")
  expect pesewas(amount) == typical.amount.units and reader.whole(count) == typical.count
  expect model.fee(pricing, typical.amount.units)
    == if fee == "no fee" { none } else { pesewas(fee) }
}

const wide_limits = Limits { ..sample().limits, largest: 1_000_000 }

test "at 80 by 24, the sample's bands fit, with Steps or without" {
  var pricing = sample()
  if each(false, true) {
    for edit band in pricing.bands { band.step = 0.05 }
  }

  screen = screen_of(pricing, right.repeat(5))
  expect has_row(screen, "# From To Flat Rate Cap Step Agent Agent % Flags Net")
  expect screen.contains(BandField.step.hint)
  expect not screen.contains("more columns") and not screen.contains("…")
}

test "a long table scrolls on a small screen, and fits on a tall one" {
  var display = Display(sample())
  screen = display.press("{down.repeat(4)}{"a".repeat(10)}").text()
  expect has_row(screen, "15 9,991.01 10,000.00") and not has_row(screen, "1 1.00 50.00")
  display.session.resize((80, 40))
  expect has_row(display.press("").text(), "1 1.00 50.00")
}

test "at 80 columns, each band of a wide table shows its flags and its Net" {
  wide = Pricing {
    limits: wide_limits,
    bands: [
      Band { from: 1, to: 1_000, rate: 1, cap: 10, agent_flat: 0.2, agent_rate: 0.4 },
      Band {
        from: 1_000.01,
        to: 100_000,
        flat: 10,
        rate: 0.1,
        cap: 25,
        agent_flat: 1,
        agent_rate: 0.2,
      },
      Band {
        from: 100_000.01,
        to: 1_000_000,
        flat: 25,
        rate: 0.1,
        cap: 1_000,
        agent_flat: 1,
        agent_rate: 0.2,
      },
    ],
    payments: [
      Typical { amount: 50, count: 30_000_000 },
      Typical { amount: 2_000, count: 3_000_000 },
      Typical { amount: 500_000, count: 1_000 },
    ],
  }

  expect has_row(screen_of(wide, ""), "loss 3,000,000.00")
  expect has_row(screen_of(wide, down), "loss, easy 21,000,000.00")
  expect has_row(screen_of(wide, "{down}{down}"), "loss -476,000.00")
}

test "at 80 columns, the largest values leave room for the cursor's, the flags and the Net" {
  most: money.Amount = 1_000_000
  var display = Display(Pricing {
    limits: wide_limits,
    bands: [
      Band {
        from: 1,
        to: most,
        flat: most,
        rate: 100,
        cap: most,
        agent_flat: most,
        agent_rate: 99.99,
      },
    ],
    payments: [Typical { amount: 100, count: 1_000_000_000 }],
  })

  frame = display.press(right.repeat(7))
  expect ui.highlighted_text(frame).trim() == "99.99%"
  expect has_row(frame.text(), "99.99% loss -99,990,000,000.00")
}

test "at any width, the selected band shows its flags, its Net and the cursor's value" (
  seed: Int,
  columns: Columns,
  choice: u8,
) {
  var display = Display(model.wide_table(seed), size: (columns, 24))
  selected = choice % display.app.review.bands.size
  var frame = display.press(down.repeat(selected))

  // The tests above check these cells against the model.
  table_columns = band_columns(display.app, none)
  rows = List.filled_by(
    display.app.review.bands.size,
    row => table_columns.map(column => column.cells[row].text),
  )
  (cells, titles) =
    (rows[selected], "# From To Flat Rate Cap Step Agent Agent_% Flags Net".words().list())
  widths =
    List.filled_by(11, at => max(rows.map(row => row[at].size).max() else 0, titles[at].size))

  // Each column has a space or the scroll bar after it, and the border takes two.
  fits = widths.sum() + 11 + 2 <= columns
  for field in 1..=8 {
    expect ui.highlighted_text(frame).trim() == cells[field]
    lines = frame.text().replace("┃", " ").lines().map(line => squeezed(line))
    line = lines.first_where(line => line.starts_with("{selected + 1} ")) else ""
    expect line.ends_with(" {squeezed("{cells[9]} {cells[10]}")}") and not line.contains("…")
    expect (line == squeezed(cells.join(" "))) == fits
    expect frame.text().contains("for more columns") == not fits
    frame = display.press(right)
  }
}

test "a band that loses money and is easily avoided has both flags" {
  expect has_row(
    screen_of(model.awkward_table(), ""),
    "3 2.01 6.00 0.50 40% none none 1.50 0% loss, easy -16.00",
  )
}

test "a band above the check's limit is unchecked, unless something was found in it" {
  var pricing = model.steep_table()
  screen = screen_of(pricing, "")
  expect flags_on(screen) == ["", "unchecked"] and screen.contains("Findings: 0 ")
  pricing.limits.check_up_to = 2_001
  expect flags_on(screen_of(pricing, "")) == ["", "easy"]
  expect findings_on(screen_of(pricing, "")).ends_with("aren't checked, in band 2.")
}

test "a band is unchecked only if it holds a permitted whole cedi above the limit" {
  var pricing = model.steep_table()
  pricing.limits.largest = 2_000.99
  expect flags_on(screen_of(pricing, "")) == ["", ""]
  expect not findings_on(screen_of(pricing, "")).contains("Larger amounts")
  pricing.limits.largest = 2_001
  expect flags_on(screen_of(pricing, "")) == ["", "unchecked"]
}

test "a band is unchecked if it holds a whole cedi in an overlap, but isn't named for that" {
  var pricing = model.steep_table()
  (pricing.limits.largest, pricing.bands[1].flat) = (2_000.99, 5)
  pricing.bands[0].to = 2_000.5
  expect flags_on(screen_of(pricing, "")) == ["", ""]
  pricing.bands[1].from = 2_000
  expect flags_on(screen_of(pricing, "")) == ["unchecked", "unchecked"]
  expect not findings_on(screen_of(pricing, "")).contains("Larger amounts")
}

test "the flags and the bands that are named follow the check's limit" {
  lowered = "{back_tab}{right}{right}400\r"
  sentence = "Larger amounts aren't checked, in bands 3, 4, 5."
  screen = screen_of(sample(), lowered)
  expect flags_on(screen) == ["", "loss", "unchecked", "unchecked", "unchecked"]
  expect screen.contains("Findings: 1 ") and findings_on(screen).ends_with(sentence)
  expect squeezed(screen_of(sample(), "{lowered}s")).contains(sentence)

  // These findings take one row more than 24 leave them.
  restored = screen_of(sample(), "{lowered}2000\r", size: (80, 25))
  expect flags_on(restored) == ["", "loss", "", "easy", "unchecked"]
  expect findings_on(restored).ends_with("Larger amounts aren't checked, in band 5.")
}

test "each row on the screen has the model's figures and flags" (seed: Int) {
  drawn = model.small_table(seed)
  (lines, review) = (large_screen(drawn, ""), App(drawn).review)
  pricing = review.pricing
  bands = lines.find_where(line => line.contains("Flags")) else panic("the bands have headings")
  payments = lines.find_where(line => line.contains("Count")) else panic("so do the payments")
  for row in 0..pricing.bands.size { expect_band_row(pricing, row, lines[bands + 1 + row]) }
  for row in 0..pricing.payments.size {
    expect_payment_row(pricing, row, lines[payments + 1 + row])
  }

  // findings.tests checks these words against the model.
  found = findings.list(review)
  expect lines[payments - 1].contains("Findings: {found.size} ")
  for at, finding in found {
    expect lines[payments + at].contains("{finding.kind.title}: {finding.text}")
  }

  expect lines[payments + found.size].contains(findings.scope(review))
}

// Most bands that the small tables leave unchecked have another flag, which would hide a mistake.
test "each row has the model's flags where there's little to be found" (
  seed: Int,
  limit: u8,
  slip: u8,
) {
  var pricing = model.small_table(seed)
  pricing.limits.check_up_to = limit % 12 + 1
  for edit band in pricing.bands { band = Band { from: band.from, to: band.to, flat: 1 } }
  pricing.bands[0].to += Cedis.units(slip)
  (lines, in_order) = (large_screen(pricing, ""), App(pricing).review.pricing)
  bands = lines.find_where(line => line.contains("Flags")) else panic("the bands have headings")
  for row in 0..pricing.bands.size { expect_band_row(in_order, row, lines[bands + 1 + row]) }
}
