import random
import ./band { Band }
import ./keyboard {
  back_tab, backspace, ctrl_h, down, end, escape, left, paste, raise_rate, right, up,
}
import ./model
import ./money { Cedis }
import ./pricing { Limits, Pricing, Typical, sample }
import ./reader { blanks, pesewas, squeezed }

// The view, with no terminal and no files.
pub data Display { app: App, session: ui.Session }

pub fn Display.new(take pricing: Pricing, size: (Int, Int) = (80, 24)) -> Display {
  Display { app: App(pricing), session: ui.Session.new(size, theme) }
}

// Returns the screen after these keys are typed.
pub fn Display.press(edit self, keys: Str) -> tui.Frame {
  @session.send_keys(keys, uses_alt: false)
  edit app = @app
  @session.render((edit provider) => with ui.View = edit provider { show(edit app) })
}

pub fn screen_of(take pricing: Pricing, keys: Str, size: (Int, Int) = (80, 24)) -> Text {
  var display = Display(pricing, size)
  display.press(keys).text()
}

// Ignores how much space there is between the cells.
pub fn has_row(screen: Str, cells: Str) -> Bool {
  screen.lines().any(line => squeezed(line).contains(cells))
}

pub fn cursor_after(keys: Str) -> Text {
  var display = Display(sample())
  ui.highlighted_text(display.press(keys)).trim()
}

// Draws any letter or symbol, or more often one of the usual keys.
pub fn draw_key(edit rng: random.Rng) -> Text {
  if rng.chance(0.3) { return "{Char(u8(rng.between(32, 126)))}" }
  usual: List<Text> = ["f", "b", "Y", "1", escape, "\r", "\t", backspace, down, right, paste("Y")]
  usual[rng.below(usual.size)]
}

// The lines of a screen that's large enough for nothing to wrap or scroll.
pub fn large_screen(pricing: Pricing, keys: Str) -> List<Text> {
  screen_of(pricing, keys, size: (180, 50)).lines().map(line => Text(line))
}

pub type Columns = Int where 80 <= it <= 130

test "the screen shows revenue, the bands, the payments and the findings" {
  screen = screen_of(sample(), "")
  expect screen.contains("Net GHS 67,750.00   Fees 134,250.00   Commissions 66,500.00")
  expect has_row(screen, "2 50.01 250.00 0.00 1% none none 0.60 0% loss 14,950.00")
  expect has_row(screen, "4 500.01 1,000.00 1.00 1% none none 0.00 0.4% easy 23,200.00")
  expect has_row(screen, "3,000.00 1,000 15.00")
  expect screen.contains("Loss: Band 2") and screen.contains("Easily avoided: Band 4")
}

test "at 80 by 24, the keys for the tariff in force are shown, with one or without" {
  expect screen_of(sample(), each("", "f{raise_rate}"))
    .contains("f set tariff in force  b back to it  c compare  x export changes")
}

test "at 80 by 24, the sample's bands fit, with Steps or without" {
  var pricing = sample()
  if each(false, true) {
    for edit band in pricing.bands { band.step = 0.05 }
  }

  screen = screen_of(pricing, right.repeat(5))
  expect has_row(screen, "# From To Flat Rate Cap Step Agent Agent % Flags Net")
  expect screen.contains(BandField.step.hint)
  expect not screen.contains("more columns") and not screen.contains("…")
}

test "a change in revenue of one pesewa is shown with its sign, as is one payment left out" {
  pricing = Pricing { ..sample(), payments: [Typical { amount: 20, count: 1 }] }
  expect screen_of(pricing, "{right}{right}.49\r").contains("Net GHS 0.29 (-0.01)")
  expect screen_of(pricing, "{right}{right}.51\r").contains("Net GHS 0.31 (+0.01)")
  expect screen_of(pricing, "21\r").contains("no single band prices them: 1 payment\n")
}

test "a gap is reported, and its payments are left out of the revenue" {
  screen = screen_of(sample(), "{down}60\r")
  expect screen.contains("Gap: No band covers 50.01 to 59.99.")
  expect screen.contains("no single band prices them: 25,000 payments")
  expect has_row(screen, "55.00 25,000 no fee")
}

test "s lists the splits, and Esc goes back to the same cell" {
  expect has_row(screen_of(sample(), "s"), "501 6.01 500 + 1 3.01")
  expect has_row(screen_of(sample(), "s{end}"), "1,000 11.00 2×500 6.00 2×500 6.00")
  expect cursor_after("\t{down}s{down}d5{escape}") == "55.00"
}

test "the list of splits opens at the selected band's first" {
  var pricing = model.awkward_table()
  (pricing.bands[1].to, pricing.bands[2].from) = (2.99, 3)
  var display = Display(pricing)
  _ = display.press("{down}{down}s")
  expect display.app.split_row is some(row) and display.app.review.splits[row].cedis == 3
}

test "the list of splits may be empty" {
  expect screen_of(sample(), "{down.repeat(3)}ds{down}").contains("cheaper in pieces: 0.")
}

test "a long table scrolls on a small screen, and fits on a tall one" {
  var display = Display(sample())
  screen = display.press("{down.repeat(4)}{"a".repeat(10)}").text()
  expect has_row(screen, "15 9,991.01 10,000.00") and not has_row(screen, "1 1.00 50.00")
  display.session.resize((80, 40))
  expect has_row(display.press("").text(), "1 1.00 50.00")
}

const wide_limits = Limits { ..sample().limits, largest: 1_000_000 }

test "at 80 columns, each band of a wide table shows its flags and its Net" {
  wide = Pricing {
    limits: wide_limits,
    bands: [
      Band { from: 1, to: 1_000, rate: 1, cap: 10, agent_flat: 0.2, agent_rate: 0.4 },
      Band {
        from: 1_000.01,
        to: 100_000,
        flat: 10,
        rate: 0.1,
        cap: 25,
        agent_flat: 1,
        agent_rate: 0.2,
      },
      Band {
        from: 100_000.01,
        to: 1_000_000,
        flat: 25,
        rate: 0.1,
        cap: 1_000,
        agent_flat: 1,
        agent_rate: 0.2,
      },
    ],
    payments: [
      Typical { amount: 50, count: 30_000_000 },
      Typical { amount: 2_000, count: 3_000_000 },
      Typical { amount: 500_000, count: 1_000 },
    ],
  }

  expect has_row(screen_of(wide, ""), "loss 3,000,000.00")
  expect has_row(screen_of(wide, down), "loss, easy 21,000,000.00")
  expect has_row(screen_of(wide, "{down}{down}"), "loss -476,000.00")
}

test "at 80 columns, the largest values leave room for the cursor's, the flags and the Net" {
  most: money.Amount = 1_000_000
  var display = Display(Pricing {
    limits: wide_limits,
    bands: [
      Band {
        from: 1,
        to: most,
        flat: most,
        rate: 100,
        cap: most,
        agent_flat: most,
        agent_rate: 99.99,
      },
    ],
    payments: [Typical { amount: 100, count: 1_000_000_000 }],
  })

  frame = display.press(right.repeat(7))
  expect ui.highlighted_text(frame).trim() == "99.99%"
  expect has_row(frame.text(), "99.99% loss -99,990,000,000.00")
}

test "a band that loses money and is easily avoided has both flags" {
  expect has_row(
    screen_of(model.awkward_table(), ""),
    "3 2.01 6.00 0.50 40% none none 1.50 0% loss, easy -16.00",
  )
}

// What each band shows between its Agent % and its Net.
fn flags_on(screen: Str) -> List<Text> {
  rows = screen.lines().filter_map(line => blanks(squeezed(line), "_ _ _ _ _% _ _ _ _% _"))
  rows.map(cells => Text(if cells[9].cut_last(' ') is (flags, some(_)) { flags } else { "" }))
}

// The findings pane's words, as one line.
fn findings_on(screen: Str) -> Text {
  squeezed(screen.lines().filter_map(line => line.cut_text("││").1).join(" "))
}

test "a band above the check's limit is unchecked, unless something was found in it" {
  var pricing = model.steep_table()
  screen = screen_of(pricing, "")
  expect flags_on(screen) == ["", "unchecked"] and screen.contains("Findings: 0 ")
  pricing.limits.check_up_to = 2_001
  expect flags_on(screen_of(pricing, "")) == ["", "easy"]
  expect findings_on(screen_of(pricing, "")).ends_with("aren't checked, in band 2.")
}

test "a band is unchecked only if it holds a permitted whole cedi above the limit" {
  var pricing = model.steep_table()
  pricing.limits.largest = 2_000.99
  expect flags_on(screen_of(pricing, "")) == ["", ""]
  expect not findings_on(screen_of(pricing, "")).contains("Larger amounts")
  pricing.limits.largest = 2_001
  expect flags_on(screen_of(pricing, "")) == ["", "unchecked"]
}

test "a band is unchecked if it holds a whole cedi in an overlap, but isn't named for that" {
  var pricing = model.steep_table()
  (pricing.limits.largest, pricing.bands[1].flat) = (2_000.99, 5)
  pricing.bands[0].to = 2_000.5
  expect flags_on(screen_of(pricing, "")) == ["", ""]
  pricing.bands[1].from = 2_000
  expect flags_on(screen_of(pricing, "")) == ["unchecked", "unchecked"]
  expect not findings_on(screen_of(pricing, "")).contains("Larger amounts")
}

test "the flags and the bands that are named follow the check's limit" {
  lowered = "{back_tab}{right}{right}400\r"
  sentence = "Larger amounts aren't checked, in bands 3, 4, 5."
  screen = screen_of(sample(), lowered)
  expect flags_on(screen) == ["", "loss", "unchecked", "unchecked", "unchecked"]
  expect screen.contains("Findings: 1 ") and findings_on(screen).ends_with(sentence)
  expect squeezed(screen_of(sample(), "{lowered}s")).contains(sentence)

  // These findings take one row more than 24 leave them.
  restored = screen_of(sample(), "{lowered}2000\r", size: (80, 25))
  expect flags_on(restored) == ["", "loss", "", "easy", "unchecked"]
  expect findings_on(restored).ends_with("Larger amounts aren't checked, in band 5.")
}

test "hundreds of unchecked bands leave room for the list of splits, and Tab reaches them all" {
  var display = Display(model.crowded_table())
  screen = display.press("s{down}").text()
  expect display.app.split_row == 1 and screen.contains("in bands 4, 5, 6,")
  expect has_row(screen, "6 2.90 6×1 2.84 3×2 2.60")
  expect screen_of(model.crowded_table(), "s\t{end}").contains("597.")
}

test "the list of splits gives each way its own saving" {
  expect has_row(screen_of(model.awkward_table(), "s"), "6 2.90 6×1 2.84 3×2 2.60")
}

fn expect_band_row(pricing: Pricing, row: Size, line: Str) {
  (band, savings) = (pricing.bands[row], model.savings(pricing))
  some([from, to, flat, rate, cap, step, agent_flat, agent_rate, rest]) =
    blanks(squeezed(line), "{row + 1} _ _ _ _% _ _ _ _% _") else panic("can't read {line}")
  expect [from, to, flat, agent_flat].map(sum => pesewas(sum))
    == [band.from, band.to, band.flat, band.agent_flat].map(sum => sum.units)
  expect reader.hundredths(rate) == band.rate.units
  expect reader.hundredths(agent_rate) == band.agent_rate.units
  expect band.cap?.units == if cap == "none" { none } else { pesewas(cap) }
  expect band.step?.units == if step == "none" { none } else { pesewas(step) }

  var flags = List<Text>()
  if model.loss(pricing, band) > 0 { flags.push("loss") }
  if model.easiest(pricing, savings, band) is not none { flags.push("easy") }
  if flags.is_empty() and savings.any(saving => model.is_in(band, saving.cedis * 100)) {
    flags.push("splits")
  }

  is_checked = model.whole_cedis(pricing, band).all(cedis => model.is_checked(pricing, cedis))
  if flags.is_empty() and not is_checked { flags.push("unchecked") }
  net = rest.words().last() else panic("{line} has no net revenue")
  (fees, commissions) = model.takings(pricing, band)
  expect rest.trim_suffix(net).trim() == flags.join(", ") and pesewas(net) == fees - commissions
}

fn expect_payment_row(pricing: Pricing, row: Size, line: Str) {
  typical = pricing.payments[row]
  pane = line.split_text("│").get(1) else panic("{line} has no border")
  some([amount, count, fee]) = blanks(squeezed(pane), "_ _ _") else panic("can't read {line}")
  expect pesewas(amount) == typical.amount.units and reader.whole(count) == typical.count
  expect model.fee(pricing, typical.amount.units)
    == if fee == "no fee" { none } else { pesewas(fee) }
}

test "each row on the screen has the model's figures and flags" (seed: Int) {
  drawn = model.small_table(seed)
  (lines, review) = (large_screen(drawn, ""), App(drawn).review)
  pricing = review.pricing
  bands = lines.find_where(line => line.contains("Flags")) else panic("the bands have headings")
  payments = lines.find_where(line => line.contains("Count")) else panic("so do the payments")
  for row in 0..pricing.bands.size { expect_band_row(pricing, row, lines[bands + 1 + row]) }
  for row in 0..pricing.payments.size {
    expect_payment_row(pricing, row, lines[payments + 1 + row])
  }

  // findings.tests checks these words against the model.
  found = findings.list(review)
  expect lines[payments - 1].contains("Findings: {found.size} ")
  for at, finding in found {
    expect lines[payments + at].contains("{finding.kind.title}: {finding.text}")
  }

  expect lines[payments + found.size].contains(findings.scope(review))
}

// Most bands that the small tables leave unchecked have another flag, which would hide a mistake.
test "each row has the model's flags where there's little to be found" (
  seed: Int,
  limit: u8,
  slip: u8,
) {
  var pricing = model.small_table(seed)
  pricing.limits.check_up_to = limit % 12 + 1
  for edit band in pricing.bands { band = Band { from: band.from, to: band.to, flat: 1 } }
  pricing.bands[0].to += Cedis.units(slip)
  (lines, in_order) = (large_screen(pricing, ""), App(pricing).review.pricing)
  bands = lines.find_where(line => line.contains("Flags")) else panic("the bands have headings")
  for row in 0..pricing.bands.size { expect_band_row(in_order, row, lines[bands + 1 + row]) }
}

test "at any width, the selected band shows its flags, its Net and the cursor's value" (
  seed: Int,
  columns: Columns,
  choice: u8,
) {
  var display = Display(model.wide_table(seed), size: (columns, 24))
  selected = choice % display.app.review.bands.size
  var frame = display.press(down.repeat(selected))

  // The tests above check these cells against the model.
  rows = List.filled_by(
    display.app.review.bands.size,
    row => band_row(display.app, row, none).map(run => run.text),
  )
  (cells, titles) =
    (rows[selected], "# From To Flat Rate Cap Step Agent Agent_% Flags Net".words().list())
  widths =
    List.filled_by(11, at => max(rows.map(row => row[at].size).max() else 0, titles[at].size))

  // Each column has a space or the scroll bar after it, and the border takes two.
  fits = widths.sum() + 11 + 2 <= columns
  for field in 1..=8 {
    expect ui.highlighted_text(frame).trim() == cells[field]
    lines = frame.text().replace("┃", " ").lines().map(line => squeezed(line))
    line = lines.first_where(line => line.starts_with("{selected + 1} ")) else ""
    expect line.ends_with(" {squeezed("{cells[9]} {cells[10]}")}") and not line.contains("…")
    expect (line == squeezed(cells.join(" "))) == fits
    expect frame.text().contains("for more columns") == not fits
    frame = display.press(right)
  }
}

test "the revenue on the screen is the sum of the bands', and says what it leaves out" (seed: Int) {
  pricing = model.small_table(seed)
  lines = large_screen(pricing, "").map(line => squeezed(line))
  some([net, fees, commissions]) =
    blanks(lines[0], "Net GHS _ Fees _ Commissions _") else panic("can't read {lines[0]}")
  expect pesewas(fees) == pricing.bands.sum(band => model.takings(pricing, band).0)
  expect pesewas(commissions) == pricing.bands.sum(band => model.takings(pricing, band).1)
  expect pesewas(net) == pesewas(fees) - pesewas(commissions)

  unpriced = pricing.payments.filter(typical => model.fee(pricing, typical.amount.units) is none)
  warning = blanks(lines[1], "Left out, as no single band prices them: _ _")
  expect unpriced.sum(typical => typical.count)
    == if warning is some([count, _]) { reader.whole(count) } else { 0 }
}

test "each split on the screen adds up and saves what it says, and none is missing" (seed: Int) {
  pricing = model.small_table(seed)
  (rows, savings) = (large_screen(pricing, "s").split_off(3), model.savings(pricing))
  expect squeezed(rows[savings.size]).is_empty()
  for at, saving in savings {
    cells = squeezed(rows[at]).replace(" + ", "+").words().map(cell => cell.replace("+", " + "))
    expect cells.size == if saving.short > 0 { 6 } else { 4 }
    expect reader.whole(cells[0]) == saving.cedis
    expect model.fee(pricing, saving.cedis * 100) == pesewas(cells[1])
    expect reader.saving_from(pricing, saving.cedis, cells[2]) == saving.most
    expect pesewas(cells[3]) == saving.most
    if saving.short == 0 { continue }
    expect reader.saving_from(pricing, saving.cedis, cells[4]) == saving.short
    expect pesewas(cells[5]) == saving.short and reader.payments(cells[4]).size <= 3
  }
}
