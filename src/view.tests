import random
import ./band { Band }
import ./keyboard {
  back_tab, backspace, ctrl_h, down, end, escape, left, paste, raise_rate, right, up,
}
import ./model
import ./money { Cedis }
import ./pricing { Limits, Pricing, Typical, sample }
import ./reader { blanks, pesewas, squeezed }

// The view, with no terminal and no files.
pub data Display { app: App, session: ui.Session }

pub fn Display.new(take pricing: Pricing, size: (Int, Int) = (80, 24)) -> Display {
  Display { app: App(pricing), session: ui.Session.new(size, theme) }
}

// Returns the screen after these keys are typed.
pub fn Display.press(edit self, keys: Str) -> tui.Frame {
  @session.send_keys(keys, uses_alt: false)
  edit app = @app
  @session.render((edit provider) => with ui.View = edit provider { show(edit app) })
}

pub fn screen_of(take pricing: Pricing, keys: Str, size: (Int, Int) = (80, 24)) -> Text {
  var display = Display(pricing, size)
  display.press(keys).text()
}

// Ignores how much space there is between the cells.
pub fn has_row(screen: Str, cells: Str) -> Bool {
  screen.lines().any(line => squeezed(line).contains(cells))
}

pub fn cursor_after(keys: Str) -> Text {
  var display = Display(sample())
  ui.highlighted_text(display.press(keys)).trim()
}

// Draws any letter or symbol, or more often one of the usual keys.
pub fn draw_key(edit rng: random.Rng) -> Text {
  if rng.chance(0.3) { return "{Char(u8(rng.between(32, 126)))}" }
  usual: List<Text> = ["f", "b", "Y", "1", escape, "\r", "\t", backspace, down, right, paste("Y")]
  usual[rng.below(usual.size)]
}

// The lines of a screen that's large enough for nothing to wrap or scroll.
pub fn large_screen(pricing: Pricing, keys: Str) -> List<Text> {
  screen_of(pricing, keys, size: (180, 50)).lines().map(line => Text(line))
}

pub type Columns = Int where 80 <= it <= 130

test "the screen shows revenue, the bands, the payments and the findings" {
  screen = screen_of(sample(), "")
  expect screen.contains("Net GHS 67,750.00   Fees 134,250.00   Commissions 66,500.00")
  expect has_row(screen, "2 50.01 250.00 0.00 1% none none 0.60 0% loss 14,950.00")
  expect has_row(screen, "4 500.01 1,000.00 1.00 1% none none 0.00 0.4% easy 23,200.00")
  expect has_row(screen, "3,000.00 1,000 15.00")
  expect screen.contains("Loss: Band 2") and screen.contains("Easily avoided: Band 4")
}

test "at 80 by 24, the keys for the tariff in force are shown, with one or without" {
  expect screen_of(sample(), each("", "f{raise_rate}"))
    .contains("f set tariff in force  b back to it  c compare  x export changes")
}

test "at 80 by 24, the sample's bands fit, with Steps or without" {
  var pricing = sample()
  if each(false, true) {
    for edit band in pricing.bands { band.step = 0.05 }
  }

  screen = screen_of(pricing, right.repeat(5))
  expect has_row(screen, "# From To Flat Rate Cap Step Agent Agent % Flags Net")
  expect screen.contains(BandField.step.hint)
  expect not screen.contains("more columns") and not screen.contains("…")
}

test "the arrows and Tab move between cells" {
  expect cursor_after("") == "1.00"
  expect cursor_after("{down}{right}") == "250.00"
  expect cursor_after("{left}{up}{right.repeat(9)}") == "0%"
  expect cursor_after("\t{down}{right}") == "25,000"
  expect cursor_after("{back_tab}{right}{right}") == "2,000"
}

test "typing a number changes the cell, the revenue and the findings" {
  // The second band's commission falls by 0.10 on 43,000 payments.
  screen = screen_of(sample(), "{down}{right.repeat(6)}.5\r")
  expect screen.contains("Net GHS 72,050.00 (+4,300.00)") and not screen.contains("Loss")
}

test "a change in revenue of one pesewa is shown with its sign, as is one payment left out" {
  pricing = Pricing { ..sample(), payments: [Typical { amount: 20, count: 1 }] }
  expect screen_of(pricing, "{right}{right}.49\r").contains("Net GHS 0.29 (-0.01)")
  expect screen_of(pricing, "{right}{right}.51\r").contains("Net GHS 0.31 (+0.01)")
  expect screen_of(pricing, "21\r").contains("no single band prices them: 1 payment\n")
}

test "a gap is reported, and its payments are left out of the revenue" {
  screen = screen_of(sample(), "{down}60\r")
  expect screen.contains("Gap: No band covers 50.01 to 59.99.")
  expect screen.contains("no single band prices them: 25,000 payments")
  expect has_row(screen, "55.00 25,000 no fee")
}

test "Enter edits what's there, and Backspace starts from nothing" {
  expect cursor_after("\t{right}\r{backspace}1\r") == "40,001"
  expect cursor_after("{down.repeat(4)}{right.repeat(4)}{backspace}\r") == "none"
}

test "Ctrl-H erases a digit, and starts from nothing" {
  screen = screen_of(sample(), "{right}{right}5{ctrl_h}6\r")
  expect has_row(screen, "1 1.00 50.00 6.00") and screen.contains("Net GHS 287,750.00")
  expect cursor_after("{down.repeat(4)}{right.repeat(4)}{ctrl_h}\r") == "none"
}

test "a value can be pasted into a cell that's being edited" {
  expect cursor_after("\t{right}{backspace}{paste(" 1,250\n")}\r") == "1,250"
}

test "a value that starts with a comma or a minus is refused" {
  typed = each(",5", "-2")
  screen = screen_of(sample(), "{right}{right}{typed}\r")
  expect screen.contains("Band 1, Flat: {typed}_") and screen.contains("Type cedis from 0")
}

test "a paste starts a new value" {
  expect cursor_after("{right}{right}{paste("3.25")}\r") == "3.25"
}

test "a spreadsheet's number can be typed or pasted" {
  largest = "{back_tab}{right}"
  (moves, number, shown) = each(
    (largest, "1.5e3", "1,500.00"),
    (largest, "1.00E+06", "1,000,000.00"),
    (largest, "1.2345e3", "1,234.50"),
    (right.repeat(2), "5.00E-01", "0.50"),
    (right.repeat(3), "7.5E-01", "0.75%"),
    (right.repeat(5), "5.00E-02", "0.05"),
    ("\t{right}", "4.5E+04", "45,000"),
  )
  keys = "{moves}{each(Text(number), paste(number))}\r"
  expect cursor_after(keys) == shown and not screen_of(sample(), keys).contains("Type ")
}

test "a number whose value the cell can't hold is refused in the usual words" {
  expect screen_of(sample(), "{back_tab}{right}{each("1.234567e3", "1.01E+06", "1.500")}\r")
    .contains("Type cedis from 0 to 1,000,000, with at most two decimals.")
  expect screen_of(sample(), "\t{right}1.5e0\r").contains("Type a whole number from 0 to")
}

test "a value has the same effect with or without Backspace first" (choices: [u8; 3]) {
  symbols = "015.,-+−–'(=/%₵".char_list()
  var typed = ""
  for choice in choices { typed.push_char(symbols[choice % symbols.size]) }
  keys = each("{typed}5\r", "{paste(typed)}5\r")
  expect screen_of(model.awkward_table(), "{right}{right}{keys}")
    == screen_of(model.awkward_table(), "{right}{right}{backspace}{keys}")
}

test "a stray letter or space starts no value, and nor does a paste into the list of splits" {
  expect screen_of(sample(), each("z", " ", "s{paste("5")}s")) == screen_of(sample(), "")
}

test "Esc drops what was typed" {
  expect screen_of(sample(), "25{escape}") == screen_of(sample(), "")
}

test "a value that's refused stays to be corrected" {
  screen = screen_of(sample(), "2q{down}")
  expect screen.contains("Band 1, From: 2q_") and screen.contains("Type cedis from 0")
  expect cursor_after("2q{down}{backspace}\r") == "2.00"
}

test "moving away accepts what was typed" {
  expect cursor_after("2{down}") == "50.01" and cursor_after("2{down}{up}") == "2.00"
  expect cursor_after("2\t{back_tab}") == "2.00"
}

test "the cursor follows a band that moves to another row" {
  expect has_row(screen_of(sample(), "{down}{down}0.5\r"), "1 0.50 500.00")
  expect cursor_after("{down}{down}0.5\r") == "0.50"
  expect cursor_after("{down}{down}0.5{right}") == "500.00"
}

test "a adds a row to the pane that has the focus, and d deletes one" {
  expect cursor_after("a") == "25.01" and cursor_after("d") == "50.01"
  expect has_row(screen_of(sample(), "\ta75{right}10\r"), "75.00 10 0.75")
  expect cursor_after("\td") == "55.00"
}

test "j makes the next band follow an edge that has moved" {
  expect screen_of(sample(), "{right}100\r").contains("Overlap: 2 bands cover 50.01 to 100.00.")
  screen = screen_of(sample(), "{right}100\rj")
  expect has_row(screen, "2 100.01 250.00") and not screen.contains("Overlap")
}

test "every row can be deleted, and a table built from nothing" {
  emptied = "{"d".repeat(7)}j5\r\t{"d".repeat(7)}5\r"
  expect screen_of(sample(), emptied).contains("No band covers 1.00 to 10,000.00.")
  expect screen_of(sample(), "{emptied}a{right}9\r{back_tab}a{right}{right}2\r")
    .contains("Net GHS 18.00")
}

test "u undoes a change, and U redoes it until there's another" {
  expect screen_of(sample(), "2\rduu") == screen_of(sample(), "")
  expect screen_of(sample(), "2\rduuUU") == screen_of(sample(), "2\rd")
  expect screen_of(sample(), "2\ru3\rU").contains("nothing to redo")
  expect screen_of(sample(), "\r\ru").contains("nothing to undo")
}

test "whatever is typed, the findings are of the table shown, and undo leads back" (
  choices: [u8; 30],
) {
  keys: List<Text> = [
    up,
    down,
    left,
    right,
    "\t",
    back_tab,
    "a",
    "d",
    "j",
    "u",
    "U",
    "0\r",
    "7\r",
    "60\r",
    "{backspace}\r",
    escape,
  ]
  var start = sample()
  start.limits.check_up_to = 120
  var display = Display(start)
  for choice in choices { _ = display.press(keys[choice % keys.size]) }
  expect findings.list(display.app.review) == findings.list(Review(display.app.review.pricing))
  for _ in choices { display.app.undo() }
  expect display.app.review.pricing == start
}

test "wherever it's pressed, Ctrl-H does just what Backspace does" (seed: Int) {
  (_, proposal) = model.small_pair(seed)
  var rng = random.new(seed), usual = Display(proposal), other = Display(proposal)
  for _ in 0..60 {
    key = draw_key(edit rng)
    expect other.press(key.replace(backspace, ctrl_h)).text() == usual.press(key).text()
  }
}

test "s lists the splits, and Esc goes back to the same cell" {
  expect has_row(screen_of(sample(), "s"), "501 6.01 500 + 1 3.01")
  expect has_row(screen_of(sample(), "s{end}"), "1,000 11.00 2×500 6.00 2×500 6.00")
  expect cursor_after("\t{down}s{down}d5{escape}") == "55.00"
}

test "the list of splits opens at the selected band's first" {
  var pricing = model.awkward_table()
  (pricing.bands[1].to, pricing.bands[2].from) = (2.99, 3)
  var display = Display(pricing)
  _ = display.press("{down}{down}s")
  expect display.app.split_row is some(row) and display.app.review.splits[row].cedis == 3
}

test "the list of splits may be empty" {
  expect screen_of(sample(), "{down.repeat(3)}ds{down}").contains("cheaper in pieces: 0.")
}

test "a long table scrolls on a small screen, and fits on a tall one" {
  var display = Display(sample())
  screen = display.press("{down.repeat(4)}{"a".repeat(10)}").text()
  expect has_row(screen, "15 9,991.01 10,000.00") and not has_row(screen, "1 1.00 50.00")
  display.session.resize((80, 40))
  expect has_row(display.press("").text(), "1 1.00 50.00")
}

const wide_limits = Limits { ..sample().limits, largest: 1_000_000 }

test "at 80 columns, each band of a wide table shows its flags and its Net" {
  wide = Pricing {
    limits: wide_limits,
    bands: [
      Band { from: 1, to: 1_000, rate: 1, cap: 10, agent_flat: 0.2, agent_rate: 0.4 },
      Band {
        from: 1_000.01,
        to: 100_000,
        flat: 10,
        rate: 0.1,
        cap: 25,
        agent_flat: 1,
        agent_rate: 0.2,
      },
      Band {
        from: 100_000.01,
        to: 1_000_000,
        flat: 25,
        rate: 0.1,
        cap: 1_000,
        agent_flat: 1,
        agent_rate: 0.2,
      },
    ],
    payments: [
      Typical { amount: 50, count: 30_000_000 },
      Typical { amount: 2_000, count: 3_000_000 },
      Typical { amount: 500_000, count: 1_000 },
    ],
  }

  expect has_row(screen_of(wide, ""), "loss 3,000,000.00")
  expect has_row(screen_of(wide, down), "loss, easy 21,000,000.00")
  expect has_row(screen_of(wide, "{down}{down}"), "loss -476,000.00")
}

test "at 80 columns, the largest values leave room for the cursor's, the flags and the Net" {
  most: money.Amount = 1_000_000
  var display = Display(Pricing {
    limits: wide_limits,
    bands: [
      Band {
        from: 1,
        to: most,
        flat: most,
        rate: 100,
        cap: most,
        agent_flat: most,
        agent_rate: 99.99,
      },
    ],
    payments: [Typical { amount: 100, count: 1_000_000_000 }],
  })

  frame = display.press(right.repeat(7))
  expect ui.highlighted_text(frame).trim() == "99.99%"
  expect has_row(frame.text(), "99.99% loss -99,990,000,000.00")
}

test "a band that loses money and is easily avoided has both flags" {
  expect has_row(
    screen_of(model.awkward_table(), ""),
    "3 2.01 6.00 0.50 40% none none 1.50 0% loss, easy -16.00",
  )
}

// What each band shows between its Agent % and its Net.
fn flags_on(screen: Str) -> List<Text> {
  rows = screen.lines().filter_map(line => blanks(squeezed(line), "_ _ _ _ _% _ _ _ _% _"))
  rows.map(cells => Text(if cells[9].cut_last(' ') is (flags, some(_)) { flags } else { "" }))
}

// The findings pane's words, as one line.
fn findings_on(screen: Str) -> Text {
  squeezed(screen.lines().filter_map(line => line.cut_text("││").1).join(" "))
}

test "a band above the check's limit is unchecked, unless something was found in it" {
  var pricing = model.steep_table()
  screen = screen_of(pricing, "")
  expect flags_on(screen) == ["", "unchecked"] and screen.contains("Findings: 0 ")
  pricing.limits.check_up_to = 2_001
  expect flags_on(screen_of(pricing, "")) == ["", "easy"]
  expect findings_on(screen_of(pricing, "")).ends_with("aren't checked, in band 2.")
}

test "a band is unchecked only if it holds a permitted whole cedi above the limit" {
  var pricing = model.steep_table()
  pricing.limits.largest = 2_000.99
  expect flags_on(screen_of(pricing, "")) == ["", ""]
  expect not findings_on(screen_of(pricing, "")).contains("Larger amounts")
  pricing.limits.largest = 2_001
  expect flags_on(screen_of(pricing, "")) == ["", "unchecked"]
}

test "a band is unchecked if it holds a whole cedi in an overlap, but isn't named for that" {
  var pricing = model.steep_table()
  (pricing.limits.largest, pricing.bands[1].flat) = (2_000.99, 5)
  pricing.bands[0].to = 2_000.5
  expect flags_on(screen_of(pricing, "")) == ["", ""]
  pricing.bands[1].from = 2_000
  expect flags_on(screen_of(pricing, "")) == ["unchecked", "unchecked"]
  expect not findings_on(screen_of(pricing, "")).contains("Larger amounts")
}

test "the flags and the bands that are named follow the check's limit" {
  lowered = "{back_tab}{right}{right}400\r"
  sentence = "Larger amounts aren't checked, in bands 3, 4, 5."
  screen = screen_of(sample(), lowered)
  expect flags_on(screen) == ["", "loss", "unchecked", "unchecked", "unchecked"]
  expect screen.contains("Findings: 1 ") and findings_on(screen).ends_with(sentence)
  expect squeezed(screen_of(sample(), "{lowered}s")).contains(sentence)

  // These findings take one row more than 24 leave them.
  restored = screen_of(sample(), "{lowered}2000\r", size: (80, 25))
  expect flags_on(restored) == ["", "loss", "", "easy", "unchecked"]
  expect findings_on(restored).ends_with("Larger amounts aren't checked, in band 5.")
}

test "hundreds of unchecked bands leave room for the list of splits, and Tab reaches them all" {
  var display = Display(model.crowded_table())
  screen = display.press("s{down}").text()
  expect display.app.split_row == 1 and screen.contains("in bands 4, 5, 6,")
  expect has_row(screen, "6 2.90 6×1 2.84 3×2 2.60")
  expect screen_of(model.crowded_table(), "s\t{end}").contains("597.")
}

test "the list of splits gives each way its own saving" {
  expect has_row(screen_of(model.awkward_table(), "s"), "6 2.90 6×1 2.84 3×2 2.60")
}

fn expect_band_row(pricing: Pricing, row: Size, line: Str) {
  (band, savings) = (pricing.bands[row], model.savings(pricing))
  some([from, to, flat, rate, cap, step, agent_flat, agent_rate, rest]) =
    blanks(squeezed(line), "{row + 1} _ _ _ _% _ _ _ _% _") else panic("can't read {line}")
  expect [from, to, flat, agent_flat].map(sum => pesewas(sum))
    == [band.from, band.to, band.flat, band.agent_flat].map(sum => sum.units)
  expect reader.hundredths(rate) == band.rate.units
  expect reader.hundredths(agent_rate) == band.agent_rate.units
  expect band.cap?.units == if cap == "none" { none } else { pesewas(cap) }
  expect band.step?.units == if step == "none" { none } else { pesewas(step) }

  var flags = List<Text>()
  if model.loss(pricing, band) > 0 { flags.push("loss") }
  if model.easiest(pricing, savings, band) is not none { flags.push("easy") }
  if flags.is_empty() and savings.any(saving => model.is_in(band, saving.cedis * 100)) {
    flags.push("splits")
  }

  is_checked = model.whole_cedis(pricing, band).all(cedis => model.is_checked(pricing, cedis))
  if flags.is_empty() and not is_checked { flags.push("unchecked") }
  net = rest.words().last() else panic("{line} has no net revenue")
  (fees, commissions) = model.takings(pricing, band)
  expect rest.trim_suffix(net).trim() == flags.join(", ") and pesewas(net) == fees - commissions
}

fn expect_payment_row(pricing: Pricing, row: Size, line: Str) {
  typical = pricing.payments[row]
  pane = line.split_text("│").get(1) else panic("{line} has no border")
  some([amount, count, fee]) = blanks(squeezed(pane), "_ _ _") else panic("can't read {line}")
  expect pesewas(amount) == typical.amount.units and reader.whole(count) == typical.count
  expect model.fee(pricing, typical.amount.units)
    == if fee == "no fee" { none } else { pesewas(fee) }
}

test "each row on the screen has the model's figures and flags" (seed: Int) {
  drawn = model.small_table(seed)
  (lines, review) = (large_screen(drawn, ""), App(drawn).review)
  pricing = review.pricing
  bands = lines.find_where(line => line.contains("Flags")) else panic("the bands have headings")
  payments = lines.find_where(line => line.contains("Count")) else panic("so do the payments")
  for row in 0..pricing.bands.size { expect_band_row(pricing, row, lines[bands + 1 + row]) }
  for row in 0..pricing.payments.size {
    expect_payment_row(pricing, row, lines[payments + 1 + row])
  }

  // findings.tests checks these words against the model.
  found = findings.list(review)
  expect lines[payments - 1].contains("Findings: {found.size} ")
  for at, finding in found {
    expect lines[payments + at].contains("{finding.kind.title}: {finding.text}")
  }

  expect lines[payments + found.size].contains(findings.scope(review))
}

// Most bands that the small tables leave unchecked have another flag, which would hide a mistake.
test "each row has the model's flags where there's little to be found" (
  seed: Int,
  limit: u8,
  slip: u8,
) {
  var pricing = model.small_table(seed)
  pricing.limits.check_up_to = limit % 12 + 1
  for edit band in pricing.bands { band = Band { from: band.from, to: band.to, flat: 1 } }
  pricing.bands[0].to += Cedis.units(slip)
  (lines, in_order) = (large_screen(pricing, ""), App(pricing).review.pricing)
  bands = lines.find_where(line => line.contains("Flags")) else panic("the bands have headings")
  for row in 0..pricing.bands.size { expect_band_row(in_order, row, lines[bands + 1 + row]) }
}

test "at any width, the selected band shows its flags, its Net and the cursor's value" (
  seed: Int,
  columns: Columns,
  choice: u8,
) {
  var display = Display(model.wide_table(seed), size: (columns, 24))
  selected = choice % display.app.review.bands.size
  var frame = display.press(down.repeat(selected))

  // The tests above check these cells against the model.
  rows = List.filled_by(
    display.app.review.bands.size,
    row => band_row(display.app, row, none).map(run => run.text),
  )
  (cells, titles) =
    (rows[selected], "# From To Flat Rate Cap Step Agent Agent_% Flags Net".words().list())
  widths =
    List.filled_by(11, at => max(rows.map(row => row[at].size).max() else 0, titles[at].size))

  // Each column has a space or the scroll bar after it, and the border takes two.
  fits = widths.sum() + 11 + 2 <= columns
  for field in 1..=8 {
    expect ui.highlighted_text(frame).trim() == cells[field]
    lines = frame.text().replace("┃", " ").lines().map(line => squeezed(line))
    line = lines.first_where(line => line.starts_with("{selected + 1} ")) else ""
    expect line.ends_with(" {squeezed("{cells[9]} {cells[10]}")}") and not line.contains("…")
    expect (line == squeezed(cells.join(" "))) == fits
    expect frame.text().contains("for more columns") == not fits
    frame = display.press(right)
  }
}

test "the revenue on the screen is the sum of the bands', and says what it leaves out" (seed: Int) {
  pricing = model.small_table(seed)
  lines = large_screen(pricing, "").map(line => squeezed(line))
  some([net, fees, commissions]) =
    blanks(lines[0], "Net GHS _ Fees _ Commissions _") else panic("can't read {lines[0]}")
  expect pesewas(fees) == pricing.bands.sum(band => model.takings(pricing, band).0)
  expect pesewas(commissions) == pricing.bands.sum(band => model.takings(pricing, band).1)
  expect pesewas(net) == pesewas(fees) - pesewas(commissions)

  unpriced = pricing.payments.filter(typical => model.fee(pricing, typical.amount.units) is none)
  warning = blanks(lines[1], "Left out, as no single band prices them: _ _")
  expect unpriced.sum(typical => typical.count)
    == if warning is some([count, _]) { reader.whole(count) } else { 0 }
}

test "each split on the screen adds up and saves what it says, and none is missing" (seed: Int) {
  pricing = model.small_table(seed)
  (rows, savings) = (large_screen(pricing, "s").split_off(3), model.savings(pricing))
  expect squeezed(rows[savings.size]).is_empty()
  for at, saving in savings {
    cells = squeezed(rows[at]).replace(" + ", "+").words().map(cell => cell.replace("+", " + "))
    expect cells.size == if saving.short > 0 { 6 } else { 4 }
    expect reader.whole(cells[0]) == saving.cedis
    expect model.fee(pricing, saving.cedis * 100) == pesewas(cells[1])
    expect reader.saving_from(pricing, saving.cedis, cells[2]) == saving.most
    expect pesewas(cells[3]) == saving.most
    if saving.short == 0 { continue }
    expect reader.saving_from(pricing, saving.cedis, cells[4]) == saving.short
    expect pesewas(cells[5]) == saving.short and reader.payments(cells[4]).size <= 3
  }
}
