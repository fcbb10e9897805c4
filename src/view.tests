// A Session runs the view with no terminal.
import ./pricing { Pricing, sample }

const up = "\x1b[A"
const down = "\x1b[B"
const right = "\x1b[C"
const left = "\x1b[D"
const back_tab = "\x1b[Z"

fn render(edit session: ui.Session, edit app: App) -> tui.Frame {
  session.render((edit provider) => with ui.View = edit provider { show(edit app) })
}

// Returns the screen after these keys are typed.
fn type_into(edit app: App, keys: Str) -> tui.Frame {
  var session = ui.Session.new((80, 24), theme)
  session.send_keys(keys, uses_alt: false)
  render(edit session, edit app)
}

fn screen_of(take pricing: Pricing, keys: Str) -> Text {
  var app = App(pricing)
  type_into(edit app, keys).text()
}

// Ignores how much space there is between the cells.
fn has_row(screen: Str, cells: Str) -> Bool {
  screen.lines().any(line => line.replace("│", " ").words().list().join(" ").contains(cells))
}

fn cursor_after(keys: Str) -> Text {
  var app = App(sample())
  ui.highlighted_text(type_into(edit app, keys)).trim()
}

test "the screen shows revenue, the bands, the payments and the findings" {
  screen = screen_of(sample(), "")
  expect screen.contains("Net GHS 67,750.00   Fees 134,250.00   Commissions 66,500.00")
  expect has_row(screen, "2 50.01 250.00 0.00 1% none 0.60 0% 14,950.00 loss")
  expect has_row(screen, "4 500.01 1,000.00 1.00 1% none 0.00 0.4% 23,200.00 easy")
  expect has_row(screen, "3,000.00 1,000 15.00")
  expect screen.contains("Loss: Band 2") and screen.contains("Easily avoided: Band 4")
}

test "the arrows and Tab move between cells" {
  expect cursor_after("") == "1.00"
  expect cursor_after("{down}{right}") == "250.00"
  expect cursor_after("{left}{up}{right.repeat(9)}") == "0%"
  expect cursor_after("\t{down}{right}") == "25,000"
  expect cursor_after("{back_tab}{right}{right}") == "2,000"
}

test "typing a number changes the cell, the revenue and the findings" {
  // The second band's commission falls by 0.10 on 43,000 payments.
  screen = screen_of(sample(), "{down}{right.repeat(5)}.5\r")
  expect screen.contains("Net GHS 72,050.00 (+4,300.00)") and not screen.contains("Loss")
}

test "a gap is reported, and its payments are left out of the revenue" {
  screen = screen_of(sample(), "{down}60\r")
  expect screen.contains("Gap: No band covers 50.01 to 59.99.")
  expect screen.contains("no single band prices them: 25,000 payments")
  expect has_row(screen, "55.00 25,000 no fee")
}

test "Enter edits what's there, and Backspace starts from nothing" {
  expect cursor_after("\t{right}\r\x7f1\r") == "40,001"
  expect cursor_after("{down.repeat(4)}{right.repeat(4)}\x7f\r") == "none"
}

test "Esc drops what was typed" {
  expect screen_of(sample(), "25\x1b") == screen_of(sample(), "")
}

test "a value that's refused stays to be corrected" {
  screen = screen_of(sample(), "2q{down}")
  expect screen.contains("Band 1, From: 2q_") and screen.contains("Type cedis from 0")
  expect cursor_after("2q{down}\x7f\r") == "2.00"
}

test "moving away accepts what was typed" {
  expect cursor_after("2{down}") == "50.01" and cursor_after("2{down}{up}") == "2.00"
  expect cursor_after("2\t{back_tab}") == "2.00"
}

test "the cursor follows a band that moves to another row" {
  expect has_row(screen_of(sample(), "{down}{down}0.5\r"), "1 0.50 500.00")
  expect cursor_after("{down}{down}0.5\r") == "0.50"
  expect cursor_after("{down}{down}0.5{right}") == "500.00"
}
