// A Session runs the view with no terminal.
import ./model
import ./pricing { Pricing, sample }

const up = "\x1b[A"
const down = "\x1b[B"
const right = "\x1b[C"
const left = "\x1b[D"
const back_tab = "\x1b[Z"

fn render(edit session: ui.Session, edit app: App) -> tui.Frame {
  session.render((edit provider) => with ui.View = edit provider { show(edit app) })
}

// Returns the screen after these keys are typed.
fn type_into(edit app: App, keys: Str) -> tui.Frame {
  var session = ui.Session.new((80, 24), theme)
  session.send_keys(keys, uses_alt: false)
  render(edit session, edit app)
}

fn screen_of(take pricing: Pricing, keys: Str) -> Text {
  var app = App(pricing)
  type_into(edit app, keys).text()
}

// Ignores how much space there is between the cells.
fn has_row(screen: Str, cells: Str) -> Bool {
  screen.lines().any(line => line.replace("│", " ").words().list().join(" ").contains(cells))
}

fn cursor_after(keys: Str) -> Text {
  var app = App(sample())
  ui.highlighted_text(type_into(edit app, keys)).trim()
}

test "the screen shows revenue, the bands, the payments and the findings" {
  screen = screen_of(sample(), "")
  expect screen.contains("Net GHS 67,750.00   Fees 134,250.00   Commissions 66,500.00")
  expect has_row(screen, "2 50.01 250.00 0.00 1% none 0.60 0% loss 14,950.00")
  expect has_row(screen, "4 500.01 1,000.00 1.00 1% none 0.00 0.4% easy 23,200.00")
  expect has_row(screen, "3,000.00 1,000 15.00")
  expect screen.contains("Loss: Band 2") and screen.contains("Easily avoided: Band 4")
}

test "the arrows and Tab move between cells" {
  expect cursor_after("") == "1.00"
  expect cursor_after("{down}{right}") == "250.00"
  expect cursor_after("{left}{up}{right.repeat(9)}") == "0%"
  expect cursor_after("\t{down}{right}") == "25,000"
  expect cursor_after("{back_tab}{right}{right}") == "2,000"
}

test "typing a number changes the cell, the revenue and the findings" {
  // The second band's commission falls by 0.10 on 43,000 payments.
  screen = screen_of(sample(), "{down}{right.repeat(5)}.5\r")
  expect screen.contains("Net GHS 72,050.00 (+4,300.00)") and not screen.contains("Loss")
}

test "a gap is reported, and its payments are left out of the revenue" {
  screen = screen_of(sample(), "{down}60\r")
  expect screen.contains("Gap: No band covers 50.01 to 59.99.")
  expect screen.contains("no single band prices them: 25,000 payments")
  expect has_row(screen, "55.00 25,000 no fee")
}

test "Enter edits what's there, and Backspace starts from nothing" {
  expect cursor_after("\t{right}\r\x7f1\r") == "40,001"
  expect cursor_after("{down.repeat(4)}{right.repeat(4)}\x7f\r") == "none"
}

test "Esc drops what was typed" {
  expect screen_of(sample(), "25\x1b") == screen_of(sample(), "")
}

test "a value that's refused stays to be corrected" {
  screen = screen_of(sample(), "2q{down}")
  expect screen.contains("Band 1, From: 2q_") and screen.contains("Type cedis from 0")
  expect cursor_after("2q{down}\x7f\r") == "2.00"
}

test "moving away accepts what was typed" {
  expect cursor_after("2{down}") == "50.01" and cursor_after("2{down}{up}") == "2.00"
  expect cursor_after("2\t{back_tab}") == "2.00"
}

test "the cursor follows a band that moves to another row" {
  expect has_row(screen_of(sample(), "{down}{down}0.5\r"), "1 0.50 500.00")
  expect cursor_after("{down}{down}0.5\r") == "0.50"
  expect cursor_after("{down}{down}0.5{right}") == "500.00"
}

test "a adds a row to the pane that has the focus, and d deletes one" {
  expect cursor_after("a") == "25.01" and cursor_after("d") == "50.01"
  expect has_row(screen_of(sample(), "\ta75{right}10\r"), "75.00 10 0.75")
  expect cursor_after("\td") == "55.00"
}

test "j makes the next band follow an edge that has moved" {
  expect screen_of(sample(), "{right}100\r").contains("Overlap: 2 bands cover 50.01 to 100.00.")
  screen = screen_of(sample(), "{right}100\rj")
  expect has_row(screen, "2 100.01 250.00") and not screen.contains("Overlap")
}

test "every row can be deleted, and a table built from nothing" {
  emptied = "{"d".repeat(7)}j5\r\t{"d".repeat(7)}5\r"
  expect screen_of(sample(), emptied).contains("No band covers 1.00 to 10,000.00.")
  expect screen_of(sample(), "{emptied}a{right}9\r{back_tab}a{right}{right}2\r")
    .contains("Net GHS 18.00")
}

test "u undoes a change, and U redoes it until there's another" {
  expect screen_of(sample(), "2\rduu") == screen_of(sample(), "")
  expect screen_of(sample(), "2\rduuUU") == screen_of(sample(), "2\rd")
  expect screen_of(sample(), "2\ru3\rU").contains("nothing to redo")
  expect screen_of(sample(), "\r\ru").contains("nothing to undo")
}

test "whatever is typed, the findings are of the table shown, and undo leads back" (
  choices: [u8; 30],
) {
  keys: List<Text> = [
    up,
    down,
    left,
    right,
    "\t",
    back_tab,
    "a",
    "d",
    "j",
    "u",
    "U",
    "0\r",
    "7\r",
    "60\r",
    "\x7f\r",
    "\x1b",
  ]
  var start = sample(), session = ui.Session.new((80, 24), theme)
  start.limits.check_up_to = 120
  var app = App(start)
  for choice in choices {
    session.send_keys(keys[choice % keys.size])
    _ = render(edit session, edit app)
  }

  expect findings.list(app.review) == findings.list(Review(app.review.pricing))
  for _ in choices { app.undo() }
  expect app.review.pricing == start
}

test "s lists the splits, and Esc goes back to the same cell" {
  expect has_row(screen_of(sample(), "s"), "501 6.01 500 + 1 3.01")
  expect has_row(screen_of(sample(), "s\x1b[F"), "1,000 11.00 2×500 6.00 2×500 6.00")
  expect cursor_after("\t{down}s{down}d5\x1b") == "55.00"
}

test "the list of splits may be empty" {
  expect screen_of(sample(), "{down.repeat(3)}ds{down}").contains("cheaper in pieces: 0.")
}

test "a long table scrolls on a small screen, and fits on a tall one" {
  var app = App(sample()), session = ui.Session.new((80, 24), theme)
  session.send_keys("{down.repeat(4)}{"a".repeat(10)}")
  screen = render(edit session, edit app).text()
  expect has_row(screen, "15 9,991.01 10,000.00") and not has_row(screen, "1 1.00 50.00")
  session.resize((80, 40))
  expect has_row(render(edit session, edit app).text(), "1 1.00 50.00")
}

test "a band that loses money and is easily avoided has both flags" {
  expect has_row(
    screen_of(model.awkward_table(), ""),
    "3 2.01 6.00 0.50 40% none 1.50 0% loss, easy -16.00",
  )
}
