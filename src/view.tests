// A Session runs the view with no terminal.
import ./pricing { Pricing, sample }

const up = "\x1b[A"
const down = "\x1b[B"
const right = "\x1b[C"
const left = "\x1b[D"
const back_tab = "\x1b[Z"

fn render(edit session: ui.Session, edit app: App) -> tui.Frame {
  session.render((edit provider) => with ui.View = edit provider { show(edit app) })
}

// Returns the screen after these keys are typed.
fn type_into(edit app: App, keys: Str) -> tui.Frame {
  var session = ui.Session.new((80, 24), theme)
  session.send_keys(keys, uses_alt: false)
  render(edit session, edit app)
}

fn screen_of(take pricing: Pricing, keys: Str) -> Text {
  var app = App(pricing)
  type_into(edit app, keys).text()
}

// Ignores how much space there is between the cells.
fn has_row(screen: Str, cells: Str) -> Bool {
  screen.lines().any(line => line.replace("│", " ").words().list().join(" ").contains(cells))
}

fn cursor_after(keys: Str) -> Text {
  var app = App(sample())
  ui.highlighted_text(type_into(edit app, keys)).trim()
}

test "the screen shows revenue, the bands, the payments and the findings" {
  screen = screen_of(sample(), "")
  expect screen.contains("Net GHS 67,750.00   Fees 134,250.00   Commissions 66,500.00")
  expect has_row(screen, "2 50.01 250.00 0.00 1% none 0.60 0% 14,950.00 loss")
  expect has_row(screen, "4 500.01 1,000.00 1.00 1% none 0.00 0.4% 23,200.00 easy")
  expect has_row(screen, "3,000.00 1,000 15.00")
  expect screen.contains("Loss: Band 2") and screen.contains("Easily avoided: Band 4")
}

test "the arrows and Tab move between cells" {
  expect cursor_after("") == "1.00"
  expect cursor_after("{down}{right}") == "250.00"
  expect cursor_after("{left}{up}{right.repeat(9)}") == "0%"
  expect cursor_after("\t{down}{right}") == "25,000"
  expect cursor_after("{back_tab}{right}{right}") == "2,000"
}
