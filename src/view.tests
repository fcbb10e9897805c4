// Helpers for any test that reads the screen, and then the tests of the revenue and the screen as a
// whole. Each part in view/ has its own tests.
import random
import ./keyboard { backspace, down, escape, paste, raise_rate, right }
import ./model
import ./pricing { Pricing, Typical, sample }
import ./reader { blanks, pesewas, squeezed }

// The view, with no terminal and no files.
pub data Display { app: App, session: ui.Session }

pub fn Display.new(take pricing: Pricing, size: (Int, Int) = (80, 24)) -> Display {
  Display { app: App(pricing), session: ui.Session.new(size, theme) }
}

// Returns the screen after these keys are typed.
pub fn Display.press(edit self, keys: Str) -> tui.Frame {
  @session.send_keys(keys, uses_alt: false)
  edit app = @app
  @session.render((edit provider) => with ui.View = edit provider { _ = show(edit app) })
}

pub fn screen_of(take pricing: Pricing, keys: Str, size: (Int, Int) = (80, 24)) -> Text {
  var display = Display(pricing, size)
  display.press(keys).text()
}

// Ignores how much space there is between the cells.
pub fn has_row(screen: Str, cells: Str) -> Bool {
  screen.lines().any(line => squeezed(line).contains(cells))
}

pub fn cursor_after(keys: Str) -> Text {
  var display = Display(sample())
  ui.highlighted_text(display.press(keys)).trim()
}

// Draws any letter or symbol, or more often one of the usual keys.
pub fn draw_key(edit rng: random.Rng) -> Text {
  if rng.chance(0.3) { return "{Char(u8(rng.between(32, 126)))}" }
  usual: List<Text> = ["f", "b", "Y", "1", escape, "\r", "\t", backspace, down, right, paste("Y")]
  usual[rng.below(usual.size)]
}

// The lines of a screen that's large enough for nothing to wrap or scroll.
pub fn large_screen(pricing: Pricing, keys: Str) -> List<Text> {
  screen_of(pricing, keys, size: (180, 50)).lines().map(line => Text(line))
}

pub type Columns = Int where 80 <= it <= 130

test "the screen shows revenue, the bands, the payments and the findings" {
  screen = screen_of(sample(), "")
  expect screen.contains("Net GHS 67,750.00   Fees 134,250.00   Commissions 66,500.00")
  expect has_row(screen, "2 50.01 250.00 0.00 1% none none 0.60 0% loss 14,950.00")
  expect has_row(screen, "4 500.01 1,000.00 1.00 1% none none 0.00 0.4% easy 23,200.00")
  expect has_row(screen, "3,000.00 1,000 15.00")
  expect screen.contains("Loss: Band 2") and screen.contains("Easily avoided: Band 4")
}

test "at 80 by 24, the keys for the tariff in force are shown, with one or without" {
  expect screen_of(sample(), each("", "f{raise_rate}"))
    .contains("f set tariff in force  b back to it  c compare  x export changes")
}

test "a change in revenue of one pesewa is shown with its sign, as is one payment left out" {
  pricing = Pricing { ..sample(), payments: [Typical { amount: 20, count: 1 }] }
  expect screen_of(pricing, "{right}{right}.49\r").contains("Net GHS 0.29 (-0.01)")
  expect screen_of(pricing, "{right}{right}.51\r").contains("Net GHS 0.31 (+0.01)")
  expect screen_of(pricing, "21\r").contains("no single band prices them: 1 payment\n")
}

test "a gap is reported, and its payments are left out of the revenue" {
  screen = screen_of(sample(), "{down}60\r")
  expect screen.contains("Gap: No band covers 50.01 to 59.99.")
  expect screen.contains("no single band prices them: 25,000 payments")
  expect has_row(screen, "55.00 25,000 no fee")
}

test "the revenue on the screen is the sum of the bands', and says what it leaves out" (seed: Int) {
  pricing = model.small_table(seed)
  lines = large_screen(pricing, "").map(line => squeezed(line))
  some([net, fees, commissions]) =
    blanks(lines[0], "Net GHS _ Fees _ Commissions _") else panic("can't read {lines[0]}")
  expect pesewas(fees) == pricing.bands.sum(band => model.takings(pricing, band).0)
  expect pesewas(commissions) == pricing.bands.sum(band => model.takings(pricing, band).1)
  expect pesewas(net) == pesewas(fees) - pesewas(commissions)

  unpriced = pricing.payments.filter(typical => model.fee(pricing, typical.amount.units) is none)
  warning = blanks(lines[1], "Left out, as no single band prices them: _ _")
  expect unpriced.sum(typical => typical.count)
    == if warning is some([count, _]) { reader.whole(count) } else { 0 }
}
