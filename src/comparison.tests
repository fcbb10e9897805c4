// The comparison's figures, and how they reach the screen and changes.txt.
import io
import ./band { Band }
import ./keyboard { down, escape, paste, raise_rate, set_band, set_limit, set_payment }
import ./main { Editor, editor_after_f }
import ./model
import ./money { show_change, show_total }
import ./pricing { sample }
import ./reader { squeezed }
import ./table_file { TableFile }
import ./view { Display, cursor_after, has_row, screen_of }

with main

test "there's no comparison without a tariff in force" { expect of(Review(sample())) is none }

test "each side's figures, and who pays more, agree with the plain model" (seed: Int) {
  (kept, proposal) = model.small_pair(seed)
  found = of(Review(proposal)) else panic("it has a tariff in force")
  for (side, pricing) in [(found.in_force, kept), (found.proposal, proposal)] {
    expect side.revenue.net() == model.net(pricing)
    expect side.risk.fees == model.at_risk(pricing)
      and side.risk.unchecked == model.unchecked(pricing)
  }

  Payers { more, less, same, not_compared } = found.payers
  expect model.payers(kept, proposal) == [more, less, same, not_compared]
}

test "c opens the comparison, no key edits the table behind it, and Esc goes back to the same cell" {
  expect has_row(screen_of(sample(), "f{raise_rate}c"), "Net 67,750.00 83,750.00 +16,000.00")
  keys = "f{raise_rate}\t{down}"
  expect screen_of(sample(), "{keys}c{down}\tuUbfadjs5\r{paste("5")}{escape}")
    == screen_of(sample(), keys)
  expect cursor_after("{keys}c{down}{escape}") == "55.00"
}

test "the comparison is of the table as it is each time that it's opened" {
  expect screen_of(sample(), "f{raise_rate}c{escape}bYc").contains("No fee changes.")
  expect screen_of(sample(), "f{raise_rate}bYc{escape}uc").contains("largest rise 5.00")
}

test "just after f, both sides are the same, and so they are after u and U" {
  var editor = editor_after_f()
  _ = editor.press(each("", "uU"))
  editor.expect_comparison(
    [
      "Fees 134,250.00 134,250.00 0.00 Commissions 66,500.00 66,500.00 0.00",
      "Net 67,750.00 67,750.00 0.00 Fees at risk 16,000.00 16,000.00 0.00",
      "Payments not checked 1,000 1,000",
      "Pay more 0 Pay less 0 Pay the same 97,000 Not compared 0",
    ],
    "No fee changes.",
  )
}

test "a higher rate's gain is all at risk, and is still shown after reopening" {
  var editor = editor_after_f()
  _ = editor.press(raise_rate)
  expect editor.close()
  editor = Editor()
  expect editor.press("").contains("(+16,000.00 from the tariff in force)")
  rise = "500.01 to 1,000.00: largest rise 5.00 at 998.34, from 10.98 to 15.98"
  editor.expect_comparison(
    [
      "Net 67,750.00 83,750.00 +16,000.00 Fees at risk 16,000.00 32,000.00 +16,000.00",
      "Pay more 4,000 Pay less 0 Pay the same 93,000 Not compared 0",
    ],
    rise,
  )

  expect editor.press(set_payment(5, :count, "8,000")).contains("(+32,000.00 ")
  editor.expect_comparison(["Fees at risk 32,000.00 64,000.00"], rise)
  _ = editor.press(set_limit(:easy_saving, "4.00"))
  editor.expect_comparison(["Fees at risk 32,000.00 64,000.00"], rise)
  _ = editor.press(set_limit(:easy_saving, "4.01"))
  editor.expect_comparison(["Fees at risk 0.00 64,000.00"], rise)

  screen = editor.press("bY")
  expect screen.contains("4 500.01 1,000.00 1.00 1% ") and screen.contains("800.00 8,000")
  expect screen.contains("Easy saving 4.01")
  editor.expect_comparison([], "No fee changes.")
  expect editor.press("u").contains("4 500.01 1,000.00 1.00 1.5% ")
}

test "an Easy saving of 0 counts as one pesewa" {
  var editor = editor_after_f()
  _ = editor.press("{set_limit(:easy_saving, "0")}x")
  exported = squeezed(io.read_text("fees/changes.txt"))
  expect exported.contains("Fees at risk 16,000.00 16,000.00")
  expect exported.contains("for at least 0.01 less")
}

test "a range can have both a rise and a cut" {
  var editor = editor_after_f()
  _ = editor.press("{set_band(1, :to, "60")}j{set_band(3, :flat, "0")}{set_band(3, :rate, "0.75")}")
  editor.expect_comparison(
    [
      "Fees 134,250.00 137,500.00 +3,250.00 Commissions 66,500.00 56,500.00 -10,000.00",
      "Net 67,750.00 81,000.00 +13,250.00 Fees at risk 16,000.00 12,000.00 -4,000.00",
      "Pay more 9,000 Pay less 25,000 Pay the same 63,000 Not compared 0",
    ],
    "50.01 to 60.00: largest cut 0.10 at 59.50, from 0.60 to 0.50 "
      + "250.01 to 500.00: largest rise 1.25 at 499.34, from 2.50 to 3.75 "
      + "largest cut 0.62 at 250.01, from 2.50 to 1.88",
  )
}

test "a cut of one pesewa on one amount is listed" {
  var editor = editor_after_f()
  _ = editor.press("{set_band(1, :to, "50.49")}j")
  editor.expect_comparison([], "No fee changes.")
  _ = editor.press("{set_band(1, :to, "50.50")}j")
  editor.expect_comparison([], "50.01 to 50.50: largest cut 0.01 at 50.50, from 0.51 to 0.50")
}

test "a proposal with gaps and other limits is compared and exported, but can't come into force" {
  var editor = editor_after_f()
  _ = editor.press("{set_limit(:smallest, "25")}{set_limit(:largest, "12,000")}")
  _ = editor.press("{set_band(3, :to, "399.99")}{set_band(5, :to, "11,000")}")
  if each(false, true) {
    expect editor.press("f").contains("No band covers 400.00 to 500.00.")
  }

  editor.expect_comparison(
    [
      "Net 67,750.00 47,650.00 -20,100.00 Fees at risk 16,000.00 14,000.00 -2,000.00",
      "Pay more 0 Pay less 0 Pay the same 48,000 Not compared 49,000",
    ],
    "1.00 to 24.99: no longer permitted 400.00 to 500.00: no fee "
      + "10,000.01 to 11,000.00: newly permitted 11,000.01 to 12,000.00: no fee",
  )
}

test "the largest rise and cut are found among a hundred million amounts" {
  run_as_written()
  wide = Pricing {
    limits: Limits { ..sample().limits, largest: 1_000_000 },
    bands: [Band { from: 1, to: 1_000_000, rate: 0.75, cap: 5_000 }],
    payments: [Typical { amount: 99.5, count: 10 }, Typical { amount: 100, count: 20 }],
  }

  TableFile.new().save("fees", wide)
  var editor = editor_after_f()
  _ = editor.press(
    "{set_band(1, :flat, "2")}{set_band(1, :rate, "0.74")}{set_band(1, :cap, "6,000")}"
  )
  cut = "largest cut 64.67 at 666,600.67, from 4,999.51 to 4,934.84"
  editor.expect_comparison(
    [
      "Fees 22.50 82.20 +59.70",
      "Fees at risk 0.00 0.00 0.00 Payments not checked 10 10",
      "Pay more 30 Pay less 0 Pay the same 0 Not compared 0",
    ],
    "1.00 to 1,000,000.00: largest rise 1,000.00 at 810,539.87, from 5,000.00 to 6,000.00 {cut}",
  )

  _ = editor.press(set_band(1, :cap, "4,990"))
  editor.expect_comparison(
    [],
    "1.00 to 1,000,000.00: largest rise 2.00 at 1.00, from 0.01 to 2.01 {cut}",
  )
}

test "at 80 by 24, the bracket and all of the comparison can be read, with figures of any length" (
  seed: Int,
  other_seed: Int,
) {
  var display = Display(model.with_in_force(model.wide_table(other_seed), model.wide_tariff(seed)))
  total = display.app.review.revenue
  change = total.net() - (display.app.review.revenue_in_force else panic("there's one")).net()
  expect squeezed(display.press("").text()).starts_with(
    "Net GHS {show_total(total.net())} ({show_change(change)} from the tariff in force) "
      + "Fees {show_total(total.fees)} Commissions {show_total(total.commissions)} "
  )

  var screens = List<Text>()
  loop {
    keys: Text = if screens.is_empty() { "c" } else { down.repeat(10) }
    screen = squeezed(display.press(keys).text().replace("┃", " "))
    if screens.last() == screen { break }
    screens.push(screen)
  }

  // changes.tests checks these lines against the model.
  :comparing(shown) = display.app.mode else panic("it's open")
  for line in shown {
    expect screens.any(screen => screen.contains(squeezed(line)))
  }
}
