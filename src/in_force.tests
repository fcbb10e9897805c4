// Setting the tariff in force with f, going back to it with b, and the questions that they ask.
import io
import json
import random
import ./keyboard { back_tab, ctrl_c, down, escape, left, paste, raise_rate, right, set_band }
import ./main { Editor, editor_after_f, saved_start }
import ./model
import ./pricing { Limits, Pricing, sample }
import ./reader { blanks, pesewas, squeezed }
import ./table_file { TableFile }
import ./view { Display, cursor_after, draw_key, large_screen, screen_of }

with main

test "with no tariff in force, b and c say so and do nothing" {
  var display = Display(sample())
  expect display.press(each("b", "c", "fub", "fuc"))
    .text()
    .contains("There's no tariff in force. Press f to set one.")
  expect display.app.review.pricing == sample()
}

test "u takes the tariff in force away again, and U brings it back" {
  expect screen_of(sample(), "{raise_rate}fu") == screen_of(sample(), raise_rate)
  expect screen_of(sample(), "{raise_rate}fuU")
    .contains("83,750.00 (0.00 from the tariff in force)")
}

test "a gap or an overlap refuses f, which names the lowest and keeps the tariff in force" {
  var display = Display(sample())
  (to, fault) =
    each(("399.99", "No band covers 400.00 to 500.00."), ("600", "2 bands cover 500.01 to 600.00."))
  screen = display.press("f{down}{down}{right}{to}{down}{down}9000\rf").text()
  expect screen.contains("The tariff in force wasn't set. {fault}")
  expect display.app.review.pricing.in_force?.bands == sample().bands
}

test "b puts back the bands and the permitted amounts, and nothing else, as one edit" {
  var display = Display(sample())
  edits = "{raise_rate}\t{down.repeat(4)}{right}8000\r\t\t25{right}9000{right}900{right}4.01\r"
  _ = display.press("f{edits}")
  edited = display.app.review.pricing
  expect edited.limits
    == Limits { smallest: 25, largest: 9_000, check_up_to: 900, easy_saving: 4.01 }
  expect edited.bands[3].rate == 1.5 and edited.payments[4].count == 8_000

  expect display.press("bY").text().contains("The table is back to the tariff in force.")
  limits = Limits { ..edited.limits, smallest: 1, largest: 10_000 }
  expect display.app.review.pricing == Pricing { ..edited, limits, bands: sample().bands }
  _ = display.press("u")
  expect display.app.review.pricing == edited
}

test "b leaves the cursor on a band, though there are fewer" {
  expect cursor_after("f{down.repeat(4)}aabY") == "1,000.01"
}

test "the tariff in force is there next time, and no export sets it" {
  run_as_written()
  Stdin.after(1s, "trq")
  expect main.main() == 0 and TableFile.new().load("fees") == sample()
  Stdin.after(1s, "f2\rq")
  expect main.main() == 0 and saved_start() == 2
  Stdin.after(1s, "bYq")
  expect main.main() == 0 and saved_start() == 1
}

test "a folder whose tariff in force has lost a band is refused, and left alone" {
  run_as_written()
  Stdin.after(1s, "f{down.repeat(2)}dq")
  expect main.main() == 0

  // The table no longer has band 3, so this is in the tariff in force.
  band = "{json.encode(sample().bands[2])},"
  damaged = json.encode(TableFile.new().load("fees")).replace(band, "")
  io.save("fees/table.json", damaged)
  expect main.main() == 1 and io.read_text("fees/table.json") == damaged
  expect Log.lines.any(line => line.contains("the tariff in force has a gap or an overlap"))
}

test "with a tariff in force, the bracket is the change from it, on the current payments" {
  var display = Display(sample())
  expect display.press("f").text().contains("67,750.00 (0.00 from the tariff in force)")
  _ = display.press(raise_rate)
  var reopened = Display(display.app.review.pricing)
  screen = reopened.press("").text()
  expect screen.contains("Net GHS 83,750.00 (+16,000.00 from the tariff in force)")
  expect screen.contains("Fees 150,250.00   Commissions 66,500.00")
  expect reopened.press("\t{down.repeat(4)}{right}8000\r")
    .text()
    .contains("(+32,000.00 from the tariff in force)")
}

test "the bracket is the model's Net less that of the tariff in force" (seed: Int) {
  (kept, proposal) = model.small_pair(seed)
  line = squeezed(large_screen(proposal, "")[0])
  some([net, change]) =
    blanks(line, "Net GHS _ (_ from the tariff in force)") else panic("can't read {line}")
  expect pesewas(net) == model.net(proposal)
  expect pesewas(change) == model.net(proposal) - model.net(kept)
}

test "a question says what would be lost, and which keys answer it" {
  (key, words) = each(
    ("f", "The tariff that's now in force would be lost. Capital Y replace it Esc cancel"),
    ("b", "bands, Smallest and Largest would be lost. Capital Y go back Esc cancel"),
  )
  change = each(raise_rate, "{back_tab}2\r", "{back_tab}{right}9000\r")
  expect squeezed(screen_of(sample(), "f{change}{key}").replace("\n", " ")).ends_with(words)
}

test "a change to the payments, the check limit or the Easy saving brings no question" {
  change = each("\t7\r", "{back_tab}{right}{right}7\r", "{back_tab}{right.repeat(3)}7\r")
  expect screen_of(sample(), "f{change}{each("f", "b")}u") == screen_of(sample(), "f{change}u")
}

test "the order in which the bands in force were saved isn't a difference" {
  run_as_written()
  reversed = Pricing { ..sample(), bands: sample().bands.reversed() }
  TableFile.new().save("fees", model.with_in_force(sample(), reversed))
  var editor = Editor()
  expect editor.press("b").contains("The table is back to the tariff in force.")
  expect editor.press("f").contains("This is now the tariff in force.")
  expect editor.press("u").contains("There's nothing to undo.")
}

test "a word that's typed in a cell doesn't replace the tariff in force" {
  var editor = editor_after_f()
  _ = editor.press("{raise_rate}{left}")
  asking = editor.press(each("free\r", "flat\r", "fifty\r", "fix\r", "f{paste("Y")}"))
  expect asking.contains("(+16,000.00 from") and asking.contains("Replace the tariff in force")
  screen = editor.press(escape)
  expect screen.contains("(+16,000.00 from") and not screen.contains("Replace")
  expect editor.pricing().bands.size == 5 and Fs.files.is_empty()
  expect editor.press("fY").contains("(0.00 from")
  expect editor.press("u").contains("(+16,000.00 from")
}

test "b and then q doesn't lose a proposal" {
  run_as_written()
  Stdin.after(1s, "f{raise_rate}bq")
  Stdin.after(2s, ctrl_c)
  expect main.main() == 130 and Stdout.out.contains("Go back to the tariff in force?")
  var editor = Editor()
  expect editor.press("").contains("4 500.01 1,000.00 1.00 1.5% ")
  expect editor.press("bY").contains("4 500.01 1,000.00 1.00 1% ")
  expect editor.press("u").contains("4 500.01 1,000.00 1.00 1.5% ")
  screen = editor.press("{set_band(1, :to, "40")}f")
  expect screen.contains("wasn't set. No band covers 40.01 to 50.00.")
  expect not screen.contains("Replace")
}

test "until a question is answered, no other key or paste does anything" (seed: Int) {
  var rng = random.new(seed)
  keys = List
    .filled_by(40, _ => draw_key(edit rng))
    .filter(key => key is not "Y" | keyboard.escape)
    .join("")
  (start, asking) = (model.awkward_table(), each("f", "b"))
  expect screen_of(start, "f{down}a{asking}{keys}") == screen_of(start, "f{down}a{asking}")
  expect screen_of(start, "f{down}a{asking}{keys}{escape}2\r") == screen_of(start, "f{down}a2\r")
}

test "only Y, undo and redo discard a tariff in force, and only they and edits a proposal" (
  seed: Int,
) {
  var display = Display(model.small_pair(seed).1), rng = random.new(seed)
  for _ in 0..60 {
    (key, before) = (draw_key(edit rng), display.app.review.pricing)
    is_edit = key is "a" | "d" | "j" or display.app.mode is :typing(_)
    _ = display.press(key)
    if key is "Y" | "u" | "U" { continue }
    expect display.app.review.pricing.in_force == before.in_force
    expect is_edit or display.app.review.pricing == before
  }
}
