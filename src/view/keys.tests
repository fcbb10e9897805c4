// Moving, typing values and the keys that edit the table.
import random
import ../keyboard {
  back_tab, backspace, ctrl_h, delete, down, escape, left, paste, right, set_band, up,
}
import ../model
import ../pricing { sample }

test "the arrows and Tab move between cells" {
  expect cursor_after("") == "1.00"
  expect cursor_after("{down}{right}") == "250.00"
  expect cursor_after("{left}{up}{right.repeat(9)}") == "0%"
  expect cursor_after("\t{down}{right}") == "25,000"
  expect cursor_after("{back_tab}{right}{right}") == "2,000"
}

test "typing a number changes the cell, the revenue and the findings" {
  // The second band's commission falls by 0.10 on 43,000 payments.
  screen = screen_of(sample(), "{down}{right.repeat(6)}.5\r")
  expect screen.contains("Net GHS 72,050.00 (+4,300.00)") and not screen.contains("Loss")
}

test "Enter edits what's there, and Backspace starts from nothing" {
  expect cursor_after("\t{right}\r{backspace}1\r") == "40,001"
  expect cursor_after("{down.repeat(4)}{right.repeat(4)}{backspace}\r") == "none"
}

test "Delete starts from nothing, but does nothing to a value that's being typed" {
  on_cap = "{down.repeat(4)}{right.repeat(4)}"
  expect screen_of(sample(), "{on_cap}{delete}").contains("Band 5, Cap: _")
  expect cursor_after("{on_cap}{delete}\r") == "none"
  screen = screen_of(sample(), set_band(1, :flat, "12{delete}"))
  expect has_row(screen, "1 1.00 50.00 12.00") and screen.contains("Net GHS 527,750.00")
}

test "Ctrl-H erases a digit, and starts from nothing" {
  screen = screen_of(sample(), "{right}{right}5{ctrl_h}6\r")
  expect has_row(screen, "1 1.00 50.00 6.00") and screen.contains("Net GHS 287,750.00")
  expect cursor_after("{down.repeat(4)}{right.repeat(4)}{ctrl_h}\r") == "none"
}

test "a value can be pasted into a cell that's being edited" {
  expect cursor_after("\t{right}{backspace}{paste(" 1,250\n")}\r") == "1,250"
}

test "a value that starts with a comma or a minus is refused" {
  typed = each(",5", "-2")
  screen = screen_of(sample(), "{right}{right}{typed}\r")
  expect screen.contains("Band 1, Flat: {typed}_") and screen.contains("Type cedis from 0")
}

test "a paste starts a new value" {
  expect cursor_after("{right}{right}{paste("3.25")}\r") == "3.25"
}

test "a spreadsheet's number can be typed or pasted" {
  largest = "{back_tab}{right}"
  (moves, number, shown) = each(
    (largest, "1.5e3", "1,500.00"),
    (largest, "1.00E+06", "1,000,000.00"),
    (largest, "1.2345e3", "1,234.50"),
    (right.repeat(2), "5.00E-01", "0.50"),
    (right.repeat(3), "7.5E-01", "0.75%"),
    (right.repeat(5), "5.00E-02", "0.05"),
    ("\t{right}", "4.5E+04", "45,000"),
  )
  keys = "{moves}{each(Text(number), paste(number))}\r"
  expect cursor_after(keys) == shown and not screen_of(sample(), keys).contains("Type ")
}

test "a number whose value the cell can't hold is refused in the usual words" {
  expect screen_of(sample(), "{back_tab}{right}{each("1.234567e3", "1.01E+06", "1.500")}\r")
    .contains("Type cedis from 0 to 1,000,000, with at most two decimals.")
  expect screen_of(sample(), "\t{right}1.5e0\r").contains("Type a whole number from 0 to")
}

test "a value has the same effect with or without Backspace first" (choices: [u8; 3]) {
  symbols = "015.,-+−–'(=/%₵".char_list()
  var typed = ""
  for choice in choices { typed.push_char(symbols[choice % symbols.size]) }
  keys = each("{typed}5\r", "{paste(typed)}5\r")
  expect screen_of(model.awkward_table(), "{right}{right}{keys}")
    == screen_of(model.awkward_table(), "{right}{right}{backspace}{keys}")
}

test "a stray letter or space starts no value, and nor does a paste into the list of splits" {
  expect screen_of(sample(), each("z", " ", "s{paste("5")}s")) == screen_of(sample(), "")
}

test "Esc drops what was typed" {
  expect screen_of(sample(), "25{escape}") == screen_of(sample(), "")
}

test "a value that's refused stays to be corrected" {
  screen = screen_of(sample(), "2q{down}")
  expect screen.contains("Band 1, From: 2q_") and screen.contains("Type cedis from 0")
  expect cursor_after("2q{down}{backspace}\r") == "2.00"
}

test "each kind of value is refused in its own words, and leaves nothing to undo" {
  var display = Display(sample())
  for (keys, refusal) in [
    (Text("60"), "A band can't end before it starts. Change its other end first."),
    ("{right.repeat(3)}101", "Type a percentage from 0 to 100, with at most two decimals."),
    ("{back_tab}0", "The smallest payment has to be above 0, and no more than the largest."),
    ("{right.repeat(2)}10001", "Type a whole number of cedis from 1 to 10,000."),
  ] {
    expect display.press("{keys}\r").text().contains(refusal)
    _ = display.press(escape)
  }

  expect display.press("u").text().contains("There's nothing to undo.")
}

test "moving away accepts what was typed" {
  expect cursor_after("2{down}") == "50.01" and cursor_after("2{down}{up}") == "2.00"
  expect cursor_after("2\t{back_tab}") == "2.00"
}

test "the cursor follows a band that moves to another row" {
  expect has_row(screen_of(sample(), "{down}{down}0.5\r"), "1 0.50 500.00")
  expect cursor_after("{down}{down}0.5\r") == "0.50"
  expect cursor_after("{down}{down}0.5{right}") == "500.00"
}

test "a adds a row to the pane that has the focus, and d deletes one" {
  expect cursor_after("a") == "25.01" and cursor_after("d") == "50.01"
  expect has_row(screen_of(sample(), "\ta75{right}10\r"), "75.00 10 0.75")
  expect cursor_after("\td") == "55.00"
}

test "j makes the next band follow an edge that has moved" {
  expect screen_of(sample(), "{right}100\r").contains("Overlap: 2 bands cover 50.01 to 100.00.")
  screen = screen_of(sample(), "{right}100\rj")
  expect has_row(screen, "2 100.01 250.00") and not screen.contains("Overlap")
}

test "j doesn't leave a neighbor empty, and a doesn't divide a band of one amount" {
  var display = Display(sample())
  unjoined = display.press("{set_band(1, :to, "250")}j").text()
  expect unjoined.contains(
    "That would leave a neighbor with no amounts. Change or delete it first."
  )
  expect has_row(unjoined, "2 50.01 250.00")
  expect display.press("u").text().contains("Net GHS 67,750.00")

  undivided = display.press("{set_band(1, :to, "1")}ja").text()
  expect undivided.contains("A band of one amount can't be divided.")
  expect display.app.review.bands.size == 5 and undivided.contains("Net GHS 39,750.00")
}

test "in the findings, no key starts a value or changes a row" {
  var display = Display(sample())
  _ = display.press("\t\t")
  for key in ["5", "a", "d", "j", "\r"] {
    _ = display.press(key)
    expect display.app.mode is :browsing and display.app.review.pricing == sample()
  }

  expect display.press("u").text().contains("There's nothing to undo.")
}

test "every row can be deleted, and a table built from nothing" {
  emptied = "{"d".repeat(7)}j5\r\t{"d".repeat(7)}5\r"
  expect screen_of(sample(), emptied).contains("No band covers 1.00 to 10,000.00.")
  expect screen_of(sample(), "{emptied}a{right}9\r{back_tab}a{right}{right}2\r")
    .contains("Net GHS 18.00")
}

test "u undoes a change, and U redoes it until there's another" {
  expect screen_of(sample(), "2\rduu") == screen_of(sample(), "")
  expect screen_of(sample(), "2\rduuUU") == screen_of(sample(), "2\rd")
  expect screen_of(sample(), "2\ru3\rU").contains("nothing to redo")
  expect screen_of(sample(), "\r\ru").contains("nothing to undo")
}

test "whatever is typed, the findings are of the table shown, and undo leads back" (
  choices: [u8; 30],
) {
  keys: List<Text> = [
    up,
    down,
    left,
    right,
    "\t",
    back_tab,
    "a",
    "d",
    "j",
    "u",
    "U",
    "0\r",
    "7\r",
    "60\r",
    "{backspace}\r",
    escape,
  ]
  var start = sample()
  start.limits.check_up_to = 120
  var display = Display(start)
  for choice in choices { _ = display.press(keys[choice % keys.size]) }
  expect findings.list(display.app.review) == findings.list(Review(display.app.review.pricing))
  for _ in choices { display.app.undo() }
  expect display.app.review.pricing == start
}

test "wherever it's pressed, Ctrl-H does just what Backspace does" (seed: Int) {
  (_, proposal) = model.small_pair(seed)
  var rng = random.new(seed), usual = Display(proposal), other = Display(proposal)
  for _ in 0..60 {
    key = draw_key(edit rng)
    expect other.press(key.replace(backspace, ctrl_h)).text() == usual.press(key).text()
  }
}
