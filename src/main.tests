// These tests run the real main on a fake terminal. Time is simulated, so waiting takes no time.
import tasks
import ./band { Band }
import ./keyboard {
  backspace, ctrl_c, down, escape, left, paste, raise_rate, right, set_band, set_limit, set_payment,
}
import ./model
import ./money
import ./reader

with main

// An editor with no terminal, so that a test can have several. Its clock moves only in `wait`.
pub type Editor { state: State, session: ui.Session }

pub fn Editor.new() -> Editor {
  var editor = Editor { state: open("fees"), session: ui.Session.new((80, 24), view.theme) }
  _ = editor.press("")
  editor
}

// Returns the screen after these keys, with one space between words.
pub fn Editor.press(edit self, keys: Str) -> Text {
  @session.send_keys(keys, uses_alt: false)
  edit state = @state
  frame = @session.render((edit provider) => with ui.View = edit provider {
    view.show(edit state.app)
    handle_files("fees", edit state)
  })

  reader.squeezed(frame.text())
}

// Returns the screen once there's been time to save.
pub fn Editor.wait(edit self) -> Text {
  @session.advance(save_interval)
  @press("")
}

// The table that's being edited.
pub fn Editor.pricing(self) -> Pricing { @state.app.review.pricing }

// Does what main does as it ends. Returns false if the table couldn't be saved.
pub fn Editor.close(edit self) -> Bool { save_or_print("fees", edit @state) }

pub fn editor_after_f() -> Editor {
  run_as_written()
  var editor = Editor()
  _ = editor.press("f")
  editor
}

// The comparison has each of the `figures`, and just these ranges, on the screen and in the export.
pub fn Editor.expect_comparison(edit self, figures: [Str], ranges: Str) {
  screen = @press("c")
  expect @press("x").contains("Exported fees/changes.txt")
  _ = @press(escape)
  for shown in [screen.replace("┃ ", ""), reader.squeezed(io.read_text("fees/changes.txt"))] {
    for figure in figures { expect shown.contains(" {figure} ") }
    expect shown.contains("Ranges that change {ranges} Net assumes")
  }
}

// Runs the editor while `meanwhile` does something to its files, and returns the exit code.
pub fn main_beside<E>(meanwhile: concurrent fn() fails E) -> u8 {
  tasks.all(() => main(), () => meanwhile()).0
}

// Returns where the first band starts in the saved table.
pub fn saved_start() -> money.Cedis? { (try TableFile.new().load("fees")).bands[0].from }

// This is enough for an open editor to count the file as someone else's.
pub fn add_space_to_table() {
  io.save("fees/table.json", "{io.read_text("fees/table.json")} ")
}

test "q quits, and the terminal is put back" {
  // If the q were lost, the program would rightly keep running.
  run_as_written()
  Stdin.after(2s, "q")
  expect main() == 0 and Terminal.mode is :normal
  expect Stdout.out.contains("Bands")
}

test "Ctrl-C isn't a success" {
  run_as_written()
  Stdin.after(1s, ctrl_c)
  expect main() == 130
}

test "after SIGTERM the terminal is put back, and the last edit is saved" {
  run_as_written()  // If the signal were lost, the program would rightly keep running.
  Stdin.after(900ms, "2\r")
  Signals.after(1s, :term)
  _ = main()
  expect Terminal.mode is :normal and Signals.exit_signal == :term and saved_start() == 2
}

test "it says so if there's no terminal" {
  Terminal.attached = false
  expect main() == 1 and Log.lines.any(line => line.contains("can't use the terminal"))
}

test "a file that isn't a table is left alone" {
  run_as_written()
  Fs.files["fees/table.json"] = copy "shopping list".bytes
  expect main() == 1 and Fs.files["fees/table.json"] == "shopping list"
}

test "a file that can't be read isn't taken for a new folder" {
  run_as_written()
  Fs.files["fees/table.json"] = copy "their work".bytes
  Fs.denied = ["fees/table.json"]
  Stdin.after(1s, "q")
  expect main() == 1 and Fs.files["fees/table.json"] == "their work"
  expect Log.lines.any(line => line.contains("can't open table.json"))
}

test "Esc drops a value even if the next key arrives with it" {
  run_as_written()
  Stdin.after(1s, "7{escape}{each(down, "\r", "\t", "1\r")}")
  Stdin.after(2s, ctrl_c)
  expect main() == 130 and saved_start() == 1
}

// Returns the table that's saved after these keys, which arrive `pause` apart.
fn table_after(keys: [Str], pause: Duration) -> Pricing? {
  io.make_folders("fees")
  io.save("fees/table.json", json.encode(model.awkward_table()))
  for at, key in keys { Stdin.after(1s + pause * at, key) }
  Stdin.after(2s + pause * keys.size, ctrl_c)
  expect main() == 130
  TableFile.new().load("fees")
}

test "keys do the same whether they arrive together or one by one" (choices: [u8; 20]) {
  run_as_written()
  usual = ["7", ".", "\r", escape, backspace, "\t", down, right, "a", "d", "u", "f", "b", "Y", "c"]
  keys = choices.map(choice => usual[choice % usual.size])
  expect table_after(keys, 0s) == table_after(keys, 1s)
}

test "a Step starts as none, refuses other sums, and can be emptied again" {
  run_as_written()
  var editor = Editor()
  start = editor.press("")
  expect start.contains("Net GHS 67,750.00")
  expect start.count(" none none ") == 4 and start.contains(" 20.00 none ")
  expect editor.press(set_band(1, :step, each("0", "0.02", "0.20", "5")))
    .contains("Type 0.05 or 0.10, or leave it empty.")
  expect editor.press("{escape}.1\r").contains("1 1.00 50.00 0.50 0% none 0.10 0.20")
  expect editor.press("{backspace}\r").contains("1 1.00 50.00 0.50 0% none none 0.20")
}

test "a folder that was saved after f, before there were Steps, opens with none" {
  run_as_written()
  bands = `"bands":[{"from":1.00,"to":99.00,"flat":0.00,"rate":1.00,"cap":0.53,`
    + `"agent_flat":0.00,"agent_rate":0.00}]`
  older = `{"limits":{"smallest":1.00,"largest":99.00,"check_up_to":5,"easy_saving":0.50},`
    + bands
    + `,"payments":[],"in_force":{"smallest":1.00,"largest":99.00,`
    + bands
    + "}}"
  Fs.files["fees/table.json"] = copy older.bytes
  var editor = Editor()
  expect editor.press("").contains("1 1.00 99.00 0.00 1% 0.53 none 0.00")
  editor.expect_comparison([], "No fee changes.")
  expect json.encode(editor.pricing()) == older
}

test "a folder with a Step of 0.03, in the table or in force, is refused and left alone" {
  run_as_written()
  Stdin.after(1s, "{set_band(2, :step, "0.05")}f0.10\rq")
  expect main() == 0
  damaged =
    io.read_text("fees/table.json").replace(each(`"step": 0.10`, `"step": 0.05`), `"step": 0.03`)
  io.save("fees/table.json", damaged)
  expect main() == 1 and io.read_text("fees/table.json") == damaged
  expect Log.lines.any(line => line.contains("a Step has to be 0.05 or 0.10"))
}

fn Editor.fees_on(self, amounts: [money.Amount]) -> Text {
  shown = @pricing()
  amounts.map(amount => money.show(shown.fee(amount) else panic("it has a fee"))).join(" ")
}

test "a Step raises fees and not commissions, and is exported, undone and copied" {
  run_as_written()
  var editor = Editor()
  screen = editor.press("{set_band(2, :step, "0.10")}t")
  expect editor.fees_on([50.01, 55, 60.49, 60.5, 150]) == "0.50 0.60 0.60 0.70 1.50"
  expect screen.contains("Net GHS 69,000.00 (+1,250.00) Fees 135,500.00 Commissions 66,500.00")
  expect screen.contains("55.00 25,000 0.60")
  rows = io.read_text("fees/tariff.txt").lines()[3..8].map(row => row.contains("rounded up"))
  expect rows == [false, true, false, false, false]

  expect editor.press("0.05\r").contains("Net GHS 67,750.00")
  expect editor.fees_on([55, 60.5]) == "0.55 0.65"
  expect editor.press("u").contains("2 50.01 250.00 0.00 1% none 0.10")
  halved = editor.press("a")
  expect halved.contains("2 50.01 150.00 0.00 1% none 0.10")
  expect halved.contains("3 150.01 250.00 0.00 1% none 0.10")
}

test "a Step can end a band's loss" {
  run_as_written()
  var editor = Editor()
  expect editor.press("{set_band(1, :to, "50.49")}jr").contains("none 0.60 0% loss 14,950.00")
  expect io.read_text("fees/review.txt")
    .contains("Band 2 (50.50 to 250.00) loses up to 0.09 a payment.")
  expect editor.press(set_band(2, :step, "0.10")).contains("0.10 0.60 0% 16,200.00")
}

test "splits are worked out from the fees after their Steps" {
  run_as_written()
  var editor = Editor()
  expect editor.press("{set_band(4, :step, "0.10")}rs").contains("501 6.10 500 + 1 3.10")
  review = io.read_text("fees/review.txt")
  expect review.contains("Band 4 (500.01 to 1,000.00). Sending 991 as ")
  expect review.contains("costs 5.00 in place of 11.00, which saves 6.00.")
}

test "a Step is compared, kept by f, saved and put back by b" {
  var editor = editor_after_f()
  expect editor.press(set_band(2, :step, "0.10")).contains("(+1,250.00 from the tariff in force)")
  editor.expect_comparison(
    ["Pay more 25,000 Pay less 0 Pay the same 72,000 Not compared 0"],
    "50.01 to 250.00: largest rise 0.09 at 50.50, from 0.51 to 0.60",
  )

  _ = editor.press("fY{backspace}\r")
  expect editor.close()
  editor = Editor()
  editor.expect_comparison([], "50.01 to 250.00: largest cut 0.09 at 50.50, from 0.60 to 0.51")
  expect editor.press("bY").contains("2 50.01 250.00 0.00 1% none 0.10")
}

test "with Steps too, the largest rise and cut are found among a hundred million amounts" {
  run_as_written()
  var wide = pricing.sample()
  wide.limits.largest = 1_000_000
  wide.bands = [Band { from: 1, to: 1_000_000, rate: 0.75, step: 0.05 }]
  TableFile.new().save("fees", wide)
  var editor = editor_after_f()
  _ = editor.press(
    "{set_band(1, :flat, "2")}{set_band(1, :rate, "0.74")}{set_band(1, :step, "0.10")}"
  )
  editor.expect_comparison(
    [],
    "1.00 to 1,000,000.00: largest rise 2.05 at 1.00, from 0.05 to 2.10 "
      + "largest cut 98.00 at 999,500.67, from 7,496.30 to 7,398.30",
  )
}
