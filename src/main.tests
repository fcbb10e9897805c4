// Helpers for the tests that run the real main, and then the tests of how it starts, reads keys and
// ends. The other subjects have files of their own, such as saving.tests and exports.tests.
import json
import tasks
import ./changes
import ./keyboard { backspace, ctrl_c, down, escape, right }
import ./model
import ./money
import ./reader

with main

// An editor with no terminal, so that a test can have several. Its clock moves only in `wait`.
pub type Editor { state: State, session: ui.Session }

pub fn Editor.new() -> Editor {
  var editor = Editor { state: open("fees"), session: ui.Session.new((80, 24), view.theme) }
  _ = editor.press("")
  editor
}

// Returns the screen after these keys, with one space between words.
pub fn Editor.press(edit self, keys: Str) -> Text {
  @session.send_keys(keys, uses_alt: false)
  edit state = @state
  frame = @session.render((edit provider) => with ui.View = edit provider {
    run_pass("fees", edit state)
  })

  reader.squeezed(frame.text())
}

// Returns the screen once there's been time to save.
pub fn Editor.wait(edit self) -> Text {
  @session.advance(save_interval)
  @press("")
}

// The table that's being edited.
pub fn Editor.pricing(self) -> Pricing { @state.app.review.pricing }

// Does what main does as it ends. Returns false if the table couldn't be saved.
pub fn Editor.close(edit self) -> Bool { close("fees", edit @state) }

pub fn editor_after_f() -> Editor {
  run_as_written()
  var editor = Editor()
  _ = editor.press("f")
  editor
}

// The comparison has each of the `figures`, and just these ranges, on the screen and in the export.
pub fn Editor.expect_comparison(edit self, figures: [Str], ranges: Str) {
  screen = @press("c")
  expect @press("x").contains("Exported fees/changes.txt")
  _ = @press(escape)
  for shown in [screen.replace("┃ ", ""), reader.squeezed(io.read_text("fees/changes.txt"))] {
    for figure in figures { expect shown.contains(" {figure} ") }
    expect shown.contains("Ranges that change {ranges} Net assumes")
  }
}

// Runs the editor while `meanwhile` does something to its files, and returns the exit code.
pub fn main_beside<E>(meanwhile: concurrent fn() fails E) -> u8 {
  tasks.all(() => main(), () => meanwhile()).0
}

// Returns where the first band starts in the saved table.
pub fn saved_start() -> money.Cedis? { (try TableFile.new().load("fees")).bands[0].from }

// This is enough for an open editor to count the file as someone else's.
pub fn add_space_to_table() {
  io.save("fees/table.json", "{io.read_text("fees/table.json")} ")
}

test "the example in README.md runs as it's shown" {
  run_as_written()
  var editor = Editor()
  expect editor.press("").contains("0.60 0% loss 14,950.00")
  mended = editor.press("f{down}{right}{right}.10\r")
  expect mended.contains("Net GHS 72,050.00 (+4,300.00 from the tariff in force)")
  expect mended.contains("0.60 0% splits 19,250.00")
  editor.expect_comparison(
    ["Fees 134,250.00 138,550.00", "Pay more 43,000 Pay less 0 Pay the same 54,000"],
    "50.01 to 250.00: largest rise 0.10 at 50.01, from 0.50 to 0.60",
  )

  _ = editor.press("trx")
  expect editor.close()
  expect io.list_names("fees") == ["changes.txt", "review.txt", "table.json", "tariff.txt"]
  expect io.read_text("fees/tariff.txt").contains("250.00  0.10 + 1% of the amount")
  listed = io.read_text("fees/review.txt")
  expect listed.count("Band ") == 1 and listed.contains("Sending 1,000 as 2×500 costs 5.00")
}

test "q quits, and the terminal is put back" {
  // If the q were lost, the program would rightly keep running.
  run_as_written()
  Stdin.after(2s, "q")
  expect main() == 0 and Terminal.mode is :normal
  expect Stdout.out.contains("Bands")
}

test "q closes the list of splits or the comparison, and only then quits" {
  run_as_written()
  for at, keys in ["fs", "q", "c", "q", "q"] { Stdin.after(1s * (at + 1), keys) }
  code = main_beside(() => {
    _ = tasks.sleep(500ms)
    for title in ["Bands", "Cheaper in pieces", "Bands", changes.heading, "Bands"] {
      expect Terminal.mode is not :normal and reader.screen(Stdout.out).contains(title)
      _ = tasks.sleep(1s)
    }

    expect Terminal.mode is :normal
  })

  expect code == 0
}

test "Ctrl-C isn't a success" {
  run_as_written()
  Stdin.after(1s, ctrl_c)
  expect main() == 130
}

test "after SIGTERM the terminal is put back, and the last edit is saved" {
  run_as_written()  // If the signal were lost, the program would rightly keep running.
  Stdin.after(900ms, "2\r")
  Signals.after(1s, :term)
  _ = main()
  expect Terminal.mode is :normal and Signals.exit_signal == :term and saved_start() == 2
}

test "it says so if there's no terminal" {
  Terminal.attached = false
  expect main() == 1 and Log.lines.any(line => line.contains("can't use the terminal"))
}

test "a file that isn't a table is left alone" {
  run_as_written()
  Fs.files["fees/table.json"] = copy "shopping list".bytes
  expect main() == 1 and Fs.files["fees/table.json"] == "shopping list"
}

test "a file that can't be read isn't taken for a new folder" {
  run_as_written()
  Fs.files["fees/table.json"] = copy "their work".bytes
  Fs.denied = ["fees/table.json"]
  Stdin.after(1s, "q")
  expect main() == 1 and Fs.files["fees/table.json"] == "their work"
  expect Log.lines.any(line => line.contains("can't open table.json"))
}

test "Esc drops a value even if the next key arrives with it" {
  run_as_written()
  Stdin.after(1s, "7{escape}{each(down, "\r", "\t", "1\r")}")
  Stdin.after(2s, ctrl_c)
  expect main() == 130 and saved_start() == 1
}

// Returns the table that's saved after these keys, which arrive `pause` apart.
fn table_after(keys: [Str], pause: Duration) -> Pricing? {
  io.make_folders("fees")
  io.save("fees/table.json", json.encode(model.awkward_table()))
  for at, key in keys { Stdin.after(1s + pause * at, key) }
  Stdin.after(2s + pause * keys.size, ctrl_c)
  expect main() == 130
  TableFile.new().load("fees")
}

test "keys do the same whether they arrive together or one by one" (choices: [u8; 20]) {
  run_as_written()
  usual = ["7", ".", "\r", escape, backspace, "\t", down, right, "a", "d", "u", "f", "b", "Y", "c"]
  keys = choices.map(choice => usual[choice % usual.size])
  expect table_after(keys, 0s) == table_after(keys, 1s)
}
