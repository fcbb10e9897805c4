// Types into the built program, PROGRAM, on a terminal of its own, and checks what it draws and
// writes.
import exec
import io
import net
import settings
import tasks
import extra/tui

// Plays the program's output on `screen`, which is a terminal emulator, until that shows `text`.
fn wait_for(terminal: net.Conn, edit screen: tui.Pane, text: Str) {
  while not screen.frame(0).text().contains(text) {
    output = tasks.limit_waits(30s, () => terminal.next()) catch _ { none }
    _ = screen.push(output else panic("it didn't show {text}, but {screen.frame(0).text()}"))
  }
}

// Starts the editor, and types each step's keys and waits for its text.
fn start_editing(folder: Path, steps: [(Str, Str)]) -> exec.Child {
  program = settings.program("PROGRAM") else panic("PROGRAM isn't set")
  options = exec.Start {
    input: :terminal,
    output: :terminal,
    rows: 24,
    columns: 80,
    input_permit: exec.any_input(),
  }

  :started(child) = exec.start("{program} {exec.any_argument(folder.display())}", options)
    else panic("it didn't start")
  terminal = Exec.stream(child, :input) else panic("it has no terminal")
  var screen = tui.Pane.new(80, 24, 0)
  wait_for(terminal, edit screen, "Net GHS")
  for (keys, text) in steps {
    terminal.add(keys.bytes)
    wait_for(terminal, edit screen, text)
  }

  child
}

// Reads to the end, since it can't end while the terminal's buffer is full.
fn wait_for_end(child: exec.Child) -> exec.StopResult {
  terminal = Exec.stream(child, :input) else panic("it has no terminal")
  while tasks.limit_waits(30s, () => terminal.next()) is not none {}
  exec.wait_for_end(child)
}

// Types the steps, and then quits.
fn edit_table(folder: Path, steps: [(Str, Str)]) {
  child = start_editing(folder, steps)
  terminal = Exec.stream(child, :input) else panic("it has no terminal")
  terminal.add("q".bytes)
  if wait_for_end(child) is not :exited(0) { panic("it didn't end cleanly") }
}

// Sets band 1's Flat to 7, changes table.json, and hangs up as a terminal that's closed does.
fn hang_up_on_changed_table(folder: Path) {
  child = start_editing(folder, [("\x1b[C\x1b[C9\x087.00E+00\r", " 7.00 ")])
  io.update("{folder}/table.json", current => concat([current else [], " "]))
  _ = Exec.signal(child, :hup, false)
  if wait_for_end(child) is not :killed(1) { panic("it didn't end by the hangup") }
}

fn expect_in(path: Path, wanted: Str) {
  text = io.read_text(path)
  if not text.contains(wanted) { panic("{wanted} isn't in {text}") }
}

fn main() {
  io.with_temp_folder(temp => {
    folder: Path = "{temp}/fees"
    edit_table(folder, [("\x1b[C\x1b[C1\r", "Net GHS 87,750.00 (+20,000.00)")])
    edit_table(folder, [("", "Net GHS 87,750.00   Fees"), ("t", "Exported")])
    expect_in("{folder}/tariff.txt", "50.00  1.00")

    // The largest limits, with a free first band that makes nearly every amount cheaper in pieces.
    edit_table(folder, [
      ("\x1b[C\x1b[C0\r", "(-40,000.00)"),
      ("\x1b[Z\x1b[C1000000\r\x1b[C10000\r", "Check splits up to 10,000"),
      ("r", "Exported"),
      ("s\x1b[F", "200×50"),
      ("s", "Typical payments"),
    ])
    expect_in("{folder}/review.txt", "up to 10,000 that are cheaper in pieces: 9,950.")

    // The last band reaches the largest amount and pays the largest commission, so it doesn't fit.
    edit_table(folder, [
      ("{"\x1b[B".repeat(4)}\x1b[C1000000\r{"\x1b[C".repeat(5)}1000000\r", " -999,989,500.00"),
      ("r", "Exported"),
    ])
    expect_in("{folder}/review.txt", "Larger amounts aren't checked, in band 5.")

    // Every permitted amount is compared, at the largest limits, with a tariff from an earlier run.
    edit_table(folder, [("f", "(0.00 from the tariff in force)")])
    edit_table(folder, [
      ("{"\x1b[B".repeat(4)}{"\x1b[C".repeat(4)}4000\r", "4,000.00"),
      ("c", "largest rise 3,980.00 at 799,999.00, from 20.00 to 4,000.00"),
      ("x", "Exported"),
      ("\x1b", "Findings"),
    ])
    expect_in("{folder}/changes.txt", "largest rise 3,980.00 at 799,999.00")

    // At those limits, b and f ask, and a table that can't be saved outlives its terminal.
    edit_table(folder, [
      ("b", "Go back to the tariff in force?"),
      ("\x1bfree\r", "Replace the tariff in force"),
      ("Y", "(0.00 from the tariff in force)"),
    ])
    hang_up_on_changed_table(folder)
    expect_in("{folder}/unsaved-1.json", `"flat": 7.00`)
    edit_table(folder, [("", "Edits that couldn't be saved are in unsaved-1.json.")])

    // One band covers every amount, and has a different Step on each side.
    right = "\x1b[C"
    edit_table("{temp}/steps", [
      (
        "\x1b[Z{right}1000000\tdddd1{right}1000000{right}{right}.75{right}\x7f{right}.05\rf",
        "(0.00 from the tariff in force)",
      ),
      (".1\x1b[D\x1b[D.74\x1b[D2\rc", "largest cut 98.00 at 999,500.67, from 7,496.30 to 7,398.30"),
      ("ct", "Exported"),
    ])
    expect_in(
      "{temp}/steps/tariff.txt",
      "2.00 + 0.74% of the amount, rounded up to a multiple of 0.10",
    )
  })
}
