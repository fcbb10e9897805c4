// These tests run the real main on a fake terminal. Time is simulated, so waiting takes no time.
import sockets { FakeSignals }
import system { FakeDisk, FakeEnv, FakeLog, FakeStdin, FakeStdout }
import tasks
import unix { FakeTerminal }
import ./findings
import ./money
import ./review { Review }
import ./tariff

with Env = FakeEnv { vars: Map(), arguments: ["fees"] },
  Fs, Disk, FileInfo, FileControl = FakeDisk.new(),
  Log = FakeLog.new(),
  Signals = FakeSignals.new(),
  Stdin = FakeStdin { input: [], stays_open: true },
  Stdout, Console = FakeStdout.new(),
  Terminal = FakeTerminal.new()

// Returns where the first band starts in the saved table.
fn saved_start() -> money.Cedis? { (try TableFile.new().load("fees")).bands[0].from }

test "q quits, and the terminal is put back" {
  // If the q were lost, the program would rightly keep running.
  run_as_written()
  Stdin.after(2s, "q")
  expect main() == 0 and Terminal.mode is :normal
  expect Stdout.out.contains("Bands")
}

test "Ctrl-C isn't a success" {
  run_as_written()
  Stdin.after(1s, "\x03")
  expect main() == 130
}

test "after SIGTERM the terminal is put back, and the last edit is saved" {
  run_as_written()  // If the signal were lost, the program would rightly keep running.
  Stdin.after(900ms, "2\r")
  Signals.after(1s, :term)
  _ = main()
  expect Terminal.mode is :normal and Signals.exit_signal == :term and saved_start() == 2
}

test "it says so if there's no terminal" {
  Terminal.attached = false
  expect main() == 1 and Log.lines.any(line => line.contains("can't use the terminal"))
}

test "an edit is saved while the editor runs, and is there next time" {
  run_as_written()
  Stdin.after(1s, "2\r")
  Stdin.after(5s, "q")
  _ = tasks.all(
    () => main(),
    () => {
      _ = tasks.sleep(2s)
      expect saved_start() == 2
    },
  )

  Stdin.after(1s, "q")
  expect main() == 0 and saved_start() == 2
}

test "a table that can't be saved is printed at the end" {
  run_as_written()
  Fs.free_bytes = 0
  Stdin.after(1s, "2\r")
  Stdin.after(3s, "q")
  expect main() == 1
  expect Stdout.out.contains("Not saved") and Stdout.out.contains(`"from": 2.00`)
}

test "a file that isn't a table is left alone" {
  run_as_written()
  Fs.files["fees/table.json"] = copy "shopping list".bytes
  expect main() == 1 and Fs.files["fees/table.json"] == "shopping list"
}

test "t and r export the table as it has been edited" {
  run_as_written()
  Stdin.after(1s, "\x1b[C\x1b[C.1\rtrq")
  var edited = pricing.sample()
  edited.bands[0].flat = 0.1
  expect main() == 0
  expect io.read_text("fees/tariff.txt") == tariff.text(edited)
  expect io.read_text("fees/review.txt") == findings.report(Review(edited))
}

test "a gap stops the tariff and leaves the last one, but the review list names it" {
  run_as_written()
  Stdin.after(1s, "t2\rt")
  Stdin.after(2s, "rq")
  expect main() == 0
  expect Stdout.out.contains("The tariff wasn't exported. No band covers 1.00 to 1.99.")
  expect io.read_text("fees/tariff.txt") == tariff.text(pricing.sample())
  expect io.read_text("fees/review.txt").contains("No band covers 1.00 to 1.99.")
}

test "an export that fails says so" {
  run_as_written()
  Fs.denied = ["fees/tariff.txt"]
  Stdin.after(1s, "t")
  Stdin.after(2s, "q")
  expect main() == 0 and Stdout.out.contains("Can't export") and not Stdout.out.contains("Exported")
}
