// Saving while the editor runs, and showing a save that fails.
import io
import random
import tasks
import ./changes
import ./keyboard { ctrl_c, down, end, paste, set_band }
import ./main { Editor, add_space_to_table, editor_after_f, main_beside, saved_start }
import ./model
import ./pricing { Limits, Pricing, sample }
import ./table_file { TableFile }
import ./view { Columns, Display, draw_key }

with main

test "an edit is saved while the editor runs, and is there next time" {
  run_as_written()
  Stdin.after(1s, "2\r")
  Stdin.after(5s, "q")
  _ = tasks.all(
    () => main.main(),
    () => {
      _ = tasks.sleep(2s)
      expect saved_start() == 2
    },
  )

  Stdin.after(1s, "q")
  expect main.main() == 0 and saved_start() == 2
}

test "an edit is saved while the list of splits is open, and while keys keep coming" {
  run_as_written()
  Stdin.after(1s, each("2\r", "2\rs"))
  for tenth in 11..30 { Stdin.after(100ms * tenth, down) }
  Stdin.after(4s, ctrl_c)
  _ = main_beside(() => {
    _ = tasks.sleep(2s)
    expect saved_start() == 2
  })
}

test "a failed save is tried again without a key being pressed" {
  run_as_written()
  Fs.free_bytes = 0
  Stdin.after(1s, "2\r")
  Stdin.after(4s, "q")
  code = main_beside(() => {
    _ = tasks.sleep(2s)
    Fs.free_bytes = 1_000_000
    _ = tasks.sleep(1s)
    expect saved_start() == 2
  })

  expect code == 0 and Log.lines.is_empty()
}

test "an undo is saved, at whichever step the save before it failed" {
  run_as_written()
  TableFile.new().save("fees", sample())
  var editor = Editor()
  _ = editor.press("d")
  step = each(0..12)
  Fs.failing_changes = [step]
  screen = editor.wait()
  if step == 0 { expect screen.contains("Not saved") }
  Fs.failing_changes = []
  _ = editor.press("u")
  expect editor.close() and saved_start() == 1
}

test "if someone else changes the file, theirs is kept, and mine is printed but not exported" {
  run_as_written()
  Stdin.after(2s, set_band(1, :flat, ".77"))
  Stdin.after(3s, "tq")
  code = main_beside(() => {
    _ = tasks.sleep(1s)
    io.save("fees/table.json", "their work")
  })

  expect code == 1 and io.read_text("fees/table.json") == "their work"
  expect Stdout.out.contains("Not saved: something else has changed table.json")
  expect Stdout.out.contains(`"flat": 0.77`)
  expect not io.exists("fees/tariff.txt")
}

test "a failed save is shown on whichever screen is opened straight after the edit" {
  var editor = editor_after_f()
  _ = editor.wait()
  add_space_to_table()
  (key, heading) = each(
    ("s", "Cheaper in pieces"),
    ("c", changes.heading),
    ("f", "Replace the tariff in force"),
    ("b", "Go back to the tariff in force"),
  )
  _ = editor.press("{set_band(1, :flat, "7")}{key}")
  screen = editor.wait()
  expect screen.contains(heading)
  expect screen.contains("Not saved: something else has changed table.json since it was opened")
}

type Rows = Int where 24 <= it <= 40

test "whatever is pressed, a failed save is in sight, at 80 by 24 or more" (
  seed: Int,
  columns: Columns,
  rows: Rows,
) {
  set_time_limit(120s)
  kept = model.wide_tariff(seed)
  proposal = Pricing { ..kept, limits: Limits { ..kept.limits, smallest: kept.limits.largest } }
  var display = Display(model.with_in_force(proposal, kept), size: each((80, 24), (columns, rows)))
  var rng = random.new(seed)
  display.app.save_failure = "the disk is full"
  _ = display.press("")
  for _ in 0..60 {
    // These come from the view itself, so they lead to any screen that's added later.
    listened_for = display.session.active_events()
    if rng.chance(0.5) {
      display.session.send_event(listened_for[rng.below(listened_for.size)])
    } else {
      display.session.send_keys(draw_key(edit rng), uses_alt: false)
    }

    expect display.press("").text().contains("Not saved: the disk is full")
  }
}

test "a failed save is in sight on a crowded screen, however long its reason" {
  var display = Display(model.with_in_force(model.crowded_table(), model.awkward_table()))
  display.app.save_failure = "a/long/path/".repeat(each(1, 30, 340))
  keys = each("", "s", "s{end}", "c", "c{end}", "f", "b", "df", "{paste("9".repeat(3_000))}\r")
  screen = display.press(keys).text()
  expect screen.contains("Not saved:")
  expect display.app.mode is not :asking(_) or screen.contains("Capital Y")
}
