// The last save, and printing and copying a table that can't be saved.
import file_details
import io
import json
import tasks
import ./keyboard { ctrl_c, raise_rate, set_band }
import ./main { Editor, add_space_to_table, editor_after_f, main_beside, saved_start }
import ./model
import ./money
import ./pricing { Pricing, sample }
import ./table_file { TableFile }

with main

test "Ctrl-C while typing drops that value, and saves the ones before it" {
  run_as_written()
  Stdin.after(1s, "2\r3{ctrl_c}")
  expect main.main() == 130 and saved_start() == 2
}

test "a table that can't be saved is printed at the end" {
  run_as_written()
  Fs.free_bytes = 0
  Stdin.after(1s, "2\r")
  Stdin.after(3s, "q")
  expect main.main() == 1
  expect Stdout.out.contains("Not saved") and Stdout.out.contains(`"from": 2.00`)
}

test "a tariff in force that can't be saved is printed at the end" {
  run_as_written()
  TableFile.new().save("fees", sample())
  Fs.free_bytes = 0
  Stdin.after(1s, "fq")
  expect main.main() == 1 and Stdout.out.contains(`"in_force": {`)
}

test "edits that are replaced after they were saved are printed at the end" {
  run_as_written()
  Stdin.after(1s, "2\r")
  Stdin.after(3s, each("q", ctrl_c))
  code = main_beside(() => {
    _ = tasks.sleep(2s)
    io.save("fees/table.json", "an older copy")
  })

  expect code == 1 and Stdout.out.contains(`"from": 2.00`)
  expect io.read_text("fees/table.json") == "an older copy"
}

test "edits that are removed after they were saved are saved again at the end" {
  run_as_written()
  Stdin.after(1s, "2\r")
  Stdin.after(3s, "q")
  code = main_beside(() => {
    _ = tasks.sleep(2s)
    io.remove_tree("fees")
  })

  expect code == 0 and saved_start() == 2
}

test "someone who only looked at the table quits cleanly, whatever has become of the file" {
  run_as_written()
  TableFile.new().save("fees", sample())
  Stdin.after(2s, "q")
  code = main_beside(() => {
    _ = tasks.sleep(1s)
    io.save("fees/table.json", "their work")
  })

  expect code == 0 and io.read_text("fees/table.json") == "their work"
}

const copy_notice = "Edits that couldn't be saved are in "

test "closing the terminal keeps a table that can't be saved, and the copy opens" {
  run_as_written()
  Stdin.after(1s, "f")
  Stdin.after(3s, set_band(1, :flat, "7"))
  Signals.after(5s, :hup)
  (_, older) = tasks.all(
    () => main.main(),
    () => {
      _ = tasks.sleep(2s)
      kept = io.read("fees/table.json")
      _ = tasks.sleep(2s)
      io.save("fees/table.json", kept)
      kept
    },
  )

  expect Signals.exit_signal == :hup and io.read("fees/table.json") == older
  expect io.list_names("fees") == ["table.json", "unsaved-1.json"]
  var editor = Editor()
  screen = editor.wait()
  expect screen.contains("1 1.00 50.00 0.50 ") and screen.contains("{copy_notice}unsaved-1.json.")
  expect not editor.press("z").contains(copy_notice)

  io.rename("fees/unsaved-1.json", "fees/table.json")
  editor = Editor()
  restored = editor.press("")
  expect restored.contains("Net GHS 327,750.00 (+260,000.00 from the tariff in force)")
  expect restored.contains("1 1.00 50.00 7.00 ") and not restored.contains("unsaved")
}

test "a copy takes the next number, however the run ends, and leaves the other files alone" {
  run_as_written()
  TableFile.new().save("fees", sample())
  io.save("fees/unsaved-2.json", "an earlier copy")
  theirs = "{io.read_text("fees/table.json")} "
  Stdin.after(2s, set_band(1, :flat, "7"))
  if each(true, false) { Stdin.after(3s, each("q", ctrl_c)) } else { Signals.after(3s, :term) }

  code = main_beside(() => {
    _ = tasks.sleep(1s)
    add_space_to_table()
  })

  expect code == 1 and Stdout.out.contains(`"flat": 7.00`)
  expect Stderr.bytes.contains("a copy is in fees/unsaved-3.json")
  expect json.decode_saved<Pricing>(io.read("fees/unsaved-3.json")).bands[0].flat == 7
  expect io.read_text("fees/table.json") == theirs
  expect io.read_text("fees/unsaved-2.json") == "an earlier copy"
  var reopened = Editor()
  expect reopened.press("").contains("{copy_notice}unsaved-3.json.")
}

test "the closing message says so if the copy can't be written either" {
  run_as_written()
  TableFile.new().save("fees", sample())
  Fs.free_bytes = 0
  Stdin.after(1s, "2\rq")
  expect main.main() == 1 and Stdout.out.contains(`"from": 2.00`)
  expect Stderr.bytes.contains("a copy couldn't be written either")
  expect io.list_names("fees") == ["table.json"]
}

test "a sample that can't be saved is printed, but isn't copied unless it's edited" {
  run_as_written()
  Stdin.after(2s, each("q", "2\ruq"))
  code = main_beside(() => {
    _ = tasks.sleep(100ms)
    Fs.write_file("fees/table.json", "their work".bytes)
  })

  expect code == 1 and Stdout.out.contains(`"from": 1.00`)
  expect io.list_names("fees") == ["table.json"] and not Stderr.bytes.contains("copy")
}

test "if a saved Y is undone and that can't be saved, the real tariff is in the copy" {
  var editor = editor_after_f()
  _ = editor.press(raise_rate)
  _ = editor.wait()
  editor = Editor()
  opened = editor.pricing()
  _ = editor.press("fY")
  _ = editor.wait()
  add_space_to_table()
  _ = editor.press("u")
  expect not editor.close()
  expect json.decode_saved<Pricing>(io.read("fees/unsaved-1.json")) == opened
}

test "a folder that can't be listed still opens, and says that it may hold a copy" {
  run_as_written()
  TableFile.new().save("fees", sample())
  file_details.chmod("fees", 0o300)
  var editor = Editor()
  expect editor.press("").contains("Can't look for unsaved edits")
}

test "a save that's stuck behind another program's is shown, and doesn't stop the copy" {
  run_as_written()
  TableFile.new().save("fees", sample())
  Stdin.after(1s, "2\r")
  Signals.after(6s, :hup)
  _ = main_beside(() => io.update("fees/table.json", _ => {
    _ = tasks.sleep(5s)
    expect Stdout.out.contains("Not saved")
    _ = tasks.sleep(5s)  // This is how long it has to stop, after the signal.
    expect Fs.files.has("fees/unsaved-1.json")
    copy "their work".bytes
  }))
}

type Happening = edit_flat | undo | change_table | remove_table | deny_table | add_copy(u8)
type RunEnd = quit | ctrl_c | end_of_input | hang_up | terminate

// Band 1's Flat in a file, if it holds a table.
fn flat_in(path: Str) -> money.Cedis? {
  table_there = json.decode_saved<Pricing>(try Fs.files.get(path)) catch _ { return none }
  table_there.bands[0].flat
}

// Each comes just before its second. Returns whether an edit was ever saved, and the files.
fn disturb_files(happenings: [Happening]) -> (Bool, Map<Text, List<u8>>) {
  var has_saved_edit = false
  _ = tasks.sleep(900ms)
  for happening in happenings {
    match happening {
      :edit_flat | :undo => {}
      :change_table => Fs.write_file("fees/table.json", "their work".bytes)
      :remove_table => if Fs.denied.is_empty() { io.remove("fees/table.json") }
      :deny_table => Fs.denied = ["fees/table.json"]
      :add_copy(number) => io.save("fees/unsaved-{number}.json", "an earlier copy")
    }

    _ = tasks.sleep(1s)
    if flat_in("fees/table.json") is some(flat) and flat != 0.01 { has_saved_edit = true }
  }

  (has_saved_edit, Fs.files)
}

test "whatever happens to its file and however the run ends, an edited table is in the folder" (
  happenings: [Happening; 6],
  run_end: RunEnd,
) {
  run_as_written()
  TableFile.new().save("fees", model.awkward_table())
  var flats: List<money.Cedis> = [0.01]
  for at, happening in happenings {
    if happening is :edit_flat {
      Stdin.after(1s * (at + 1), set_band(1, :flat, "{at + 1}"))
      flats.push(money.Cedis(at + 1))
    } else if happening is :undo {
      Stdin.after(1s * (at + 1), "u")
      flats.truncate(max(flats.size - 1, 1))
    }
  }

  match run_end {
    :quit => Stdin.after(8s, "q")
    :ctrl_c => Stdin.after(8s, ctrl_c)
    :end_of_input => {
      Stdin.after(8s, "z")
      Stdin.stays_open = false
    }
    :hang_up => Signals.after(8s, :hup)
    :terminate => Signals.after(8s, :term)
  }

  (code, (has_saved_edit, before)) = tasks.all(() => main.main(), () => disturb_files(happenings))
  highest =
    happenings.map(happening => if happening is :add_copy(n) { Int(n) } else { 0 }).max() else 0
  (is_edited, next_copy) = (flats.size > 1, "fees/unsaved-{highest + 1}.json")
  expect not is_edited
    or flat_in(if code == 1 { next_copy } else { "fees/table.json" }) == flats.last()

  // An undo is an edit too, once what it undoes has been saved.
  expect flat_in(next_copy)
    == if code == 1 and (is_edited or has_saved_edit) { flats.last() } else { none }
  for path, contents in Fs.files {
    expect path == next_copy
      or before.get(path) == contents
      or (path == "fees/table.json" and code != 1)
  }
}
