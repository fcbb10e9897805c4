// What t, r and x write, and when they're refused.
import file_details
import json
import tasks
import ./keyboard { escape, set_band }
import ./main { Editor, main_beside }
import ./model
import ./pricing

with main

const raise_fee = set_band(2, :flat, "0.75")

test "t and r export the table as it has been edited" {
  run_as_written()
  Stdin.after(1s, "{set_band(1, :flat, ".1")}trq")
  var edited = pricing.sample()
  edited.bands[0].flat = 0.1
  expect main.main() == 0
  expect io.read_text("fees/tariff.txt") == tariff.text(edited)
  expect io.read_text("fees/review.txt") == findings.report(Review(edited))
}

test "a gap stops the tariff and leaves the last one, but the review list names it" {
  run_as_written()
  Stdin.after(1s, "t2\rt")
  Stdin.after(2s, "rq")
  expect main.main() == 0
  expect Stdout.out.contains("The tariff wasn't exported. No band covers 1.00 to 1.99.")
  expect io.read_text("fees/tariff.txt") == tariff.text(pricing.sample())
  expect io.read_text("fees/review.txt").contains("No band covers 1.00 to 1.99.")
}

test "an export that fails says so" {
  run_as_written()
  Fs.denied = ["fees/tariff.txt"]
  Stdin.after(1s, "t")
  Stdin.after(2s, "q")
  expect main.main() == 0
    and Stdout.out.contains("Can't export")
    and not Stdout.out.contains("Exported")
}

test "the other two exports are the same with a tariff in force as without" {
  run_as_written()
  var editor = Editor()
  _ = editor.press("f{raise_fee}tr")
  plain = Pricing { ..editor.pricing(), in_force: none }
  expect io.read_text("fees/tariff.txt") == tariff.text(plain)
  expect io.read_text("fees/review.txt") == findings.report(Review(plain))
}

test "with no tariff in force, b, c and x say so and write nothing, even after an export" {
  run_as_written()
  var editor = Editor()
  _ = editor.wait()
  _ = editor.press(each("", "t", "fu"))
  before = Fs.files
  expect editor.press(each("b", "c", "x"))
    .contains("There's no tariff in force. Press f to set one.")
  _ = editor.wait()
  expect Fs.files == before and not io.exists("fees/changes.txt")
}

test "x exports from the table or the comparison, but not from a value or the list of splits" {
  run_as_written()
  var editor = Editor()
  expect not editor.press(each("f2x{escape}", "fsxs")).contains("Exported")
    and not io.exists("fees/changes.txt")
  expect editor.press(each("x", "cx")).contains("Exported fees/changes.txt")
  expect io.read_text("fees/changes.txt").contains("No fee changes.")
}

test "an edit that isn't saved yet is exported, and so is a table whose file has gone" {
  run_as_written()
  var editor = Editor()
  _ = editor.wait()
  expect editor.press("{raise_fee}t").contains("Exported fees/tariff.txt")
  expect io.read_text("fees/tariff.txt").contains("0.75 + 1% of the amount")
  expect not io.read_text("fees/table.json").contains("0.75")
  _ = editor.wait()
  expect io.read_text("fees/table.json").contains("0.75")
  io.remove("fees/table.json")
  expect editor.press("t").contains("Exported fees/tariff.txt")
  expect editor.press("r").contains("Exported fees/review.txt")
}

test "a save that failed, at whichever step, doesn't stop an export" {
  run_as_written()
  var editor = Editor()
  _ = editor.wait()
  _ = editor.press(raise_fee)
  step = each(0..12)
  Fs.failing_changes = [step]
  screen = editor.wait()
  if step == 0 { expect screen.contains("Not saved") }
  Fs.failing_changes = []
  expect editor.press(each("t", "r")).contains("Exported")
}

const stale = "Not exported: something else has changed table.json. Quit and open it again."

test "nothing is exported while table.json is there and can't be read" {
  run_as_written()
  var editor = Editor()
  _ = editor.wait()
  Fs.denied = ["fees/table.json"]
  expect editor.press(each("t", "r", "x", "fx", "fcx"))
    .contains("Not exported: table.json can't be read")
  expect Fs.files.keys() == ["fees/table.json"]
}

test "nothing is exported if table.json has become a pipe" {
  run_as_written()
  var editor = Editor()
  io.make_folders("fees")
  file_details.make_pipe("fees/table.json", 0x180)
  expect editor.press(each("t", "r", "fx")).contains("Not exported: table.json can't be read")
}

// A second editor raises that fee, exports and quits. Returns the files that it leaves.
fn colleague_raises_fee() -> Map<Text, List<u8>> {
  var colleague = Editor()
  _ = colleague.press("{raise_fee}tr")
  expect colleague.close()
  expect io.read_text("fees/tariff.txt").contains("0.75 + 1% of the amount")
  Fs.files
}

// Runs the editor, in which the colleague's change comes after a second. Returns the exit code.
fn main_beside_colleague() -> u8 {
  (code, theirs) = tasks.all(
    () => main.main(),
    () => {
      _ = tasks.sleep(1s)
      colleague_raises_fee()
    },
  )

  // All that it may add is a copy of a table that it couldn't save.
  if code == 1 {
    expect Fs.files.swap_remove("fees/unsaved-1.json") is not none
  }

  expect Fs.files == theirs
  code
}

test "an editor that was left open doesn't export over a colleague's newer fees" {
  run_as_written()
  Stdin.after(2s, each("t", "r", "tr"))
  Stdin.after(3s, "q")
  expect main_beside_colleague() == 0 and Stdout.out.contains(stale)
  var reopened = Editor()
  expect reopened.press("").contains("2 50.01 250.00 0.75")
  expect reopened.press("t").contains("Exported fees/tariff.txt")
  expect reopened.press("r").contains("Exported fees/review.txt")
}

test "a colleague's change is the reason that's given, even if my table has a gap" {
  run_as_written()
  Stdin.after(2s, set_band(1, :to, "40"))
  Stdin.after(3s, each("t", "r", "tr"))
  Stdin.after(4s, "q")
  expect main_beside_colleague() == 1 and Stdout.out.contains(`"to": 40.00`)
  expect Stdout.out.contains("Not saved") and Stdout.out.contains(stale)
  expect not Stdout.out.contains("The tariff wasn't exported")
}

test "a colleague's tariff in force stops each export, and that's the reason though I have none" {
  run_as_written()
  var mine = Editor()
  _ = mine.wait()
  var colleague = Editor()
  _ = colleague.press("fx")
  expect colleague.close()
  theirs = Fs.files
  expect mine.press(each("x", "t", "r", "fcx")).contains(stale)
  expect theirs.has("fees/changes.txt") and Fs.files == theirs
}

table Export | key: Str | path: Str {
  tariff     | "t"      | "fees/tariff.txt"
  review     | "r"      | "fees/review.txt"
  changes    | "x"      | "fees/changes.txt"
}

type Who = Int where 0 <= it <= 1

type Event =
  | change_fee(Who)
  | change_fee_and_save(Who)
  | save(Who)
  | save_on_full_disk(Who)
  | reopen(Who)
  | export(Who, Export)
  | export_while_unreadable(Who, Export)
  | remove_table
  | replace_table

fn table_on_disk() -> List<u8>? { Fs.files.get("fees/table.json") }

// `seen` is what table.json held when this editor last read or saved it.
fn Editor.expect_export(edit self, export: Export, seen: List<u8>?) {
  (before, on_disk) = (Fs.files, table_on_disk())
  screen = @press(export.key)
  if not Fs.denied.is_empty() {
    expect screen.contains("Not exported: table.json can't be read") and Fs.files == before
  } else if on_disk is not none and on_disk != seen {
    expect screen.contains(stale) and Fs.files == before
  } else if export is :changes and @pricing().in_force is none {
    // An editor that opens after the table is removed starts from the sample.
    expect screen.contains("There's no tariff in force.") and Fs.files == before
  } else {
    review = Review(@pricing())
    text = match export {
      :tariff => tariff.text(review.pricing)
      :review => findings.report(review)
      :changes => changes.report(comparison.of(review) else panic("there's a tariff in force"))
    }

    expect screen.contains("Exported") and Fs.files[export.path] == text
  }
}

test "whatever two editors do, one exports unless the file isn't as it last saw it" (
  events: [Event; 12],
) {
  run_as_written()
  start = model.with_in_force(model.awkward_table(), model.awkward_table())
  TableFile.new().save("fees", start)
  var editors = [Editor(), Editor()], seen = [table_on_disk(), table_on_disk()]
  for at, event in events {
    if event is :change_fee(who) | :change_fee_and_save(who) {
      _ = editors[who].press(set_band(1, :flat, "{at + 1}"))
    }

    before = table_on_disk()
    if event is :reopen(who) { editors[who] = Editor() }
    match event {
      :change_fee(_) => {}
      :change_fee_and_save(who) | :save(who) | :reopen(who) => {
        _ = editors[who].wait()
        if event is :reopen(_) or table_on_disk() != before { seen[who] = table_on_disk() }
      }
      :save_on_full_disk(who) => {
        Fs.free_bytes = 0
        _ = editors[who].wait()
        Fs.free_bytes = 1_000_000
      }
      :export(who, export) => editors[who].expect_export(export, seen[who])
      :export_while_unreadable(who, export) => {
        if before is not none { Fs.denied = ["fees/table.json"] }
        editors[who].expect_export(export, seen[who])
        Fs.denied = []
      }
      :remove_table => io.remove("fees/table.json")
      :replace_table => io.save("fees/table.json", json.encode(start))
    }
  }
}
