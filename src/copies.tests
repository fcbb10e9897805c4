import system { FakeDisk }
import tasks
import ./model
import ./pricing { sample }
import ./table_file { TableFile }

with Fs, Disk, FileInfo, FileControl = FakeDisk.new()

fn name_of_new_copy() -> Text { keep("fees", sample()).display().trim_prefix("fees/") }

test "the first copy is unsaved-1.json, even if the folder has gone" {
  run_as_written()
  expect latest("fees") is none
  expect name_of_new_copy() == "unsaved-1.json" and latest("fees") == "unsaved-1.json"
}

test "any copy opens once it's renamed" (pricing: Pricing) {
  run_as_written()
  io.rename(keep("fees", pricing), "fees/table.json")
  expect TableFile.new().load("fees") == pricing
}

test "a copy's number is one more than the highest, however that's written" {
  run_as_written()
  (top, next) = each(
    ("10", "11"),
    ("012", "13"),
    ("9223372036854775807", "9223372036854775808"),
    ("99999999999999999999", "100000000000000000000"),
  )
  for number in ["2", top, "9"] { Fs.write_file("fees/unsaved-{number}.json", []) }
  expect latest("fees") == "unsaved-{top}.json" and name_of_new_copy() == "unsaved-{next}.json"
}

test "other names aren't copies" {
  run_as_written()
  name = each("unsaved-.json", "unsaved--5.json", "unsaved-5.json.bak", "my-unsaved-5.json")
  Fs.write_file("fees/{name}", [])
  expect latest("fees") is none and name_of_new_copy() == "unsaved-1.json"
}

test "two editors that close at once each get a copy of their own" {
  (mine, theirs) = tasks.all(() => keep("fees", sample()), () => keep("fees", model.steep_table()))
  expect io.read(mine) == table_file.contents_of(sample())
  expect io.read(theirs) == table_file.contents_of(model.steep_table())
  expect io.list_names("fees") == ["unsaved-1.json", "unsaved-2.json"]
}

test "whichever call fails, an earlier copy is left alone, and a new one is whole" {
  run_as_written()
  Fs.write_file("fees/unsaved-1.json", "an earlier copy".bytes)
  Fs.failing_calls = [each(0..30)]
  path = name_of_new_copy() catch _ { "" }
  expect Fs.files["fees/unsaved-1.json"] == "an earlier copy"
  if Fs.files.get("fees/unsaved-2.json") is some(written) {
    expect written == table_file.contents_of(sample())
  } else {
    expect path == ""
  }
}
