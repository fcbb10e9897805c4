import system { FakeDisk }
import tasks
import ./in_force { InForce }
import ./model
import ./pricing { sample }

with Fs, Disk, FileInfo, FileControl = FakeDisk.new()

fn counting(count: pricing.Count) -> Pricing {
  var changed = sample()
  changed.payments[0].count = count
  changed
}

fn saved() -> Pricing? { TableFile.new().load("fees") }

test "any table reads back as it was saved" (pricing: Pricing) {
  run_as_written()
  TableFile.new().save("fees", pricing)
  expect saved() == pricing
}

test "a file with a value that the editor would refuse isn't loaded" {
  (good, bad) = each(
    (`"to":50.00`, `"to":0.50`),
    (`"flat":0.50`, `"flat":0.505`),
    (`"flat":0.50`, `"flatt":0.50`),
    (`"flat":0.50`, `"flat":0.50,"step":0`),
    (`"flat":0.50`, `"flat":0.50,"step":0.07`),
    (`"flat":0.50`, `"flat":0.50,"step":0.20`),
    (`"smallest":1.00`, `"smallest":0`),
    (`"check_up_to":2000`, `"check_up_to":10001`),
  )
  Fs.files["fees/table.json"] = json.encode(sample()).replace(good, bad).into_bytes()
  expect saved() fails json.Error { .. }
}

test "a table from before there was a tariff in force has none, and is saved without one" {
  older = `{"limits":{"smallest":1.00,"largest":9.00,"check_up_to":5,"easy_saving":0.50},`
    + `"bands":[{"from":1.00,"to":9.00,"flat":0.50,"rate":0.00,"agent_flat":0.00,"agent_rate":0.00}],`
    + `"payments":[]}`
  Fs.files["fees/table.json"] = copy older.bytes
  expect saved() is some(pricing) and pricing.in_force is none and json.encode(pricing) == older
}

test "a tariff in force is loaded exactly when it has no gap or overlap" (seed: Int) {
  run_as_written()
  kept = model.small_table(seed)
  (smallest, largest, bands) = (kept.limits.smallest, kept.limits.largest, kept.bands)
  in_force = "\{\"smallest\":{smallest},\"largest\":{largest},\"bands\":{json.encode(bands)}}"
  Fs.files["fees/table.json"] =
    "{json.encode(sample()).trim_suffix("}")},\"in_force\":{in_force}}".into_bytes()
  if not model.is_covered(kept) {
    expect saved() fails json.Error { .. }
    return
  }

  expected = Pricing { ..sample(), in_force: InForce { smallest, largest, bands } }
  expect saved() == expected
  TableFile.new().save("other", expected)
  expect TableFile.new().load("other") == expected
}

// Returns whether the save was accepted.
fn try_saving(take file: TableFile, count: pricing.Count) -> Bool {
  file.save("fees", counting(count)) catch ChangedElsewhere {} { return false }
  true
}

test "of two editors that save at once, one is refused and the other's work is kept" {
  var file = TableFile.new()
  file.save("fees", sample())
  (first, second) = tasks.all(() => try_saving(file, 1), () => try_saving(file, 2))
  expect first != second and saved() == counting(if first { 1 } else { 2 })
}

test "a save that fails at any step leaves a whole table, and the next one works" {
  var file = TableFile.new()
  Fs.failing_changes = [each(0..20)]
  for count in 1..=2 {
    file.save("fees", counting(count)) catch io.Error(_) {}
  }

  expect saved() == counting(1) or saved() == counting(2)
  Fs.failing_changes = []
  file.save("fees", counting(3))
  expect saved() == counting(3)
}

test "a power cut leaves the old table or the new one" {
  var file = TableFile.new()
  file.save("fees", counting(1))
  Disk.power_loss_after = each(0..20)
  file.save("fees", counting(2)) catch io.Error(_) {}
  Disk.restart(each(0..10))
  expect saved() == counting(1) or saved() == counting(2)
}

test "a save that was refused doesn't make another editor's table mine to overwrite" {
  var mine = TableFile.new()
  mine.save("fees", sample())
  var theirs = copy mine
  theirs.save("fees", counting(1))
  expect mine.save("fees", counting(2)) fails ChangedElsewhere {}

  // They make the change that I couldn't save, and I undo mine.
  theirs.save("fees", counting(2))
  expect mine.save("fees", sample()) fails ChangedElsewhere {}
  expect saved() == counting(2)
}

test "an older table that someone has put back isn't overwritten" {
  var file = TableFile.new()
  file.save("fees", counting(1))
  backup = io.read("fees/table.json")
  file.save("fees", counting(2))
  io.save("fees/table.json", backup)
  expect file.save("fees", counting(3)) fails ChangedElsewhere {}
  expect saved() == counting(1)
}
