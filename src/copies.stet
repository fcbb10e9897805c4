// Keeps tables that couldn't be saved in the user's folder, as unsaved-1.json, unsaved-2.json and
// so on. Only the user removes them.
import big { Nat }
import io
import ./pricing { Pricing }
import ./table_file

// The number isn't an Int, since anyone can name a file.
data Numbered { name: Text, number: Nat }

fn numbered(name: Str) -> Numbered? {
  digits = try (try name.strip_prefix("unsaved-")).strip_suffix(".json")
  Numbered { name, number: try Nat.parse_decimal(digits) }
}

fn highest(folder: Path) -> Numbered? {
  names = io.list_names(folder) catch io.Error { reason: :missing, .. } { return none }
  var found: Numbered? = none
  for next in names.filter_map(name => numbered(name)) {
    if found is none or (found is some(best) and next.number.compare(best.number) > 0) {
      found = next
    }
  }

  found
}

// Returns the name of the copy with the highest number, if there's any.
pub fn latest(folder: Path) -> Text? {
  claim never uses files except [files.read]

  highest(folder)?.name
}

// Writes a new copy, and returns its path.
pub fn keep(folder: Path, pricing: Pricing) -> Path {
  claim io.save_new called
  claim succeeds == (io.save_new returned _)
  claim before io.save_new(_, written, _) { written == table_file.contents_of(pricing) }

  // Nothing is replaced or removed.
  claim never uses files except [files.read, io.make_folders, io.save_new]

  // This is the table's last chance, so only the write itself may stop it.
  io.make_folders(folder) catch _ {}
  var number = (highest(folder) catch _ { none })?.number else Nat.zero()
  loop {
    number = number.add(Nat.from_u64(1))
    path: Path = "{folder}/unsaved-{number.decimal()}.json"

    // Another editor may have just taken that name.
    io.save_new(path, table_file.contents_of(pricing)) catch io.Error { reason: :exists, .. } {
      continue
    }

    return path
  }
}
