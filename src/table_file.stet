// Keeps the table in table.json, in the user's folder.
import file_details
import io
import json
import ./pricing { Pricing }

// How long a save waits for another editor's. After a signal, that has to leave time for a copy.
const longest_wait = 1s

pub type TableFile {
  // What this run may have left in the file: what it last read or saved, and then each save that
  // failed while writing, since one can fail after it has taken effect.
  known: List<List<u8>> = [],
}

pub type ChangedElsewhere {}

pub ChangedElsewhere is Shown {
  fn text(self) -> LogLine { "something else has changed table.json since it was opened" }
}

fn path_in(folder: Path) -> Path { "{folder}/table.json" }

// The table as it's saved or printed, without the last newline.
pub fn text_of(pricing: Pricing) -> Text { json.pretty(json.encode(pricing)) }

pub fn contents_of(pricing: Pricing) -> List<u8> { "{text_of(pricing)}\n".into_bytes() }

pub fn TableFile.new() -> TableFile { TableFile {} }

// Returns none if there's no table yet.
pub fn TableFile.load(edit self, folder: Path) -> Pricing? {
  contents = io.read(path_in(folder)) catch io.Error { reason: :missing, .. } { return none }
  pricing = json.decode_saved<Pricing>(contents)
  @known = [contents]
  pricing
}

// Fails if the file holds somebody else's work, or is there and can't be read.
pub fn TableFile.check_unchanged(self, folder: Path) {
  claim succeeds
    == (file_details.open_regular_file failed io.Error { reason: :missing, .. }
      or any io.File.read_all(_, _) returned contents { @known.has(contents) })
  claim never uses files except [files.read]

  // Reading a pipe would freeze the editor.
  opened = file_details.open_regular_file(path_in(folder)) catch io.Error { reason: :missing, .. } {
    return
  }

  if not @is_ours(opened.read_all()) { fail ChangedElsewhere {} }
}

fn TableFile.is_ours(self, contents: [u8]) -> Bool { @known.any(ours => ours == contents) }

// Fails, and leaves the file alone, if it holds somebody else's work.
pub fn TableFile.save(edit self, folder: Path, pricing: Pricing) {
  claim succeeds == (io.update returned _)

  contents = contents_of(pricing)
  io.make_folders(folder)
  io.update(path_in(folder), wait: longest_wait, current => {
    if current is some(bytes) and not @is_ours(bytes) { fail ChangedElsewhere {} }
    @known.push_unique(contents)
    contents
  })

  @known = [contents]
}
