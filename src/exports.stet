// Writes the tariff, the review list and the comparison into the user's folder. Each returns what
// to tell the user.
import io
import ./app { Notice }
import ./changes
import ./comparison
import ./coverage
import ./findings
import ./pricing { Pricing }
import ./review { Review }
import ./table_file { ChangedElsewhere, TableFile }
import ./tariff

pub fn write_tariff(folder: Path, file: TableFile, pricing: Pricing) -> Notice {
  claim before write(_, _, _) { TableFile.check_unchanged(file, folder) returned _ }
  claim if not coverage.is_covered_once(pricing) { write never called }
  claim TableFile.check_unchanged called
  claim if coverage.is_covered_once(pricing) {
    after TableFile.check_unchanged(_, _) returned _ { write called }
  }

  claim before write(into, name, contents) {
    into == folder and name == "tariff.txt" and contents == tariff.text(pricing)
  }

  claim (result is :done(_)) == (io.save returned _)
  claim never uses files except [TableFile.check_unchanged, write]

  if refusal_if_stale(folder, file) is some(refusal) { return refusal }
  text = tariff.text(pricing) catch fault {
    return :refused("The tariff wasn't exported. {findings.of_fault(fault.first).text}")
  }

  write(folder, "tariff.txt", text)
}

// A table that has gaps or overlaps can be reviewed too, and the list names them.
pub fn write_review(folder: Path, file: TableFile, review: Review) -> Notice {
  claim before write(_, _, _) { TableFile.check_unchanged(file, folder) returned _ }
  claim TableFile.check_unchanged called
  claim after TableFile.check_unchanged(_, _) returned _ { write called }
  claim before write(into, name, contents) {
    into == folder and name == "review.txt" and contents == findings.report(review)
  }

  claim (result is :done(_)) == (io.save returned _)
  claim never uses files except [TableFile.check_unchanged, write]

  if refusal_if_stale(folder, file) is some(refusal) { return refusal }
  write(folder, "review.txt", findings.report(review))
}

// This too is written despite gaps and overlaps.
pub fn write_changes(folder: Path, file: TableFile, review: Review) -> Notice {
  claim before write(_, _, _) { TableFile.check_unchanged(file, folder) returned _ }
  claim TableFile.check_unchanged called
  claim if review.pricing.in_force is not none {
    after TableFile.check_unchanged(_, _) returned _ { write called }
  }

  claim before write(into, name, contents) {
    into == folder
      and name == "changes.txt"
      and comparison.of(review) is some(found)
      and contents == changes.report(found)
  }

  claim (result is :done(_)) == (io.save returned _)
  claim never uses files except [TableFile.check_unchanged, write]

  if refusal_if_stale(folder, file) is some(refusal) { return refusal }
  found = comparison.of(review) else return :refused(app.nothing_in_force)
  write(folder, "changes.txt", changes.report(found))
}

// The exports that are there may be of a newer table than this editor's.
fn refusal_if_stale(folder: Path, file: TableFile) -> Notice? {
  file.check_unchanged(folder) catch e {
    return :refused(match e {
      ChangedElsewhere(_) =>
        "Not exported: something else has changed table.json. Quit and open it again."
      io.Error(failure) => "Not exported: table.json can't be read: {failure}"
    })
  }

  none
}

fn write(folder: Path, name: Str, text: Str) -> Notice {
  claim before io.save(_, contents, _) { contents == text }
  claim never uses files except [io.make_folders, io.save]

  path: Path = "{folder}/{name}"
  {
    io.make_folders(folder)
    io.save(path, text)
  } catch e {
    return :refused("Can't export: {e}")
  }

  :done("Exported {path.display()}")
}
