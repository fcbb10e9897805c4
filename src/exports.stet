// Writes the tariff and the review list into the user's folder. Each returns what to tell the user.
import io
import ./app { Notice }
import ./coverage
import ./findings
import ./pricing { Pricing }
import ./review { Review }
import ./tariff

pub fn write_tariff(folder: Path, pricing: Pricing) -> Notice {
  claim if not coverage.is_covered_once(pricing) { write never called }
  claim if coverage.is_covered_once(pricing) { write called }
  claim before write(into, name, contents) {
    into == folder and name == "tariff.txt" and contents == tariff.text(pricing)
  }

  claim (result is :done(_)) == (io.save returned _)
  claim never uses files except [write]

  text = tariff.text(pricing) catch fault {
    return :refused("The tariff wasn't exported. {findings.of_fault(fault.first).text}")
  }

  write(folder, "tariff.txt", text)
}

// A table that has gaps or overlaps can be reviewed too, and the list names them.
pub fn write_review(folder: Path, review: Review) -> Notice {
  claim write called
  claim before write(into, name, contents) {
    into == folder and name == "review.txt" and contents == findings.report(review)
  }

  claim (result is :done(_)) == (io.save returned _)
  claim never uses files except [write]

  write(folder, "review.txt", findings.report(review))
}

fn write(folder: Path, name: Str, text: Str) -> Notice {
  claim before io.save(_, contents, _) { contents == text }
  claim never uses files except [io.make_folders, io.save]

  path: Path = "{folder}/{name}"
  {
    io.make_folders(folder)
    io.save(path, text)
  } catch e {
    return :refused("Can't export: {e}")
  }

  :done("Exported {path.display()}")
}
