// Reads figures back from the screen and the exports, as a person would, so that tests can check
// them against the model. Sums are in pesewas.
import extra/tui
import ./model
import ./pricing { Pricing }

// Returns what `text` has in place of each _ in `pattern`, or none if it doesn't fit.
pub fn blanks(text: Str, pattern: Str) -> List<Text>? {
  fixed = pattern.split('_').list()
  var rest: Str = try text.strip_prefix(fixed[0]), found = List<Text>()
  for words in fixed[1..] {
    if words.is_empty() { return found + [Text(rest)] }
    (blank, after) = rest.cut_text(words)
    found.push(blank)
    rest = try after
  }

  if rest.is_empty() { found } else { none }
}

// What a terminal of 80 by 24 shows after this output.
pub fn screen(output: [u8]) -> Text {
  var pane = tui.Pane.new(80, 24, 0)
  _ = pane.push(output)
  pane.frame(0).text()
}

// Leaves out borders, and has one space between words.
pub fn squeezed(line: Str) -> Text { line.replace("│", " ").words().list().join(" ") }

pub fn whole(text: Str) -> Int {
  text.replace(",", "").to_int() else panic("{text} isn't a whole number")
}

pub fn pesewas(text: Str) -> Int {
  expect text.cut('.').1?.size == 2
  whole(text.replace(".", ""))
}

pub fn hundredths(percent: Str) -> Int {
  (units, decimals) = percent.cut('.')
  whole("{units}{(decimals else "").pad_end(2, '0')}")
}

// The payments in pieces such as 2×500 + 20, in cedis.
pub fn payments(pieces: Str) -> List<Int> {
  var found = List<Int>()
  for part in pieces.split_text(" + ") {
    if blanks(part, "_×_") is some([times, cedis]) {
      found.grow_by(whole(times), whole(cedis))
    } else {
      found.push(whole(part))
    }
  }

  found
}

// What a customer saves by sending these pieces in place of `cedis`.
pub fn saving_from(pricing: Pricing, cedis: Int, pieces: Str) -> Int {
  expect payments(pieces).sum() == cedis
  expect payments(pieces).reversed().is_sorted()
  fee_for(pricing, cedis) - payments(pieces).sum(piece => fee_for(pricing, piece))
}

fn fee_for(pricing: Pricing, cedis: Int) -> Int {
  model.fee(pricing, cedis * 100) else panic("{cedis} can't be sent")
}
