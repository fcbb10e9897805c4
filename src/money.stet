// Sums of money and percentages, and how they're rounded, typed and shown.

// One unit is a pesewa, so a sum is always a whole number of them.
pub type Cedis = Decimal(2)

// A sum that staff can enter. The limit keeps fees far from overflowing.
pub type Amount = Cedis where 0 <= it <= 1_000_000

// What a fee can be rounded up to a multiple of, so that agents need no smaller change.
pub type Step = Cedis where it == 0.05 or it == 0.1, "a Step has to be 0.05 or 0.10"

pub type Hundredths = Decimal(2)
pub type Percent = Hundredths where 0 <= it <= 100

type Whole = Decimal(0)

pub const pesewa: Cedis = 0.01

// The number of a Percent's units in 100%.
pub const whole_rate = 10_000

// Returns `rate` percent of `amount`, to the nearest pesewa. Half a pesewa rounds up.
pub fn share(amount: Amount, rate: Percent) -> Amount {
  claim -5_000 < result.units * 10_000 - amount.units * rate.units <= 5_000

  Cedis.units((amount.units * rate.units + whole_rate / 2) / whole_rate)
}

// As in 1,250.50.
pub fn show(sum: Cedis) -> Text { sum.text().with_commas() }

// Shows a total that may be too large for Cedis.
pub fn show_total(pesewas: i128) -> Text {
  sign = if pesewas < 0 { "-" } else { "" }
  "{sign}{pesewas.abs() / 100}.{Int(pesewas.abs() % 100).zero_pad(2)}".with_commas()
}

// As in +1,250.50. It has no sign if it's 0.
pub fn show_change(pesewas: i128) -> Text {
  "{if pesewas > 0 { "+" } else { "" }}{show_total(pesewas)}"
}

// As in 0.75%.
pub fn show_rate(rate: Percent) -> Text { "{rate.text().without_trailing_zeros()}%" }

// Reads a number such as 1250.5, 1,250.50 or .5. A comma has to separate thousands, so that 1,5
// isn't taken for 15, nor 0,500 for 500.
fn read_number<D: Decimal>(typed: Str) -> D? {
  text = typed.trim()
  digits = text.replace(",", "")
  if digits != text and (digits.with_commas() != text or text[0] is not '1'..='9') { return none }

  // Even zeros count as decimals, since 1.500 may have been meant as 1,500.
  if digits.cut('.') is (_, some(decimals)) and decimals.size > 2 { return none }
  D.read(digits)
}

pub fn read_amount(typed: Str) -> Amount? { Amount.of(try read_number<Cedis>(typed)) }

pub fn read_step(typed: Str) -> Step? { Step.of(try read_number<Cedis>(typed)) }

pub fn read_rate(typed: Str) -> Percent? {
  Percent.of(try read_number<Hundredths>(typed.trim().trim_suffix("%")))
}

pub fn read_whole(typed: Str) -> Int? { (try read_number<Whole>(typed)).units }
