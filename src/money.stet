// Sums of money and percentages, and how they're rounded, typed and shown.

// One unit is a pesewa, so a sum is always a whole number of them.
pub type Cedis = Decimal(2)

// A sum that staff can enter. The limit keeps fees far from overflowing.
pub type Amount = Cedis where 0 <= it <= 1_000_000

// What a fee can be rounded up to a multiple of, so that agents need no smaller change.
pub type Step = Cedis where it == 0.05 or it == 0.1, "a Step has to be 0.05 or 0.10"

pub type Hundredths = Decimal(2)
pub type Percent = Hundredths where 0 <= it <= 100

type Whole = Decimal(0)

pub const pesewa: Cedis = 0.01

// The number of a Percent's units in 100%.
pub const whole_rate = 10_000

// Returns `rate` percent of `amount`, to the nearest pesewa. Half a pesewa rounds up.
pub fn share(amount: Amount, rate: Percent) -> Amount {
  claim -5_000 < result.units * 10_000 - amount.units * rate.units <= 5_000

  Cedis.units((amount.units * rate.units + whole_rate / 2) / whole_rate)
}

// As in 1,250.50.
pub fn show(sum: Cedis) -> Text { sum.text().with_commas() }

// As in 1.00 to 50.00, or just 1.00 if the two are the same.
pub fn show_range(from: Cedis, to: Cedis) -> Text {
  if from == to { show(from) } else { "{show(from)} to {show(to)}" }
}

// Shows a total that may be too large for Cedis.
pub fn show_total(pesewas: i128) -> Text {
  sign = if pesewas < 0 { "-" } else { "" }
  "{sign}{pesewas.abs() / 100}.{Int(pesewas.abs() % 100).zero_pad(2)}".with_commas()
}

// As in +1,250.50. It has no sign if it's 0.
pub fn show_change(pesewas: i128) -> Text {
  "{if pesewas > 0 { "+" } else { "" }}{show_total(pesewas)}"
}

// As in 0.75%.
pub fn show_rate(rate: Percent) -> Text { "{rate.text().without_trailing_zeros()}%" }

const exponent_marks = ascii_set("eE")

// Reads a number such as 1250.5, 1,250.50, .5 or 1.25E+03. A comma has to separate thousands, so
// that 1,5 isn't taken for 15, nor 0,500 for 500.
fn read_number<D: Decimal>(typed: Str) -> D? {
  text = typed.trim()
  digits = text.replace(",", "")
  if digits != text and (digits.with_commas() != text or text[0] is not '1'..='9') { return none }
  if digits.split_in(exponent_marks) is [number, exponent] {
    return D.read(try shortened(number, exponent))
  }

  // Even zeros count as decimals, since 1.500 may have been meant as 1,500.
  if digits.cut('.') is (_, some(decimals)) and decimals.size > 2 { return none }
  D.read(digits)
}

// Writes the same value with no point or spare zeros, so 1.50 and +0003 give 15e2. `Decimal.read`
// takes at most three digits in an exponent, and this has no more if any cell can hold the value.
fn shortened(number: Str, exponent: Str) -> Text? {
  (whole, decimals) = number.cut('.')
  digits = "{whole}{decimals else ""}"
  if not is_integer(digits) or not is_integer(exponent) { return none }
  if decimals is some(after) and not after.bytes.all(byte => byte.is_digit()) { return none }
  significant = digits.trim_end_chars("0")
  if significant is "" | "+" | "-" { return "0" }
  "{significant}e{try (try exponent.to_int()).checked_add(whole.size - significant.size)}"
}

// Whether it's digits, with or without a sign.
fn is_integer(text: Str) -> Bool {
  digits = text.strip_prefix("+") else text.trim_prefix("-")
  not digits.is_empty() and digits.bytes.all(byte => byte.is_digit())
}

pub fn read_amount(typed: Str) -> Amount? { Amount.of(try read_number<Cedis>(typed)) }

pub fn read_step(typed: Str) -> Step? { Step.of(try read_number<Cedis>(typed)) }

pub fn read_rate(typed: Str) -> Percent? {
  Percent.of(try read_number<Hundredths>(typed.trim().trim_suffix("%")))
}

pub fn read_whole(typed: Str) -> Int? { (try read_number<Whole>(typed)).units }
