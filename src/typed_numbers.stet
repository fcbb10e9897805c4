// Reads the numbers that staff type or paste. Each function returns none for one that would have to
// be guessed at or rounded, or is out of range.
import ./money { Amount, Cedis, Hundredths, Percent, Step }

type Whole = Decimal(0)

pub fn read_amount(typed: Str) -> Amount? { Amount.of(try read_number<Cedis>(typed)) }

pub fn read_step(typed: Str) -> Step? { Step.of(try read_number<Cedis>(typed)) }

pub fn read_rate(typed: Str) -> Percent? {
  Percent.of(try read_number<Hundredths>(typed.trim().trim_suffix("%")))
}

pub fn read_whole(typed: Str) -> Int? { (try read_number<Whole>(typed)).units }

const exponent_marks = ascii_set("eE")

// Reads a number such as 1250.5, 1,250.50, .5 or 1.25E+03. A comma has to separate thousands, so
// that 1,5 isn't taken for 15, nor 0,500 for 500.
fn read_number<D: Decimal>(typed: Str) -> D? {
  text = typed.trim()
  digits = text.replace(",", "")
  if digits != text and (digits.with_commas() != text or text[0] is not '1'..='9') { return none }
  if digits.split_in(exponent_marks) is [number, exponent] {
    return D.read(try shortened(number, exponent))
  }

  // Even zeros count as decimals, since 1.500 may have been meant as 1,500.
  if digits.cut('.') is (_, some(decimals)) and decimals.size > 2 { return none }
  D.read(digits)
}

// Writes the same value with no point or spare zeros, so 1.50 and +0003 give 15e2. `Decimal.read`
// takes at most three digits in an exponent, and this has no more if any cell can hold the value.
fn shortened(number: Str, exponent: Str) -> Text? {
  (whole, decimals) = number.cut('.')
  digits = "{whole}{decimals else ""}"
  if not is_integer(digits) or not is_integer(exponent) { return none }
  if decimals is some(after) and not after.bytes.all(byte => byte.is_digit()) { return none }
  significant = digits.trim_end_chars("0")
  if significant is "" | "+" | "-" { return "0" }
  "{significant}e{try (try exponent.to_int()).checked_add(whole.size - significant.size)}"
}

// Whether it's digits, with or without a sign.
fn is_integer(text: Str) -> Bool {
  digits = text.strip_prefix("+") else text.trim_prefix("-")
  not digits.is_empty() and digits.bytes.all(byte => byte.is_digit())
}
