// Sums of money and percentages, and how they're rounded and shown.

// One unit is a pesewa, so a sum is always a whole number of them.
pub type Cedis = Decimal(2)

// A sum that staff can enter. The limit keeps fees far from overflowing.
pub type Amount = Cedis where 0 <= it <= 1_000_000

// What a fee can be rounded up to a multiple of, so that agents need no smaller change.
pub type Step = Cedis where it == 0.05 or it == 0.1, "a Step has to be 0.05 or 0.10"

pub type Hundredths = Decimal(2)
pub type Percent = Hundredths where 0 <= it <= 100

pub const pesewa: Cedis = 0.01

// The number of a Percent's units in 100%.
pub const whole_rate = 10_000

// Returns `rate` percent of `amount`, to the nearest pesewa. Half a pesewa rounds up.
pub fn share(amount: Amount, rate: Percent) -> Amount {
  claim -5_000 < result.units * 10_000 - amount.units * rate.units <= 5_000

  Cedis.units((amount.units * rate.units + whole_rate / 2) / whole_rate)
}

// As in 1,250.50.
pub fn show(sum: Cedis) -> Text { sum.text().with_commas() }

// As in 1.00 to 50.00, or just 1.00 if the two are the same.
pub fn show_range(from: Cedis, to: Cedis) -> Text {
  if from == to { show(from) } else { "{show(from)} to {show(to)}" }
}

// Shows a total that may be too large for Cedis.
pub fn show_total(pesewas: i128) -> Text {
  sign = if pesewas < 0 { "-" } else { "" }
  "{sign}{pesewas.abs() / 100}.{Int(pesewas.abs() % 100).zero_pad(2)}".with_commas()
}

// As in +1,250.50. It has no sign if it's 0.
pub fn show_change(pesewas: i128) -> Text {
  "{if pesewas > 0 { "+" } else { "" }}{show_total(pesewas)}"
}

// As in 0.75%.
pub fn show_rate(rate: Percent) -> Text { "{rate.text().without_trailing_zeros()}%" }
