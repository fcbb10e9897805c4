import random
import ./pricing { sample }

fn every_cell(row: Size) -> List<Cell> {
  LimitField.all.map(field => Cell.limit(field))
    + BandField.all.map(field => Cell.band(row, field))
    + PaymentField.all.map(field => Cell.payment(row, field))
}

test "typing what a cell shows changes nothing" {
  var pricing = sample()
  for cell in every_cell(each(0..5)) { cell.set(edit pricing, cell.text(pricing)) }
  expect pricing == sample()
}

test "a value goes into its own cell and no other" {
  for cell in every_cell(1) {
    var pricing = sample()
    if cell is :band(_, :step) {
      cell.set(edit pricing, ".05")
      expect cell.text(pricing) == "0.05"
    } else {
      cell.set(edit pricing, "77")
      expect cell.text(pricing) is "77" | "77.00" | "77%"
    }

    expect every_cell(1).filter(other => other.text(pricing) != other.text(sample())) == [cell]
  }
}

test "an empty cap is no cap" {
  var pricing = sample()
  Cell.band(4, :cap).set(edit pricing, "")
  expect pricing.bands[4].cap is none
}

test "a Step is typed like any other sum, and an empty one is none" {
  var pricing = sample()
  Cell.band(1, :step).set(edit pricing, each(".1", "0.10", " 0.1 ", "1e-1"))
  expect pricing.bands[1].step == 0.1
  Cell.band(1, :step).set(edit pricing, each("", " "))
  expect pricing == sample()
}

test "any other Step is refused in the same words" {
  var pricing = sample()
  typed = each("0", "0.02", "0.07", "0.20", "5", "-0.05", "0.100", "5%", ",05", "2000000")
  expect Cell.band(1, :step).set(edit pricing, typed) fails Refusal {
    message: "Type 0.05 or 0.10, or leave it empty.",
  }

  expect pricing == sample()
}

test "a value at the end of its range is accepted" {
  (cell, typed, shown) = each(
    (Cell.band(1, :from), "250", "250.00"),
    (Cell.band(1, :to), "50.01", "50.01"),
    (Cell.band(1, :flat), "1000000", "1,000,000.00"),
    (Cell.band(1, :rate), "100", "100%"),
    (Cell.band(1, :cap), "0", "0.00"),
    (Cell.limit(:smallest), ".01", "0.01"),
    (Cell.limit(:largest), "1", "1.00"),
    (Cell.limit(:check_up_to), "1", "1"),
    (Cell.limit(:check_up_to), "10000", "10,000"),
    (Cell.payment(0, :count), "0", "0"),
    (Cell.payment(0, :count), "1000000000", "1,000,000,000"),
  )
  var pricing = sample()
  cell.set(edit pricing, typed)
  expect cell.text(pricing) == shown
}

test "a value that doesn't fit is refused" {
  (cell, typed) = each(
    (Cell.band(1, :from), "250.01"),
    (Cell.band(1, :to), "50"),
    (Cell.band(1, :flat), ""),
    (Cell.band(1, :rate), "101"),
    (Cell.limit(:smallest), "0"),
    (Cell.limit(:largest), "0.99"),
    (Cell.limit(:check_up_to), "10001"),
    (Cell.payment(0, :count), "-1"),
  )
  var pricing = sample()
  expect cell.set(edit pricing, typed) fails Refusal { .. }
  expect pricing == sample()
}

// Writes `digits` with a point before the last `decimals` of them.
fn with_point(digits: Str, decimals: Size) -> Text {
  padded = digits.pad_start(decimals + 1, '0')
  "{padded[..padded.size - decimals]}.{padded[padded.size - decimals..]}"
}

// The table after this is typed, or why it's refused.
fn outcome(cell: Cell, typed: Str) -> (Pricing, Text?) {
  var pricing = sample()
  cell.set(edit pricing, typed) catch refusal { return (pricing, refusal.message) }
  (pricing, none)
}

test "in every cell, a number with an exponent does what its value does, written plainly" (
  seed: Int,
) {
  var rng = random.new(seed)
  for _ in 0..20 {
    (digits, decimals) = ("{rng.below(Int(10).pow(rng.between(1, 11)))}", rng.below(5))
    sign = ["", "", "+", "-"][rng.below(4)]
    plain = "{sign}{with_point(digits, decimals).without_trailing_zeros()}"

    // The same value, with more zeros, and the point somewhere else.
    (zeros, shown) = ([0, 1, 3, 1_200][rng.below(4)], [0, 1, 2, 7, 1_500][rng.below(5)])
    number = with_point("{digits}{"0".repeat(zeros)}", shown).trim_suffix(".")
    power = shown - zeros - decimals
    marker = ["e", "E"][rng.below(2)] + if power < 0 { "-" } else { ["", "+"][rng.below(2)] }
    typed = "{sign}{number}{marker}{power.abs().zero_pad(rng.below(6))}"
    for cell in every_cell(1) { expect outcome(cell, typed) == outcome(cell, plain) }
  }
}
