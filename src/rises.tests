import ./model
import ./money { Hundredths }

fn charging(flat: Amount, rate: money.Percent, cap: Amount? = none) -> Band {
  Band { from: 0, to: 1_000_000, flat, rate, cap }
}

test "rounding can make the steepest rise start below the top of the range" {
  expect steepest(charging(1, 1), charging(1, 1.5), 500.01, 1_000) == 998.34
}

test "the steepest may be where either band reaches its cap" {
  (before, after) = (charging(0, 0.75, 5_000), charging(2, 0.74, 6_000))
  expect steepest(before, after, 1, 1_000_000) == 810_539.87
  expect steepest(after, before, 1, 1_000_000) == 666_600.67
}

test "of amounts that rise as much, it's the lowest" {
  expect steepest(charging(0, 0.75), charging(2, 0.75), 1, 1_000_000) == 1
  expect steepest(charging(0, 0.75), charging(0, 0.75), 7, each(7, 1_000_000)) == 7
}

// Its cap is reached near `capped_at` pesewas.
fn drawn_band(flat: u8, rate: Int, capped_at: Int?) -> Band {
  cap = capped_at.map(pesewas => Cedis.units(model.charge(pesewas, flat, rate, none)))
  charging(Cedis.units(flat), Hundredths.units(rate), cap)
}

// The rates are close, so that rounding matters, and most ranges are several periods long.
test "it agrees with trying every pesewa" (
  start: u16,
  periods: u8,
  extra: u8,
  rate: u8,
  changes: [u8; 2],
  flats: [u8; 2],
  caps: [u8?; 2],
) {
  (from, width) = (Int(start), Int(periods % 8) * 9_000 + extra)
  bands = List.filled_by(
    2,
    side => drawn_band(
      flats[side],
      Int(rate) + changes[side] % 4,
      caps[side].map(part => from + width * (part % 10) / 8),
    ),
  )

  var top = from, most = Int.min_value()
  for pesewas in from..=from + width {
    rise = model.fee_in(bands[1], pesewas) - model.fee_in(bands[0], pesewas)
    if rise > most { (top, most) = (pesewas, rise) }
  }

  expect steepest(bands[0], bands[1], Cedis.units(from), Cedis.units(from + width)).units == top
}
