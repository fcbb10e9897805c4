import random
import ./model
import ./money { Hundredths }

fn charging(flat: Amount, rate: money.Percent, cap: Amount? = none) -> Band {
  Band { from: 0, to: 1_000_000, flat, rate, cap }
}

test "rounding can make the steepest rise start below the top of the range" {
  expect steepest(charging(1, 1), charging(1, 1.5), 500.01, 1_000) == 998.34
}

test "the steepest may be where either band reaches its cap" {
  (before, after) = (charging(0, 0.75, 5_000), charging(2, 0.74, 6_000))
  expect steepest(before, after, 1, 1_000_000) == 810_539.87
  expect steepest(after, before, 1, 1_000_000) == 666_600.67
}

test "of amounts that rise as much, it's the lowest" {
  expect steepest(charging(0, 0.75), charging(2, 0.75), 1, 1_000_000) == 1
  expect steepest(charging(0, 0.75), charging(0, 0.75), 7, each(7, 1_000_000)) == 7
}

// Its cap is reached near `capped_at` pesewas.
fn drawn_band(flat: u8, rate: Int, capped_at: Int?) -> Band {
  cap = capped_at.map(pesewas => Cedis.units(model.charge(pesewas, flat, rate, none)))
  charging(Cedis.units(flat), Hundredths.units(rate), cap)
}

// The rates are close, so that rounding matters, and most ranges are several periods long.
test "it agrees with trying every pesewa" (
  start: u16,
  periods: u8,
  extra: u8,
  rate: u8,
  changes: [u8; 2],
  flats: [u8; 2],
  caps: [u8?; 2],
) {
  (from, width) = (Int(start), Int(periods % 8) * 9_000 + extra)
  bands = List.filled_by(
    2,
    side => drawn_band(
      flats[side],
      Int(rate) + changes[side] % 4,
      caps[side].map(part => from + width * (part % 10) / 8),
    ),
  )

  expect_steepest(bands[0], bands[1], from, from + width)
}

fn expect_steepest(before: Band, after: Band, from: Int, to: Int) {
  var top = from, most = Int.min_value()
  for pesewas in from..=to {
    rise = model.fee_in(after, pesewas) - model.fee_in(before, pesewas)
    if rise > most { (top, most) = (pesewas, rise) }
  }

  expect steepest(before, after, Cedis.units(from), Cedis.units(to)).units == top
}

test "with a Step on either side, the steepest may be hundreds of cedis from either end" {
  plain = charging(0, 0.01)
  (fives, tens) = (Band { ..plain, step: 0.05 }, Band { ..plain, step: 0.1 })
  expect steepest(plain, tens, 150, 5_900) == 1_050 and steepest(tens, plain, 150, 5_900) == 950
  expect steepest(plain, fives, 150, 5_900) == 550 and steepest(fives, plain, 150, 5_900) == 450
}

test "with Steps, it agrees with trying every pesewa" (seed: Int) {
  var rng = random.new(seed)
  (from, width, rate) = (rng.below(100_000), rng.below(450_000), rng.below(4))
  steps: List<money.Step?> = [none, 0.05, 0.1]
  bands = List.filled_by(2, _ => {
    capped_at: Int? = if rng.chance(0.3) { from + rng.between(0, width) } else { none }
    band = drawn_band(u8(rng.below(20)), rate + Int(rng.chance(0.3)), capped_at)
    Band { ..band, step: steps[rng.below(3)] }
  })

  expect_steepest(bands[0], bands[1], from, from + width)
}
