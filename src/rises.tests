import ./model
import ./money { Hundredths, Step }

fn charging(flat: Amount, rate: money.Percent, cap: Amount? = none) -> Band {
  Band { from: 0, to: 1_000_000, flat, rate, cap }
}

test "rounding can make the steepest rise start below the top of the range" {
  expect steepest(charging(1, 1), charging(1, 1.5), 500.01, 1_000) == 998.34
}

test "the steepest may be where either band reaches its cap" {
  (before, after) = (charging(0, 0.75, 5_000), charging(2, 0.74, 6_000))
  expect steepest(before, after, 1, 1_000_000) == 810_539.87
  expect steepest(after, before, 1, 1_000_000) == 666_600.67
}

test "of amounts that rise as much, it's the lowest" {
  expect steepest(charging(0, 0.75), charging(2, 0.75), 1, 1_000_000) == 1
  expect steepest(charging(0, 0.75), charging(0, 0.75), 7, each(7, 1_000_000)) == 7
}

test "with a Step on either side, the steepest may be hundreds of cedis from either end" {
  plain = charging(0, 0.01)
  (fives, tens) = (Band { ..plain, step: 0.05 }, Band { ..plain, step: 0.1 })
  expect steepest(plain, tens, 150, 5_900) == 1_050 and steepest(tens, plain, 150, 5_900) == 950
  expect steepest(plain, fives, 150, 5_900) == 550 and steepest(fives, plain, 150, 5_900) == 450
}

// One side's band. Its cap is reached so many eighths of the way along the range, and some pesewas.
data Drawn { flat: u8, extra_rate: u8, capped_at: (u8, u16)?, step: Step? }

fn Drawn.band(self, least_rate: Int, from: Int, width: Int) -> Band {
  rate = least_rate + @extra_rate % 4
  cap = @capped_at.map(((eighths, pesewas)) => {
    amount = from + width * (eighths % 10) / 8 + pesewas
    Cedis.units(model.charge(amount, @flat, rate, none))
  })

  Band { ..charging(Cedis.units(@flat), Hundredths.units(rate), cap), step: @step }
}

type Start = Int where 0 <= it < 100_000

// The rates are close, so that rounding matters, and most ranges are several periods long. Steps
// make the period longer, and matter most at low rates.
test "it agrees with trying every pesewa" (
  from: Start,
  periods: u8,
  extra: u16,
  rate: u8,
  sides: [Drawn; 2],
) {
  has_steps = each(false, true)
  (stride, least_rate) = if has_steps { (60_000, rate % 4) } else { (9_000, rate) }
  width = Int(periods % 8) * stride + Int(extra) % stride
  has_caps = each(false, true)
  bands = sides.map(side => {
    band = side.band(least_rate, from, width)
    Band {
      ..band,
      cap: if has_caps { band.cap } else { none },
      step: if has_steps { band.step } else { none },
    }
  })

  (before, after) = each((bands[0], bands[1]), (bands[1], bands[0]))
  var top: Int = from, most = Int.min_value()
  for pesewas in from..=from + width {
    rise = model.fee_in(after, pesewas) - model.fee_in(before, pesewas)
    if rise > most { (top, most) = (pesewas, rise) }
  }

  // It's found too if it's on the range's last pesewa.
  for to in [from + width, top] {
    expect steepest(before, after, Cedis.units(from), Cedis.units(to)).units == top
  }
}
