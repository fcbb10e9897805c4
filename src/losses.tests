import ./model
import ./money { Hundredths, Step }

test "a flat commission loses most at the bottom of a band that charges a percentage" {
  expect worst_loss(Band { from: 50.01, to: 250, rate: 1, agent_flat: 0.6 }) == 50.01
}

test "a commission that outgrows the cap loses most at the top" {
  expect worst_loss(Band { from: 1, to: 5_000, rate: 1, cap: 10, agent_rate: 0.4 }) == 4_998.75
}

test "breaking even isn't a loss" {
  expect worst_loss(Band { from: 0, to: 1_000_000, rate: 0.75, agent_rate: 0.75 }) is none
}

test "a loss that only rounding causes is found, though neither end has one" {
  band = Band { from: 0.01, to: 1, rate: 1, agent_rate: 1.01 }
  expect worst_loss(band) is none
  expect worst_loss(Band { ..band, to: 2 }) == 1.49
}

test "with a Step, a loss is found though it's hundreds of cedis from either end" {
  band = Band { from: 50, to: 5_900, rate: 0.01, step: 0.1, agent_flat: 0.01, agent_rate: 0.01 }
  expect worst_loss(band) == 950
  expect worst_loss(Band { ..band, step: 0.05 }) == 450
  expect worst_loss(Band { ..band, to: 949.99 }) is none
}

// Gives the band low rates, and a commission that's close to its fee, so that rounding matters.
fn with_close_charges(band: Band) -> Band {
  (flat, rate) = (band.flat.units % 10, band.rate.units % 3 + 1)
  Band {
    ..band,
    flat: Cedis.units(flat),
    rate: Hundredths.units(rate),
    agent_flat: Cedis.units(flat + band.agent_flat.units % 10),
    agent_rate: Hundredths.units(rate + [0, 0, 1, -1][band.agent_rate.units % 4]),
  }
}

// A Step makes the period longer, so a band that has one is made longer too. Most are then several
// periods long.
test "it agrees with trying every pesewa" (
  from: u16,
  width: u16,
  periods: u8,
  charges: [u8; 4],
  cap: u8?,
  step: Step,
) {
  has_step = each(false, true)
  longer_by = if has_step { Int(periods % 4 + 1) * 90_000 } else { 0 }
  drawn = Band {
    from: Cedis.units(from),
    to: Cedis.units(Int(from) + width + longer_by),
    flat: Cedis.units(charges[0]),
    rate: Hundredths.units(charges[1]),
    cap: cap.map(pesewas => Cedis.units(pesewas)),
    step: if has_step { step } else { none },
    agent_flat: Cedis.units(charges[2]),
    agent_rate: Hundredths.units(charges[3]),
  }

  band = each(drawn, with_close_charges(drawn))
  var most = 0, worst = band.from
  for pesewas in band.from.units..=band.to.units {
    loss = model.commission_in(band, pesewas) - model.fee_in(band, pesewas)
    if loss > most { (most, worst) = (loss, Cedis.units(pesewas)) }
  }

  // It's found too if it's on the band's last pesewa.
  for to in [band.to, worst] {
    found = worst_loss(Band { ..band, to })
    expect (if found is some(amount) { loss_on(band, amount).units } else { 0 }) == most
  }
}
