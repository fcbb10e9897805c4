import ./model

test "a flat commission loses most at the bottom of a band that charges a percentage" {
  expect worst_loss(Band { from: 50.01, to: 250, rate: 1, agent_flat: 0.6 }) == 50.01
}

test "a commission that outgrows the cap loses most at the top" {
  expect worst_loss(Band { from: 1, to: 5_000, rate: 1, cap: 10, agent_rate: 0.4 }) == 4_998.75
}

test "breaking even isn't a loss" {
  expect worst_loss(Band { from: 0, to: 1_000_000, rate: 0.75, agent_rate: 0.75 }) is none
}

test "a loss that only rounding causes is found, though neither end has one" {
  band = Band { from: 0.01, to: 1, rate: 1, agent_rate: 1.01 }
  expect worst_loss(band) is none
  expect worst_loss(Band { ..band, to: 2 }) == 1.49
}

test "it agrees with trying every pesewa" (from: u16, width: u16, charges: [u8; 4], cap: u8?) {
  band = Band {
    from: Cedis.units(from),
    to: Cedis.units(Int(from) + width),
    flat: Cedis.units(charges[0]),
    rate: money.Hundredths.units(charges[1]),
    cap: if cap is some(pesewas) { Cedis.units(pesewas) } else { none },
    agent_flat: Cedis.units(charges[2]),
    agent_rate: money.Hundredths.units(charges[3]),
  }

  var most: Cedis = 0
  for pesewas in band.from.units..=band.to.units {
    most = max(most, band.commission(Cedis.units(pesewas)) - band.fee(Cedis.units(pesewas)))
  }

  expect (if worst_loss(band) is some(worst) { loss_on(band, worst) } else { 0 }) == most
}

test "with a Step, a loss is found though it's hundreds of cedis from either end" {
  band = Band { from: 50, to: 5_900, rate: 0.01, step: 0.1, agent_flat: 0.01, agent_rate: 0.01 }
  expect worst_loss(band) == 950
  expect worst_loss(Band { ..band, step: 0.05 }) == 450
  expect worst_loss(Band { ..band, to: 949.99 }) is none
}

// The rates are low and close, so that rounding matters, and most bands are several periods long.
test "with a Step, it agrees with trying every pesewa" (
  from: u16,
  periods: u8,
  charges: [u8; 4],
  cap: u8?,
  step: money.Step,
) {
  rate = Int(charges[1] % 3) + 1
  band = Band {
    from: Cedis.units(from),
    to: Cedis.units(from + Int(periods % 4 + 1) * 90_000),
    flat: Cedis.units(charges[0] % 10),
    rate: money.Hundredths.units(rate),
    cap: cap.map(pesewas => Cedis.units(pesewas)),
    step,
    agent_flat: Cedis.units(charges[0] % 10 + charges[2] % 10),
    agent_rate: money.Hundredths.units(rate + [0, 0, 1, -1][charges[3] % 4]),
  }

  var most = 0
  for pesewas in band.from.units..=band.to.units {
    most = max(most, model.commission_in(band, pesewas) - model.fee_in(band, pesewas))
  }

  expect (if worst_loss(band) is some(worst) { loss_on(band, worst).units } else { 0 }) == most
}
