// Finds where a band pays the agent more than it charges the customer.
import ./band { Band }
import ./exact_charges { exact_commission, exact_fee }
import ./money { Amount, Cedis }
import ./periods

// What the agent gets beyond the fee on a payment of so many pesewas. It's negative for a profit.
spec fn exact_loss(band: Band, pesewas: Int) -> Int {
  exact_commission(band, pesewas) - exact_fee(band, pesewas)
}

fn loss_on(band: Band, amount: Amount) -> Cedis {
  claim result.units == exact_loss(band, amount.units)

  band.commission(amount) - band.fee(amount)
}

// Returns an amount from `from` to `to` on which the band does worst.
fn worst_between(band: Band, from: Amount, to: Amount) -> Amount {
  require from <= to
  claim from <= result <= to
  claim every pesewas in from.units..to.units + 1 {
    exact_loss(band, pesewas) <= exact_loss(band, result.units)
  }

  var worst = from, worst_loss = loss_on(band, from)
  for pesewas in from.units..to.units + 1 {
    invariant from <= worst <= to and worst_loss.units == exact_loss(band, worst.units)

    loss = loss_on(band, Cedis.units(pesewas))
    if loss > worst_loss { (worst, worst_loss) = (Cedis.units(pesewas), loss) }
  }

  worst
}

// Returns the amount on which the band loses most, or none if it never loses.
//
// Rounding can cause a loss inside a band that has none at either end. But each period adds the
// same to the loss, until the cap makes it only grow, so the worst is within a period of one end.
pub fn worst_loss(band: Band) -> Amount? {
  claim if result is some(worst) { band.has(worst) and band.commission(worst) > band.fee(worst) }
  claim every amount: Amount {
    if band.has(amount) and band.commission(amount) > band.fee(amount) {
      result is some(worst)
        and band.commission(worst) - band.fee(worst) >= band.commission(amount) - band.fee(amount)
    }
  }

  period = periods.of(band)
  low = worst_between(band, band.from, min(band.to, band.from + Cedis.units(period)))
  high = worst_between(band, max(band.from, band.to - Cedis.units(period)), band.to)
  worst = if loss_on(band, high) > loss_on(band, low) { high } else { low }
  prove every pesewas in band.from.units..band.to.units + 1 {
    exact_loss(band, pesewas) <= exact_loss(band, worst.units)
  } by {
    worse_at_an_end(
      band,
      period,
      pesewas,
      (pesewas - band.from.units) / period,
      (band.to.units - pesewas) / period,
    )
  }

  if loss_on(band, worst) > 0 { worst } else { none }
}

// The loss is at least as large either some whole periods lower or some whole periods higher.
proof fn worse_at_an_end(band: Band, period: Int, pesewas: Int, down: Int, up: Int) {
  require periods.suits(band, period)
  require down >= 0, up >= 0, pesewas - down * period >= 0
  claim exact_loss(band, pesewas)
    <= max(exact_loss(band, pesewas - down * period), exact_loss(band, pesewas + up * period))

  periods.charges_repeat(band, period, pesewas, up)
  periods.charges_repeat(band, period, pesewas - down * period, down)
}
