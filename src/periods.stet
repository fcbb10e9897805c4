// A band's rounding repeats as the amount grows, so a search needn't try every pesewa.
import ./band { Band }
import ./exact_charges { exact_commission, uncapped_fee }
import ./money { whole_rate }

// Returns the pesewas after which the band's rounding repeats. Any rate takes a whole number of
// pesewas from this many, and a whole number of the band's Steps.
pub fn of(band: Band) -> Int {
  claim suits(band, result)

  if band.step is some(step) { whole_rate * step.units } else { whole_rate }
}

// Each period is a multiple of the shorter ones, so it suits their bands too.
pub spec fn suits(band: Band, period: Int) -> Bool {
  period == 100_000
    or (period == 50_000 and band.step != 0.1)
    or (period == 10_000 and band.step is none)
}

// Each period adds the same to the fee before its cap, and the same to the commission.
pub proof fn charges_repeat(band: Band, period: Int, pesewas: Int, count: Int) {
  require suits(band, period), pesewas >= 0, count >= 0
  claim uncapped_fee(band, pesewas + count * period)
    == uncapped_fee(band, pesewas) + count * (period / 10_000) * band.rate.units
  claim exact_commission(band, pesewas + count * period)
    == exact_commission(band, pesewas) + count * (period / 10_000) * band.agent_rate.units
}
