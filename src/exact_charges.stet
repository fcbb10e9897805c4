// A band's fee and commission in whole pesewas, for the proofs about losses and rises. They restate
// band.stet without calling it, so that one slip can't change both.
import ./band { Band }

spec fn exact_share(pesewas: Int, rate: Int) -> Int { (pesewas * rate + 5_000) / 10_000 }

spec fn stepped(band: Band, fee: Int) -> Int {
  step = band.step else return fee
  if step == 0.05 { (fee + 4) / 5 * 5 } else { (fee + 9) / 10 * 10 }
}

pub spec fn uncapped_fee(band: Band, pesewas: Int) -> Int {
  stepped(band, band.flat.units + exact_share(pesewas, band.rate.units))
}

pub spec fn exact_fee(band: Band, pesewas: Int) -> Int {
  uncapped = uncapped_fee(band, pesewas)
  if band.cap is some(cap) { min(uncapped, cap.units) } else { uncapped }
}

pub spec fn exact_commission(band: Band, pesewas: Int) -> Int {
  band.agent_flat.units + exact_share(pesewas, band.agent_rate.units)
}
