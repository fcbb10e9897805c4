// The fees that customers pay today, which the table is a proposal to replace.
import json { Json }
import ./band { Band }
import ./coverage
import ./money { Amount, Cedis, pesewa }

pub data InForce { smallest: Amount, largest: Amount, bands: List<Band> }
  where 0 < smallest <= largest, "the smallest payment has to be from 0.01 to the largest",
    covers_once(bands, smallest, largest), "the tariff in force has a gap or an overlap"

pub InForce is Json

// Whether each amount from `from` to `to` is in exactly one band.
fn covers_once(bands: [Band], from: Amount, to: Amount) -> Bool {
  claim result == every amount: Cedis {
    if from <= amount <= to { bands.count(band => band.from <= amount <= band.to) == 1 }
  }

  var next: Cedis = from
  while next <= to {
    if bands.count(band => band.has(next)) != 1 { return false }
    next = coverage.end_of_run(bands, next, to) + pesewa
  }

  true
}
