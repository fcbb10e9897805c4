fn priced(pesewas: [u8?]) -> List<Charge?> {
  var fees: List<Charge?> = [none]
  for fee in pesewas {
    fees.push(if fee is some(units) { Cedis.units(units) } else { none })
  }

  fees
}

// Tries every set of pieces up to `largest`, and returns the least cost and its fewest payments.
fn by_trying_all(fees: [Charge?], cedis: Int, largest: Int, payments: Int) -> (Cedis, Int)? {
  if cedis == 0 { return (0, 0) }
  if payments == 0 { return none }
  var found = List<(Cedis, Int)>()
  for piece in 1..=min(cedis, largest) {
    fee = fees[piece] else continue
    (cost, count) = by_trying_all(fees, cedis - piece, piece, payments - 1) else continue
    found.push((cost + fee, count + 1))
  }

  found.min()
}

fn outcome(way: Way?) -> (Cedis, Int)? {
  if way is some(it) { (it.cost, it.payments) } else { none }
}

test "equal pieces are counted, and not listed one by one" {
  way = cheapest(priced([1, 1, 9, 9, 9, 9, 9]))[7] else panic("7 can be sent")
  expect way.parts
    == [Part { cedis: 1, fee: 0.01, times: 1 }, Part { cedis: 2, fee: 0.01, times: 3 }]
}

test "an amount that no pieces add up to has no way" {
  expect cheapest(priced([none, 1, none]))[3] is none
}

test "both searches agree with trying every set of pieces" (pesewas: [u8?; 12]) {
  fees = priced(pesewas)
  (unlimited, short) = (cheapest(fees), cheapest_within(fees, 3))
  for cedis in 1..fees.size {
    expect outcome(unlimited[cedis]) == by_trying_all(fees, cedis, cedis, cedis)
    expect outcome(short[cedis]) == by_trying_all(fees, cedis, cedis, 3)
    way = unlimited[cedis] else continue
    expect every at in 1..way.parts.size { way.parts[at - 1].cedis < way.parts[at].cedis }
  }
}
