// Finds the cheapest way to send each whole number of cedis as payments of whole cedis.
//
// `fees[n]` is the fee for one payment of n cedis, or none if it can't be sent. The lists of ways
// are indexed by cedis too.
import ./band { Charge }
import ./money { Cedis }

// `times` payments of `cedis`, which cost `fee` each.
pub data Part { cedis: Size, fee: Charge, times: Size }

// The parts go from the smallest to the largest.
pub data Way { parts: List<Part> = [], payments: Size = 0, cost: Cedis = 0 }

pub spec fn adds_up(way: Way, cedis: Int) -> Bool {
  way.parts.sum(part => part.cedis * part.times) == cedis
    and way.parts.sum(part => part.fee.units * part.times) == way.cost.units
    and way.parts.sum(part => part.times) == way.payments
}

spec fn is_priced(fees: [Charge?], part: Part) -> Bool {
  1 <= part.cedis < fees.size and fees[part.cedis] == part.fee
}

pub spec fn is_way(fees: [Charge?], way: Way, cedis: Int) -> Bool {
  adds_up(way, cedis) and every part in way.parts { is_priced(fees, part) }
}

pub spec fn are_ways(fees: [Charge?], ways: [Way?], most_payments: Int) -> Bool {
  every cedis, entry in ways {
    if entry is some(way) { is_way(fees, way, cedis) and way.payments <= most_payments }
  }
}

// If these pieces can be sent, `ways` has a way to send their total that costs no more.
pub spec fn is_as_cheap(fees: [Charge?], ways: [Way?], pieces: [Int]) -> Bool {
  if can_send(fees, pieces) and 0 <= pieces.sum() < ways.size {
    ways[pieces.sum()] is some(way) and way.cost.units <= cost_of(fees, pieces)
  }
}

pub spec fn can_send(fees: [Charge?], pieces: [Int]) -> Bool {
  every piece in pieces { 1 <= piece < fees.size and fees[piece] is not none }
}

// In pesewas.
pub spec fn cost_of(fees: [Charge?], pieces: [Int]) -> Int {
  pieces.sum(piece => if 0 <= piece < fees.size and fees[piece] is some(fee) {
    fee.units
  } else {
    0
  })
}

// No payment that's added to one of `rests` sends `cedis` for less than `best` does.
spec fn is_unbeaten(fees: [Charge?], rests: [Way?], cedis: Int, best: Way?) -> Bool {
  every piece in 1..cedis + 1 {
    if fees[piece] is some(fee) and rests[cedis - piece] is some(rest) {
      best is some(way) and way.cost <= fee + rest.cost
    }
  }
}

fn Way.and_one_more(self, cedis: Size, fee: Charge) -> Way {
  claim every sent: Int {
    if adds_up(self, sent) { adds_up(result, sent + cedis) }
  }

  claim result.cost == @cost + fee and result.payments == @payments + 1
  claim every part in result.parts {
    (part.cedis == cedis and part.fee == fee) or @parts.has(part)
  }

  var parts = @parts
  if parts.last() is some(last) and last.cedis == cedis and last.fee == fee {
    parts[parts.size - 1] = Part { cedis, fee, times: last.times + 1 }
  } else {
    parts.push(Part { cedis, fee, times: 1 })
  }

  Way { parts, payments: @payments + 1, cost: @cost + fee }
}

data Choice { piece: Size, cost: Cedis, payments: Size }

// Returns the cheapest way to send `cedis` as one payment more than one of `rests`. A tie goes to
// the fewest payments, and then to the largest new one, which keeps the parts in order.
fn cheapest_after(fees: [Charge?], rests: [Way?], cedis: Size) -> Way? {
  require cedis < fees.size and cedis <= rests.size
  claim is_unbeaten(fees, rests, cedis, result)
  claim every most: Int {
    if are_ways(fees, rests, most) and result is some(way) {
      is_way(fees, way, cedis) and way.payments <= most + 1
    }
  }

  var best: Choice? = none
  for piece in 1..cedis + 1 {
    invariant if best is some(held) {
      1 <= held.piece < piece
        and fees[held.piece] is some(fee)
        and rests[cedis - held.piece] is some(rest)
        and held.cost == fee + rest.cost
    }

    invariant every tried in 1..piece {
      if fees[tried] is some(fee) and rests[cedis - tried] is some(rest) {
        best is some(held) and held.cost <= fee + rest.cost
      }
    }

    fee = fees[piece] else continue
    rest = rests[cedis - piece] else continue
    choice = Choice { piece, cost: fee + rest.cost, payments: rest.payments + 1 }
    if best is some(held) and (held.cost, held.payments) < (choice.cost, choice.payments) {
      continue
    }

    best = choice
  }

  chosen = (try best).piece
  (rests[cedis - chosen] else never).and_one_more(chosen, fees[chosen] else never)
}

// Returns the cheapest way to send each amount, however many payments it takes.
pub fn cheapest(fees: [Charge?]) -> List<Way?> {
  require fees.size >= 1
  claim result.size == fees.size and are_ways(fees, result, fees.size)
  claim every pieces: [Int] { is_as_cheap(fees, result, pieces) } by {
    all_are_beaten(fees, result, pieces)
  }

  var ways: List<Way?> = [Way {}]
  for cedis in 1..fees.size {
    invariant ways.size == cedis and are_ways(fees, ways, cedis) and follows(fees, ways, ways)

    ways.push(cheapest_after(fees, ways, cedis))
  }

  ways
}

// Returns the cheapest way to send each amount in at most `most_payments`.
pub fn cheapest_within(fees: [Charge?], most_payments: Size) -> List<Way?> {
  require fees.size >= 1
  claim result.size == fees.size and are_ways(fees, result, most_payments)
  claim every pieces: [Int] {
    if pieces.size <= most_payments { is_as_cheap(fees, result, pieces) }
  }

  var ways: List<Way?> = [Way {}]
  ways.grow_to(fees.size, none)
  for payments in 0..most_payments {
    invariant ways.size == fees.size and are_ways(fees, ways, payments)

    longer = one_payment_longer(fees, ways)
    prove every pieces: [Int] {
      if pieces.size <= payments + 1 { is_as_cheap(fees, longer, pieces) }
    } by {
      one_more_is_beaten(fees, ways, longer, pieces)
    }

    ways = longer
  }

  ways
}

fn one_payment_longer(fees: [Charge?], rests: [Way?]) -> List<Way?> {
  require rests.size == fees.size >= 1
  claim result.size == fees.size and follows(fees, rests, result)
  claim every most: Size {
    if are_ways(fees, rests, most) { are_ways(fees, result, most + 1) }
  }

  var ways: List<Way?> = [Way {}]
  for cedis in 1..fees.size {
    invariant ways.size == cedis and follows(fees, rests, ways)

    ways.push(cheapest_after(fees, rests, cedis))
  }

  ways
}

// Sending nothing is free, and each other way is the cheapest that adds a payment to one of
// `rests`.
spec fn follows(fees: [Charge?], rests: [Way?], ways: [Way?]) -> Bool {
  1 <= ways.size <= rests.size <= fees.size
    and ways[0] is some(nothing)
    and nothing.cost == 0
    and every cedis in 1..ways.size { is_unbeaten(fees, rests, cedis, ways[cedis]) }
}

proof fn one_more_is_beaten(fees: [Charge?], rests: [Way?], ways: [Way?], pieces: [Int]) {
  require follows(fees, rests, ways)
  claim if pieces.is_empty() or is_as_cheap(fees, rests, pieces[..pieces.size - 1]) {
    is_as_cheap(fees, ways, pieces)
  }
}

proof fn all_are_beaten(fees: [Charge?], ways: [Way?], pieces: [Int]) {
  require follows(fees, ways, ways)
  claim is_as_cheap(fees, ways, pieces)

  if not pieces.is_empty() { all_are_beaten(fees, ways, pieces[..pieces.size - 1]) }
  one_more_is_beaten(fees, ways, ways, pieces)  // This is the induction's step.
}
