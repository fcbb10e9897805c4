// A slow, plain version of the rules, and tables that are small enough for it. Sums are in pesewas.
// It calls none of the program's functions, so that one slip can't change both.
import random
import ./band { Band }
import ./in_force { InForce }
import ./money { Cedis, Hundredths, Step }
import ./pricing { Limits, Pricing, Typical }

fn share(amount: Int, hundredths: Int) -> Int {
  exact = amount * hundredths
  exact / 10_000 + if exact % 10_000 >= 5_000 { 1 } else { 0 }
}

pub fn charge(amount: Int, flat: Int, hundredths: Int, cap: Int?) -> Int {
  sum = flat + share(amount, hundredths)
  if cap is some(most) and sum > most { most } else { sum }
}

// With a Step, the usual fee goes up until it's a multiple of that, or meets the cap.
pub fn fee_in(band: Band, amount: Int) -> Int {
  var sum = charge(amount, band.flat.units, band.rate.units, band.cap?.units)
  step = band.step else return sum
  while sum % step.units != 0 and sum != band.cap?.units { sum += 1 }
  sum
}

pub fn commission_in(band: Band, amount: Int) -> Int {
  charge(amount, band.agent_flat.units, band.agent_rate.units, none)
}

pub fn is_in(band: Band, amount: Int) -> Bool { band.from.units <= amount <= band.to.units }

pub fn is_permitted(pricing: Pricing, amount: Int) -> Bool {
  pricing.limits.smallest.units <= amount <= pricing.limits.largest.units
}

pub fn fee(pricing: Pricing, amount: Int) -> Int? {
  [band] = pricing.bands.filter(band => is_in(band, amount)) else return none
  if is_permitted(pricing, amount) { fee_in(band, amount) } else { none }
}

// Whether the table differs from its tariff in force, by more than the order of the bands.
pub fn is_proposal(pricing: Pricing) -> Bool {
  kept = pricing.in_force else return false
  var unmatched = copy kept.bands
  for band in pricing.bands { _ = unmatched.remove(unmatched.find(band) else return true) }
  not unmatched.is_empty()
    or (kept.smallest, kept.largest) != (pricing.limits.smallest, pricing.limits.largest)
}

pub fn is_covered(pricing: Pricing) -> Bool {
  for amount in pricing.limits.smallest.units..=pricing.limits.largest.units {
    if fee(pricing, amount) is none { return false }
  }

  true
}

// The most that the band loses on one payment, or 0.
pub fn loss(pricing: Pricing, band: Band) -> Int {
  var most = 0
  for amount in band.from.units..=band.to.units {
    if is_permitted(pricing, amount) {
      most = max(most, commission_in(band, amount) - fee_in(band, amount))
    }
  }

  most
}

// The fees and the commissions on the typical payments that the band prices.
pub fn takings(pricing: Pricing, band: Band) -> (Int, Int) {
  var fees = 0, commissions = 0
  for typical in pricing.payments {
    amount = typical.amount.units
    if is_in(band, amount) and fee(pricing, amount) is some(charged) {
      fees += charged * typical.count
      commissions += commission_in(band, amount) * typical.count
    }
  }

  (fees, commissions)
}

pub fn net(pricing: Pricing) -> Int {
  pricing.bands.sum(band => takings(pricing, band).0 - takings(pricing, band).1)
}

// The most that pieces save on an amount: in any number of payments, and in two or three.
pub data Saving { cedis: Int, most: Int, short: Int }

// Tries every set of at most `payments` pieces, of up to `largest` cedis each.
fn least_cost(fees: [Int?], cedis: Int, largest: Int, payments: Int) -> Int? {
  if cedis == 0 { return 0 }
  if payments == 0 { return none }
  var least: Int? = none
  for piece in 1..=min(cedis, largest) {
    first = fees[piece] else continue
    rest = least_cost(fees, cedis - piece, piece, payments - 1) else continue
    least = min(least else Int.max_value(), first + rest)
  }

  least
}

pub fn savings(pricing: Pricing) -> List<Saving> {
  fees = List.filled_by(pricing.limits.check_up_to + 1, cedis => fee(pricing, cedis * 100))
  var found = List<Saving>()
  for cedis in 1..fees.size {
    whole = fees[cedis] else continue
    most = whole - (least_cost(fees, cedis, cedis, cedis) else panic("one payment sends it"))
    short = whole - (least_cost(fees, cedis, cedis, 3) else panic("one payment sends it"))
    if most > 0 { found.push(Saving { cedis, most, short }) }
  }

  found
}

// The lowest amount in the band that saves most in two or three payments, if that's enough.
pub fn easiest(pricing: Pricing, found: [Saving], band: Band) -> Saving? {
  var best: Saving? = none
  for saving in found {
    is_easy = is_in(band, saving.cedis * 100) and saving.short >= pricing.limits.easy_saving.units
    if is_easy and saving.short > (best?.short else 0) { best = saving }
  }

  best
}

// The band's permitted whole-cedi amounts, in cedis.
pub fn whole_cedis(pricing: Pricing, band: Band) -> List<Int> {
  List
    .filled_by(band.to.units / 100 + 1, cedis => cedis)
    .filter(cedis => is_in(band, cedis * 100) and is_permitted(pricing, cedis * 100))
}

// An amount in an overlap has no fee for a split to be compared with.
pub fn is_checked(pricing: Pricing, cedis: Int) -> Bool {
  cedis <= pricing.limits.check_up_to and fee(pricing, cedis * 100) is not none
}

pub fn at_risk(pricing: Pricing) -> Int {
  var total = 0
  for saving in savings(pricing) {
    if saving.short < pricing.limits.easy_saving.units { continue }
    for typical in pricing.payments {
      if typical.amount.units == saving.cedis * 100 { total += saving.short * typical.count }
    }
  }

  total
}

// The payments that have a fee and aren't checked for splits.
pub fn unchecked(pricing: Pricing) -> Int {
  pricing.payments.sum(typical => {
    amount = typical.amount.units
    is_tried = amount % 100 == 0 and is_checked(pricing, amount / 100)
    if fee(pricing, amount) is none or is_tried { 0 } else { typical.count }
  })
}

// How many payments pay more, less and the same, and how many aren't compared.
pub fn payers(kept: Pricing, proposal: Pricing) -> List<Int> {
  signs: List<Int?> = [1, -1, 0, none]
  signs.map(sign => proposal.payments.sum(typical => {
    if sign_of_change(kept, proposal, typical.amount.units) == sign { typical.count } else { 0 }
  }))
}

fn sign_of_change(kept: Pricing, proposal: Pricing, amount: Int) -> Int? {
  (was, now) = (try fee(kept, amount), try fee(proposal, amount))
  (now - was).sign()
}

pub data Difference { amount: Int, low: Int, high: Int }

// It has a label, or else a rise, a cut or both.
pub data Range {
  from: Int,
  to: Int,
  label: Text = "",
  rise: Difference? = none,
  cut: Difference? = none,
}

// Whether the permitted amounts, or a band's permitted part, start or end just below `amount`.
fn is_edge(pricing: Pricing, amount: Int) -> Bool {
  (below, at) = (is_permitted(pricing, amount - 1), is_permitted(pricing, amount))
  below != at
    or pricing.bands.any(
      band => (below and is_in(band, amount - 1)) != (at and is_in(band, amount))
    )
}

fn largest_difference(cheap: Pricing, dear: Pricing, from: Int, to: Int) -> Difference? {
  var top: Difference? = none, most = 0
  for amount in from..=to {
    (some(low), some(high)) = (fee(cheap, amount), fee(dear, amount)) else panic("both price it")
    if high - low > most { (top, most) = (Difference { amount, low, high }, high - low) }
  }

  top
}

pub fn ranges(kept: Pricing, proposal: Pricing) -> List<Range> {
  var found = List<Range>(), start = 0
  for next in 1..=max(kept.limits.largest.units, proposal.limits.largest.units) + 1 {
    if not is_edge(kept, next) and not is_edge(proposal, next) { continue }
    (from, to) = (start, next - 1)
    start = next
    if not is_permitted(proposal, from) {
      if is_permitted(kept, from) { found.push(Range { from, to, label: "no longer permitted" }) }
    } else if fee(proposal, from) is none {
      found.push(Range { from, to, label: "no fee" })
    } else if not is_permitted(kept, from) {
      found.push(Range { from, to, label: "newly permitted" })
    } else {
      rise = largest_difference(kept, proposal, from, to)
      cut = largest_difference(proposal, kept, from, to)
      if rise is not none or cut is not none { found.push(Range { from, to, rise, cut }) }
    }
  }

  found
}

// Half are whole cedis, so that edges often meet the amounts that are split.
fn draw_amount(edit rng: random.Rng, most_cedis: Int) -> Int {
  if rng.chance(0.5) { rng.between(1, most_cedis) * 100 } else { rng.between(1, most_cedis * 100) }
}

// Half are from a few values, so that zeros and ties are common.
fn draw_charge(edit rng: random.Rng, most: Int) -> Int {
  if rng.chance(0.5) { [0, 0, 1, 50, 100][rng.below(5)] } else { rng.between(0, most) }
}

// Half are none.
fn draw_step(edit rng: random.Rng) -> Step? {
  steps: List<Step?> = [none, none, 0.05, 0.1]
  steps[rng.below(4)]
}

fn draw_band(edit rng: random.Rng, from: Int, to: Int) -> Band {
  Band {
    from: Cedis.units(from),
    to: Cedis.units(to),
    flat: Cedis.units(draw_charge(edit rng, 150)),
    rate: Hundredths.units(draw_charge(edit rng, 2_000)),
    cap: if rng.chance(0.3) { Cedis.units(draw_charge(edit rng, 300)) } else { none },
    step: draw_step(edit rng),
    agent_flat: Cedis.units(draw_charge(edit rng, 60)),
    agent_rate: Hundredths.units(draw_charge(edit rng, 1_500)),
  }
}

// Up to five bands in any order, within 25 cedis. Some tables have gaps or overlaps, and in some
// the bands reach beyond the permitted amounts or the check's limit.
pub fn small_table(seed: Int) -> Pricing {
  var rng = random.new(seed), bands = List<Band>(), top = 0
  for row in 0..rng.between(2, 5) {
    slip = if rng.chance(0.15) { [-100, -1, 1, 100][rng.below(4)] } else { 0 }
    from = max(top + 1 + slip, 0)

    // A narrow first band makes splits that take many payments.
    top = max(top + draw_amount(edit rng, if row == 0 { 2 } else { 5 }), from)
    bands.push(draw_band(edit rng, from, top))
  }

  rng.shuffle(edit bands)
  largest = max(top + [0, 0, 0, 1, -1, -250][rng.below(6)], 1)
  limits = Limits {
    smallest: Cedis.units(min([1, 100, 100, 101, 200][rng.below(5)], largest)),
    largest: Cedis.units(largest),
    check_up_to: rng.between(6, 20),
    easy_saving: Cedis.units(draw_charge(edit rng, 60)),
  }

  payments = List.filled_by(rng.below(6), _ => Typical {
    amount: Cedis.units(draw_amount(edit rng, top / 100 + 1)),
    count: rng.below(3_000),
  })

  Pricing { limits, bands, payments }
}

// Returns a tariff in force, as a table of its own, and a proposal that holds it. They have the
// same payments, check limit and Easy saving. Half of the proposals are the tariff with a few
// changes.
pub fn small_pair(seed: Int) -> (Pricing, Pricing) {
  var rng = random.new(seed), kept = small_table(seed)
  while not is_covered(kept) { kept = small_table(rng.below(1_000_000)) }
  var proposal = small_table(rng.below(1_000_000))
  if rng.chance(0.5) {
    (proposal.limits, proposal.bands) = (kept.limits, kept.bands)
    for edit band in proposal.bands {
      if rng.chance(0.3) { band = draw_band(edit rng, band.from.units, band.to.units) }
    }
  } else if rng.chance(0.3) {
    // The two sides may then permit no amount in common.
    smallest = Cedis.units(rng.between(1, proposal.limits.largest.units))
    proposal.limits = Limits { ..proposal.limits, smallest }
  }

  limits = Limits {
    ..proposal.limits,
    smallest: kept.limits.smallest,
    largest: kept.limits.largest,
  }

  (
    Pricing { limits, bands: kept.bands, payments: proposal.payments },
    with_in_force(proposal, kept),
  )
}

pub fn with_in_force(proposal: Pricing, kept: Pricing) -> Pricing {
  (smallest, largest) = (kept.limits.smallest, kept.limits.largest)
  Pricing { ..proposal, in_force: InForce { smallest, largest, bands: kept.bands } }
}

// Each number of digits is as likely as any other.
fn draw_digits(edit rng: random.Rng, most_digits: Int) -> Int {
  rng.between(1, Int(10).pow(rng.between(1, most_digits)))
}

// Up to twelve bands, with figures of every length. It's too large for the rest of the model.
pub fn wide_table(seed: Int) -> Pricing {
  var rng = random.new(seed), bands = List<Band>(), payments = List<Typical>(), from = 1
  for to in Set.of(List.filled_by(rng.between(1, 12), _ => draw_digits(edit rng, 8)))
      .keys()
      .sorted() {
    bands.push(Band {
      from: Cedis.units(from),
      to: Cedis.units(to),
      flat: Cedis.units(draw_digits(edit rng, 8)),
      rate: Hundredths.units(draw_digits(edit rng, 4)),
      cap: if rng.chance(0.5) { Cedis.units(draw_digits(edit rng, 8)) } else { none },
      step: draw_step(edit rng),
      agent_flat: Cedis.units(draw_digits(edit rng, 8)),
      agent_rate: Hundredths.units(draw_digits(edit rng, 4)),
    })

    payments.push(Typical { amount: Cedis.units(to), count: draw_digits(edit rng, 9) })
    from = to + 1
  }

  limits = Limits { smallest: 0.01, largest: 1_000_000, check_up_to: 20, easy_saving: 0.5 }
  Pricing { limits, bands, payments }
}

// A wide table with no gap, so that it can be a tariff in force.
pub fn wide_tariff(seed: Int) -> Pricing {
  var pricing = wide_table(seed)
  pricing.limits.largest = pricing.bands.map(band => band.to).max() else panic("it has bands")
  pricing
}

// The last band loses money and is easily avoided, and its cheapest split isn't its short one.
pub fn awkward_table() -> Pricing {
  Pricing {
    limits: Limits { smallest: 1, largest: 6, check_up_to: 6, easy_saving: 0.5 },
    bands: [
      Band { from: 1, to: 1, flat: 0.01 },
      Band { from: 1.01, to: 2, flat: 0.1 },
      Band { from: 2.01, to: 6, flat: 0.5, rate: 40, agent_flat: 1.5 },
    ],
    payments: [Typical { amount: 2.1, count: 100 }],
  }
}

// The awkward table, and then hundreds of bands above the check's limit.
pub fn crowded_table() -> Pricing {
  var pricing = awkward_table()
  pricing.limits.largest = 600
  for cedis in 7..=600 {
    pricing.bands.push(Band { from: Cedis(cedis) - 0.99, to: Cedis(cedis) })
  }

  pricing
}

// Nothing is wrong up to the check's limit, but 2,001 in two payments saves 20.00.
pub fn steep_table() -> Pricing {
  Pricing {
    limits: Limits { smallest: 1, largest: 5_000, check_up_to: 2_000, easy_saving: 0.5 },
    bands: [Band { from: 1, to: 2_000, flat: 5 }, Band { from: 2_000.01, to: 5_000, flat: 30 }],
    payments: [],
  }
}

test "the small tables often have each case that the tests rely on" {
  tables = List.filled_by(100, seed => small_table(seed))
  expect 30 <= tables.count(pricing => is_covered(pricing)) <= 80
  expect tables.count(pricing => savings(pricing).any(saving => 0 < saving.short < saving.most))
    >= 5
  expect tables.count(pricing => savings(pricing).any(saving => saving.short == 0)) >= 5
  expect tables.count(pricing => at_risk(pricing) > 0) >= 5

  // A cap stops a fee short of its Step.
  expect tables.count(pricing => pricing.bands.any(band => {
    band.step is some(step) and fee_in(band, band.to.units) % step.units != 0
  })) >= 5

  expect tables.count(pricing => pricing.bands.any(band => {
    loss(pricing, band) > 0 and easiest(pricing, savings(pricing), band) is not none
  })) >= 5
}

test "the small pairs often have each kind of range, or none" {
  lists = List.filled_by(100, seed => ranges(small_pair(seed).0, small_pair(seed).1))
  expect lists.count(list => list.is_empty()) >= 5
  for label in ["no longer permitted", "no fee", "newly permitted"] {
    expect lists.count(list => list.any(range => range.label == label)) >= 5
  }

  expect lists.count(list => list.any(range => range.rise is not none and range.cut is not none))
    >= 5
}
