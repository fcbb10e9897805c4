// Finds where one band's fee is furthest above another's, without trying every pesewa.
import ./band { Band }
import ./exact_charges { exact_fee, uncapped_fee }
import ./money { Amount, Cedis, pesewa }
import ./periods

// How much more a payment of so many pesewas costs in `after`. It's negative for a cut.
pub spec fn exact_rise(before: Band, after: Band, pesewas: Int) -> Int {
  exact_fee(after, pesewas) - exact_fee(before, pesewas)
}

// `top` rises more than `other` does, or as much and isn't above it.
spec fn beats(before: Band, after: Band, top: Int, other: Int) -> Bool {
  exact_rise(before, after, top) > exact_rise(before, after, other)
    or (exact_rise(before, after, top) == exact_rise(before, after, other) and top <= other)
}

pub spec fn is_steepest(before: Band, after: Band, from: Int, to: Int, top: Int) -> Bool {
  from <= top <= to and every pesewas in from..to + 1 { beats(before, after, top, pesewas) }
}

fn rise_on(before: Band, after: Band, amount: Amount) -> Cedis {
  claim result.units == exact_rise(before, after, amount.units)

  after.fee(amount) - before.fee(amount)
}

// Returns the lowest amount from `from` to `to` on which the fee rises most, or falls least.
//
// While neither band reaches its cap, each period adds the same to the rise, so the steepest is
// within a period of one end. A range in which one does is halved until that holds, or it's short.
pub fn steepest(before: Band, after: Band, from: Amount, to: Amount) -> Amount {
  require from <= to
  claim is_steepest(before, after, from.units, to.units, result.units)

  period = max(periods.of(before), periods.of(after))
  reach = Cedis.units(period)
  if to - from <= reach * 2 { return steepest_by_trying(before, after, from, to) }
  if reaches_cap(before, from, to) or reaches_cap(after, from, to) {
    middle = (from + to).div(2, :down)
    low = steepest(before, after, from, middle)
    return steeper(before, after, low, steepest(before, after, middle + pesewa, to))
  }

  low = steepest_by_trying(before, after, from, from + reach)
  top = steeper(before, after, low, steepest_by_trying(before, after, to - reach, to))
  prove every pesewas in from.units..to.units + 1 { beats(before, after, top.units, pesewas) } by {
    beaten_at_an_end(
      before,
      after,
      period,
      from.units,
      to.units,
      pesewas,
      (pesewas - from.units) / period,
      (to.units - pesewas) / period,
    )
  }

  top
}

// The fee is below the cap at `from`, and has reached it by `to`.
fn reaches_cap(band: Band, from: Amount, to: Amount) -> Bool {
  claim result == crosses_cap(band, from.units, to.units)

  band.cap is some(cap) and band.fee(from) < cap and band.fee(to) == cap
}

spec fn crosses_cap(band: Band, from: Int, to: Int) -> Bool {
  band.cap is some(cap) and uncapped_fee(band, from) < cap.units <= uncapped_fee(band, to)
}

fn steeper(before: Band, after: Band, low: Amount, high: Amount) -> Amount {
  if rise_on(before, after, high) > rise_on(before, after, low) { high } else { low }
}

fn steepest_by_trying(before: Band, after: Band, from: Amount, to: Amount) -> Amount {
  require from <= to
  claim is_steepest(before, after, from.units, to.units, result.units)

  var top = from, top_rise = rise_on(before, after, from)
  for pesewas in from.units..to.units + 1 {
    invariant from <= top <= to and top_rise.units == exact_rise(before, after, top.units)
    invariant top.units <= pesewas

    // It's the steepest so far, and the lowest of any that tie.
    invariant every tried in from.units..pesewas { beats(before, after, top.units, tried) }

    rise = rise_on(before, after, Cedis.units(pesewas))
    if rise > top_rise { (top, top_rise) = (Cedis.units(pesewas), rise) }
  }

  top
}

// An amount is beaten by the one that's some whole periods lower, or some whole periods higher.
proof fn beaten_at_an_end(
  before: Band,
  after: Band,
  period: Int,
  from: Int,
  to: Int,
  pesewas: Int,
  down: Int,
  up: Int,
) {
  require periods.suits(before, period), periods.suits(after, period)
  require down >= 0, up >= 0, 0 <= from <= pesewas - down * period, pesewas + up * period <= to
  require not crosses_cap(before, from, to), not crosses_cap(after, from, to)
  claim beats(before, after, pesewas - down * period, pesewas)
    or beats(before, after, pesewas + up * period, pesewas)

  fee_repeats(before, period, from, to, pesewas, up)
  fee_repeats(after, period, from, to, pesewas, up)
  fee_repeats(before, period, from, to, pesewas - down * period, down)
  fee_repeats(after, period, from, to, pesewas - down * period, down)
}

// What 100 cedis add to the fee on average, in a range that starts at `from` and doesn't cross the
// cap.
spec fn growth(band: Band, from: Int) -> Int {
  if band.cap is some(cap) and uncapped_fee(band, from) >= cap.units { 0 } else { band.rate.units }
}

proof fn fee_repeats(band: Band, period: Int, from: Int, to: Int, pesewas: Int, count: Int) {
  require periods.suits(band, period), not crosses_cap(band, from, to)
  require count >= 0, 0 <= from <= pesewas, pesewas + count * period <= to
  claim exact_fee(band, pesewas + count * period)
    == exact_fee(band, pesewas) + count * (period / 10_000) * growth(band, from)

  periods.charges_repeat(band, period, pesewas, count)
}
