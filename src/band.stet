// A range of amounts, with what the customer pays and what the agent gets for a payment in it.
import json { Json }
import ./money { Amount, Cedis, Percent, Step }

// Both ends of the range are in the band.
pub data Band {
  from: Amount,
  to: Amount,
  flat: Amount = 0,
  rate: Percent = 0,
  cap: Amount? = none,
  step: Step? = none,
  agent_flat: Amount = 0,
  agent_rate: Percent = 0,
} where from <= to, "a band can't end before it starts"

pub Band is Json

// A flat charge and a share of an amount, added together.
pub type Charge = Cedis where 0 <= it <= 2_000_000

pub fn Band.has(self, amount: Cedis) -> Bool {
  // Many claims call this, so a slip here would change them along with the code.
  claim result == not (amount < @from or amount > @to)

  @from <= amount <= @to
}

// Whether the band holds a whole-cedi amount from `from` to `to`.
pub fn Band.has_whole_cedi(self, from: Cedis, to: Cedis) -> Bool {
  claim result == any cedis: Size { @has(Cedis(cedis)) and from <= Cedis(cedis) <= to }

  highest = min(@to, to).units.floor_div(100)
  @has(Cedis(highest)) and from <= Cedis(highest)
}

// The cap limits the whole fee, including the flat charge and what the Step adds.
pub fn Band.fee(self, amount: Amount) -> Charge {
  claim result <= @uncapped_fee(amount)
  claim if @cap is some(cap) { result <= cap }
  claim result == @uncapped_fee(amount) or (@cap is some(cap) and result == cap)

  uncapped = @uncapped_fee(amount)
  if @cap is some(cap) { min(uncapped, cap) } else { uncapped }
}

fn Band.uncapped_fee(self, amount: Amount) -> Charge {
  claim match @step {
    some(step) =>
      result.units % step.units == 0 and 0 <= result - @flat - money.share(amount, @rate) < step
    none => result == @flat + money.share(amount, @rate)
  }

  nearest = @flat + money.share(amount, @rate)
  if @step is some(step) { rounded_up(nearest, step) } else { nearest }
}

// Searches call this for millions of amounts, and dividing by a constant is much faster.
fn rounded_up(sum: Charge, step: Step) -> Charge {
  Cedis.units(if step == 0.05 { (sum.units + 4) / 5 * 5 } else { (sum.units + 9) / 10 * 10 })
}

// A Step never lowers a fee, adds less than one Step, and leaves a free payment and the agent
// alone.
pub proof fn step_adds_little(band: Band, step: Step, amount: Amount) {
  spec plain = Band { ..band, step: none }
  spec stepped = Band { ..band, step }
  claim plain.fee(amount) <= stepped.fee(amount) < plain.fee(amount) + step
  claim if plain.fee(amount) == 0 { stepped.fee(amount) == 0 }
  claim stepped.commission(amount) == plain.commission(amount)
}

pub fn Band.commission(self, amount: Amount) -> Charge {
  claim -5_000 < (result - @agent_flat).units * 10_000 - amount.units * @agent_rate.units <= 5_000

  @agent_flat + money.share(amount, @agent_rate)
}

test "a fee is the flat charge plus the rounded percentage, up to the cap" {
  band = Band { from: 1, to: 5000, flat: 0.5, rate: 0.75, cap: 10 }
  expect band.fee(101) == 1.26 and band.fee(1265) == 9.99 and band.fee(5000) == 10
  expect Band { ..band, cap: none }.fee(5000) == 38
  expect Band { ..band, cap: 0 }.fee(5000) == 0
}

test "the cap doesn't limit the commission" {
  band = Band { from: 1, to: 5000, rate: 1, cap: 10, agent_flat: 0.1, agent_rate: 0.4 }
  expect band.commission(5000) == 20.1
}

test "a Step rounds up the whole fee, once that's been rounded to the nearest pesewa" {
  band = Band { from: 0, to: 250, rate: 1, step: 0.1 }
  expect band.fee(60.49) == 0.6 and band.fee(60.5) == 0.7 and band.fee(0.49) == 0
  expect Band { ..band, step: 0.05 }.fee(60.5) == 0.65
  expect Band { ..band, flat: 0.03 }.fee(55) == 0.6
}

test "a Step doesn't take a fee above the cap" {
  band = Band { from: 1, to: 250, rate: 1, cap: 0.53, step: 0.1 }
  expect band.fee(each(41, 50)) == 0.5
  expect band.fee(each(51, 53, 250)) == 0.53
}

test "the largest fee can have a Step" {
  band = Band { from: 1, to: 1_000_000, flat: 1_000_000, rate: 100, step: each(0.05, 0.1) }
  expect band.fee(each(999_999.99, 1_000_000)) == 2_000_000
}
