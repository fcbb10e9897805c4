// A range of amounts, with what the customer pays and what the agent gets for a payment in it.
import json { Json }
import ./money { Amount, Cedis, Percent }

// Both ends of the range are in the band.
pub data Band {
  from: Amount,
  to: Amount,
  flat: Amount = 0,
  rate: Percent = 0,
  cap: Amount? = none,
  agent_flat: Amount = 0,
  agent_rate: Percent = 0,
} where from <= to, "a band can't end before it starts"

pub Band is Json

// A flat charge and a share of an amount, added together.
pub type Charge = Cedis where 0 <= it <= 2_000_000

pub fn Band.has(self, amount: Cedis) -> Bool {
  // Many claims call this, so a slip here would change them along with the code.
  claim result == not (amount < @from or amount > @to)

  @from <= amount <= @to
}

// Whether the band holds a whole-cedi amount from `from` to `to`.
pub fn Band.has_whole_cedi(self, from: Cedis, to: Cedis) -> Bool {
  claim result == any cedis: Size { @has(Cedis(cedis)) and from <= Cedis(cedis) <= to }

  highest = min(@to, to).units.floor_div(100)
  @has(Cedis(highest)) and from <= Cedis(highest)
}

// The cap limits the whole fee, including the flat charge.
pub fn Band.fee(self, amount: Amount) -> Charge {
  claim result <= @flat + money.share(amount, @rate)
  claim if @cap is some(cap) { result <= cap }
  claim result == @flat + money.share(amount, @rate) or (@cap is some(cap) and result == cap)

  uncapped = @flat + money.share(amount, @rate)
  if @cap is some(cap) { min(uncapped, cap) } else { uncapped }
}

pub fn Band.commission(self, amount: Amount) -> Charge {
  claim -5_000 < (result - @agent_flat).units * 10_000 - amount.units * @agent_rate.units <= 5_000

  @agent_flat + money.share(amount, @agent_rate)
}

test "a fee is the flat charge plus the rounded percentage, up to the cap" {
  band = Band { from: 1, to: 5000, flat: 0.5, rate: 0.75, cap: 10 }
  expect band.fee(101) == 1.26 and band.fee(1265) == 9.99 and band.fee(5000) == 10
  expect Band { ..band, cap: none }.fee(5000) == 38
  expect Band { ..band, cap: 0 }.fee(5000) == 0
}

test "the cap doesn't limit the commission" {
  band = Band { from: 1, to: 5000, rate: 1, cap: 10, agent_flat: 0.1, agent_rate: 0.4 }
  expect band.commission(5000) == 20.1
}
