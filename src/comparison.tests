import ./model

test "there's no comparison without a tariff in force" {
  expect of(Review(pricing.sample())) is none
}

test "each side's figures, and who pays more, agree with the plain model" (seed: Int) {
  (kept, proposal) = model.small_pair(seed)
  found = of(Review(proposal)) else panic("it has a tariff in force")
  for (side, pricing) in [(found.in_force, kept), (found.proposal, proposal)] {
    expect side.revenue.net() == model.net(pricing)
    expect side.risk.fees == model.at_risk(pricing)
      and side.risk.unchecked == model.unchecked(pricing)
  }

  Payers { more, less, same, not_compared } = found.payers
  expect model.payers(kept, proposal) == [more, less, same, not_compared]
}
