import ./model
import ./pricing { Limits, sample }

// Moves the edge between the sample's first two bands.
fn with_edge(to: Amount) -> Pricing {
  var pricing = sample()
  (pricing.bands[0].to, pricing.bands[1].from) = (to, to + pesewa)
  pricing
}

test "an edge that moves changes nothing until a fee differs by a pesewa" {
  expect changed(sample(), with_edge(each(50, 50.49))).is_empty()
  cut = Difference { amount: 50.5, low: 0.5, high: 0.51 }
  expect changed(sample(), with_edge(50.5))
    == [Range { from: 50.01, to: 50.5, change: :fees(none, cut) }]
}

test "a commission isn't a fee" {
  var proposal = sample()
  proposal.bands[1].agent_flat = 5
  expect changed(sample(), proposal).is_empty()
}

test "amounts that neither side permits are in no range, and only permitted parts divide the rest" {
  before = Pricing { ..sample(), limits: Limits { ..sample().limits, largest: 60 } }
  after = Pricing { ..sample(), limits: Limits { ..sample().limits, smallest: 600, largest: 700 } }
  expect changed(before, after) == [
    Range { from: 1, to: 50, change: :no_longer_permitted },
    Range { from: 50.01, to: 60, change: :no_longer_permitted },
    Range { from: 600, to: 700, change: :newly_permitted },
  ]
}

fn plain(difference: Difference?) -> model.Difference? {
  top = try difference
  model.Difference { amount: top.amount.units, low: top.low.units, high: top.high.units }
}

test "the ranges agree with the plain model" (seed: Int) {
  (kept, proposal) = model.small_pair(seed)
  expect model.ranges(kept, proposal) == changed(kept, proposal).map(range => {
    blank = model.Range { from: range.from.units, to: range.to.units }
    match range.change {
      :no_longer_permitted => model.Range { ..blank, label: "no longer permitted" }
      :no_fee => model.Range { ..blank, label: "no fee" }
      :newly_permitted => model.Range { ..blank, label: "newly permitted" }
      :fees(rise, cut) => model.Range { ..blank, rise: plain(rise), cut: plain(cut) }
    }
  })
}
