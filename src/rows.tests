import ./pricing { sample }

test "a new band fills the lowest gap" {
  var pricing = sample()
  _ = pricing.bands.remove(3)
  _ = pricing.bands.remove(1)
  row = add_band(edit pricing, 0)
  expect pricing.bands[row] == Band { ..sample().bands[0], from: 50.01, to: 250 }
}

test "a new band passes over an overlap to reach a gap" {
  var pricing = sample()
  (pricing.bands[0].to, pricing.bands[4].to) = (60, 9_000)
  row = add_band(edit pricing, 1)
  expect pricing.bands[row] == Band { ..sample().bands[1], from: 9_000.01, to: 10_000 }
}

test "the first band of an empty table covers everything" {
  var pricing = Pricing { ..sample(), bands: [] }
  _ = add_band(edit pricing, 0)
  expect pricing.bands == [Band { from: 1, to: 10_000 }]
}

test "with no gap, the selected band is halved until it can't be, and the table stays covered" {
  var pricing = sample(), tops = List<Cedis>()
  while pricing.bands[0].to > 1 {
    _ = add_band(edit pricing, 0)
    tops.push(pricing.bands[0].to)
    expect coverage.faults(pricing).is_empty()
  }

  expect tops == [25, 13, 7, 4, 2, 1]
  expect add_band(edit pricing, 0) fails Refusal { .. }
}

test "a band inside one cedi is halved at a pesewa" {
  expect middle_of(Band { from: 1.01, to: 1.02 }) == 1.01
}

test "joining mends a gap on one side and an overlap on the other" {
  var pricing = sample()
  pricing.bands[1] = Band { from: 100, to: 300 }
  join_neighbors(edit pricing.bands, 1)
  expect pricing.bands[0].to == 99.99 and pricing.bands[2].from == 300.01
}

test "joining works in every row, and changes only the neighbors' nearer ends" {
  row = each(0..5)
  var bands = sample().bands
  if row > 0 { bands[row - 1].to -= 1 }
  if row < 4 { bands[row + 1].from += 1 }
  join_neighbors(edit bands, row)
  expect bands == sample().bands
}

test "joining never swallows a neighbor" {
  var bands = sample().bands
  bands[1] = each(Band { from: 1, to: 300 }, Band { from: 100, to: 500 })
  before = bands
  expect join_neighbors(edit bands, 1) fails Refusal { .. }
  expect bands == before
}
