import ./pricing { Limits, sample }

fn faults_of(ranges: [(money.Amount, money.Amount)]) -> List<Fault> {
  faults(Pricing { ..sample(), bands: ranges.map(((from, to)) => Band { from, to }) })
}

test "bands that meet have no faults, in any order and beyond the permitted amounts" {
  expect faults(sample()).is_empty()
  expect faults_of([(50.01, 20_000), (0, 50), (15_000, 30_000)]).is_empty()
}

test "bands of whole cedis leave the pesewas between them uncovered" {
  expect faults_of([(1, 50), (51, 10_000)]) == [Fault { from: 50.01, to: 50.99, bands: 0 }]
}

test "bands that share an edge overlap" {
  expect faults_of([(1, 50), (50, 10_000)]) == [Fault { from: 50, to: 50, bands: 2 }]
}

test "the ends of the permitted amounts need a band too" {
  expect faults_of([]) == [Fault { from: 1, to: 10_000, bands: 0 }]
  expect faults_of([(1.01, 9_999.99)])
    == [Fault { from: 1, to: 1, bands: 0 }, Fault { from: 10_000, to: 10_000, bands: 0 }]
}

test "the faults hold just the amounts that aren't in one band" (edges: List<(u8, u8)>) {
  bands = edges.map(((a, b)) => Band { from: Cedis.units(min(a, b)), to: Cedis.units(max(a, b)) })
  limits = Limits { ..sample().limits, smallest: 0.05, largest: 2 }
  found = faults(Pricing { limits, bands, payments: [] })
  for pesewas in 0..300 {
    count = edges.count(((a, b)) => min(a, b) <= pesewas <= max(a, b))
    reported = found.filter(fault => fault.from.units <= pesewas <= fault.to.units)
    expected: List<Size> = if 5 <= pesewas <= 200 and count != 1 { [count] } else { [] }
    expect reported.map(fault => fault.bands) == expected
  }
}
