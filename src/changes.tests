import ./band { Band }
import ./model
import ./money { Amount }
import ./pricing { Limits, Pricing, Typical, sample }
import ./reader { blanks, pesewas, squeezed, whole }
import ./review { Review }

// The comparison's lines, with one space between words and without the notes at the end.
fn compared(kept: Pricing, proposal: Pricing) -> List<Text> {
  found = comparison.of(Review(model.with_in_force(proposal, kept))) else panic("there's one")
  all = lines(found).map(line => squeezed(line))
  all[..all.size - 2].filter(line => not line.is_empty())
}

test "a table that's the tariff in force changes nothing" {
  expect compared(sample(), sample()) == [
    "In force Proposal Change",
    "Fees 134,250.00 134,250.00 0.00",
    "Commissions 66,500.00 66,500.00 0.00",
    "Net 67,750.00 67,750.00 0.00",
    "Fees at risk 16,000.00 16,000.00 0.00",
    "Payments not checked 1,000 1,000",
    "Typical payments",
    "Pay more 0",
    "Pay less 0",
    "Pay the same 97,000",
    "Not compared 0",
    "Ranges that change",
    "No fee changes.",
  ]
}

test "the notes give the Easy saving and the check's limit" {
  found = comparison.of(Review(model.with_in_force(sample(), sample()))) else panic("there's one")
  note = lines(found).last() else ""
  expect note.contains("at least 0.50 less") and note.contains("is above 2,000,")
}

fn expect_totals(line: Str, title: Str, before: Int, after: Int) {
  figures = blanks(line, "{title} _ _ _") else panic("can't read {line}")
  expect figures.map(figure => pesewas(figure)) == [before, after, after - before]
  expect figures[2].starts_with("+") == (after > before)
}

fn read_ranges(listed: [Text]) -> List<model.Range> {
  var found = List<model.Range>()
  for line in listed {
    if blanks(line, "largest _ _ at _, from _ to _") is some([kind, size, amount, was, now]) {
      (low, high) = if kind == "rise" {
        (pesewas(was), pesewas(now))
      } else {
        (pesewas(now), pesewas(was))
      }

      expect pesewas(size) == high - low
      top = model.Difference { amount: pesewas(amount), low, high }
      edit range = found[found.size - 1]
      if kind == "cut" { range.cut = top } else { range.rise = top }
    } else {
      (amounts, some(label)) = line.cut(':') else panic("can't read {line}")
      (from, to) = amounts.cut_text(" to ")
      found.push(model.Range {
        from: pesewas(from),
        to: pesewas(to else from),
        label: label.trim(),
      })
    }
  }

  found
}

test "every figure in the comparison is the plain model's" (seed: Int) {
  (kept, proposal) = model.small_pair(seed)
  shown = compared(kept, proposal)
  [fees_before, fees_after] = [kept, proposal].map(
    side => side.bands.sum(band => model.takings(side, band).0)
  ) else panic("there are two")
  expect_totals(shown[1], "Fees", fees_before, fees_after)
  expect_totals(
    shown[2],
    "Commissions",
    fees_before - model.net(kept),
    fees_after - model.net(proposal),
  )
  expect_totals(shown[3], "Net", model.net(kept), model.net(proposal))
  expect_totals(shown[4], "Fees at risk", model.at_risk(kept), model.at_risk(proposal))
  unchecked = blanks(shown[5], "Payments not checked _ _") else panic("can't read {shown[5]}")
  expect unchecked.map(count => whole(count)) == [model.unchecked(kept), model.unchecked(proposal)]

  counts = blanks(shown[7..11].join(" "), "Pay more _ Pay less _ Pay the same _ Not compared _")
    else panic("can't read the counts")
  expect counts.map(count => whole(count)) == model.payers(kept, proposal)
  listed = if shown[12..] == ["No fee changes."] { [] } else { read_ranges(shown[12..]) }
  expect shown.size > 12 and listed == model.ranges(kept, proposal)
}

test "totals that are too long to go side by side get a line each" {
  most: Amount = 1_000_000
  kept = Pricing {
    limits: Limits { ..sample().limits, check_up_to: 20 },
    bands: [Band { from: 1, to: most, flat: most }],
    payments: [Typical { amount: 100, count: 1_000_000_000 }],
  }

  proposal = Pricing { ..kept, bands: [Band { from: 1, to: most, agent_flat: most }] }
  expect compared(kept, proposal)[6..14] == [
    "Net In force 1,000,000,000,000,000.00",
    "Net Proposal -1,000,000,000,000,000.00",
    "Net Change -2,000,000,000,000,000.00",
    "Fees at risk In force 0.00",
    "Fees at risk Proposal 0.00",
    "Fees at risk Change 0.00",
    "Payments not checked In force 1,000,000,000",
    "Payments not checked Proposal 1,000,000,000",
  ]
}
