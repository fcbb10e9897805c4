import ./model
import ./pricing { Pricing, sample }
import ./reader { blanks, pesewas }

test "the list names each band that loses money or is easily avoided" {
  var pricing = sample()
  pricing.limits.easy_saving = 6
  expect report(Review(pricing)).lines() == [
    "Loss-making and easily avoided bands (all sums in GHS)",
    "",
    "Loss            Band 2 (50.01 to 250.00) loses up to 0.10 a payment. On 50.01 the fee is 0.50 "
      + "and the agent gets 0.60.",
    "Easily avoided  Band 4 (500.01 to 1,000.00). Sending 1,000 as 2×500 costs 5.00 in place of "
      + "11.00, which saves 6.00.",
    "",
    "A band is easily avoided if at most 3 whole-cedi payments in place of one save 6.00 or more.",
    "Whole-cedi amounts up to 2,000 that are cheaper in pieces: {Review(pricing).splits.size}. "
      + "Larger amounts aren't checked, in band 5.",
  ]
}

test "gaps and overlaps come first" {
  var pricing = sample()
  (pricing.bands[0].to, pricing.bands[2].from) = (49, 250)
  expect list(Review(pricing))[..2] == [
    Finding { kind: :gap, text: "No band covers 49.01 to 50.00." },
    Finding { kind: :overlap, text: "2 bands cover 250.00." },
  ]
}

test "an overlap says how many bands it's in" {
  pricing = Pricing { ..sample(), bands: List.filled(3, Band { from: 1, to: 10_000 }) }
  expect list(Review(pricing))
    == [Finding { kind: :overlap, text: "3 bands cover 1.00 to 10,000.00." }]
}

test "a sound table says that nothing was found" {
  var pricing = Pricing { ..sample(), bands: [Band { from: 1, to: 500.5, flat: 1 }] }
  pricing.limits.largest = 500.5
  text = report(Review(pricing))
  expect text.contains("None found.")
    and text.ends_with("up to 500 that are cheaper in pieces: 0.\n")
}

test "the list names a band until the check's limit reaches its end" {
  var pricing = model.steep_table()
  expect report(Review(pricing)).contains("None found.")
  expect report(Review(pricing)).lines().last()
    == "Whole-cedi amounts up to 2,000 that are cheaper in pieces: 0. "
      + "Larger amounts aren't checked, in band 2."

  pricing.limits.check_up_to = 2_001
  text = report(Review(pricing))
  expect text.contains("Easily avoided  Band 2") and text.contains("which saves 20.00.")
  expect text.ends_with("Larger amounts aren't checked, in band 2.\n")
  pricing.limits.check_up_to = 5_000
  expect not report(Review(pricing)).contains("Larger amounts")
}

test "no band is named if the larger amounts are in a gap" {
  var pricing = model.steep_table()
  pricing.bands[1].to = 2_000.99
  expect report(Review(pricing)).ends_with("pieces: 0. Larger amounts aren't checked.\n")
}

test "pieces are listed from the largest" {
  split = Review(sample()).splits.first_where(each => each.cedis == 520) else panic("it's there")
  expect pieces(split.cheapest) == "500 + 20"
}

test "large pieces and counts have commas" {
  expect pieces(Way {
    parts: [
      ways.Part { cedis: 1, fee: 0, times: 1_200 },
      ways.Part { cedis: 2_500, fee: 0, times: 3 },
    ],
  }) == "3×2,500 + 1,200×1"
}

test "a band can be listed twice, and its easy split is given though a longer one saves more" {
  expect list(Review(model.awkward_table())).map(finding => finding.text) == [
    "Band 3 (2.01 to 6.00) loses up to 0.20 a payment. On 2.01 the fee is 1.30 and the agent gets "
      + "1.50.",
    "Band 3 (2.01 to 6.00). Sending 6 as 3×2 costs 0.30 in place of 2.90, which saves 2.60.",
  ]
}

// Returns the blanks of each line that fits `pattern`.
fn lines_like(text: Str, pattern: Str) -> List<List<Text>> {
  text.lines().filter_map(line => blanks(reader.squeezed(line), pattern))
}

fn read_range(text: Str) -> (Int, Int) {
  (from, to) = text.cut_text(" to ")
  (pesewas(from), pesewas(to else from))
}

test "the exported list has each loss, and its figures are the table's" (seed: Int) {
  pricing = model.small_table(seed)
  text = report(Review(pricing))
  for at, band in pricing.bands {
    listed = lines_like(
      text,
      "Loss Band {at + 1} (_) loses up to _ a payment. On _ the fee is _ and the agent gets _",
    )
    expect listed.size == Int(model.loss(pricing, band) > 0)
    [[ends, loss, amount, fee, commission]] = listed else continue
    expect read_range(ends) == (band.from.units, band.to.units)
    expect model.is_in(band, pesewas(amount)) and model.is_permitted(pricing, pesewas(amount))
    (charged, paid) = (pesewas(fee), pesewas(commission.trim_suffix(".")))
    expect charged == model.fee_in(band, pesewas(amount))
    expect paid == model.commission_in(band, pesewas(amount))
    expect pesewas(loss) == paid - charged and pesewas(loss) == model.loss(pricing, band)
  }
}

test "the exported list has each easily avoided band, and its pieces save what it says" (
  seed: Int,
) {
  pricing = model.small_table(seed)
  (text, savings) = (report(Review(pricing)), model.savings(pricing))
  for at, band in pricing.bands {
    listed = lines_like(
      text,
      "Easily avoided Band {at + 1} (_). Sending _ as _ costs _ in place of _, which saves _",
    )
    easiest = model.easiest(pricing, savings, band)
    expect listed.size == Int(easiest is not none)
    [[ends, amount, parts, cost, fee, saves]] = listed else continue
    (cedis, saving) = (reader.whole(amount), pesewas(saves.trim_suffix(".")))
    expect read_range(ends) == (band.from.units, band.to.units)
    expect easiest?.cedis == cedis and easiest?.short == saving
    expect reader.saving_from(pricing, cedis, parts) == saving and reader.payments(parts).size <= 3
    expect model.fee(pricing, cedis * 100) == pesewas(fee)
      and pesewas(fee) - pesewas(cost) == saving
  }
}

test "the list names each band that holds a permitted whole cedi above the limit" (seed: Int) {
  pricing = model.small_table(seed)
  var numbers = List<Text>()
  for at, band in pricing.bands {
    if model.whole_cedis(pricing, band).any(cedis => cedis > pricing.limits.check_up_to) {
      numbers.push("{at + 1}")
    }
  }

  (_, some(ending)) = report(Review(pricing)).cut_text(" Larger amounts aren't checked") else {
    expect numbers.is_empty()
    return
  }

  expect ending == match numbers {
    [] => ".\n"
    [number] => ", in band {number}.\n"
    else => ", in bands {numbers.join(", ")}.\n"
  }
}

test "the list says how far it looked, and for what saving" (seed: Int) {
  pricing = model.small_table(seed)
  (text, limits) = (report(Review(pricing)), pricing.limits)
  (whole_cedis, count) = (limits.largest.units / 100, model.savings(pricing).size)
  expect text.contains(
    "up to {min(whole_cedis, limits.check_up_to)} that are cheaper in pieces: {count}."
  )
  expect text.contains("Larger amounts aren't checked") == (whole_cedis > limits.check_up_to)
  expect text.contains(
    "save {if limits.easy_saving == 0 { "0.01" } else { limits.easy_saving.text() }} or more"
  )
}
