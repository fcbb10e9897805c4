// Says in words what's wrong with a table, for the screen and for the exported list.
import unicode
import ./band { Band }
import ./coverage { Fault }
import ./money { Amount, Cedis, show, show_range }
import ./review { BandReview, EasySplit, Review }
import ./splits
import ./ways { Way }

pub table Kind | title: Str {
  gap          | "Gap"
  overlap      | "Overlap"
  loss         | "Loss"
  easy         | "Easily avoided"
}

pub data Finding { kind: Kind, text: Text }

spec fn count_of(found: [Finding], kind: Kind) -> Int {
  found.count(finding => finding.kind == kind)
}

// Gaps and overlaps come first, since they stop the tariff from being exported.
pub fn list(review: Review) -> List<Finding> {
  // There's one for each problem, and none besides.
  claim count_of(result, :gap) == review.faults.count(fault => fault.bands == 0)
  claim count_of(result, :overlap) == review.faults.count(fault => fault.bands > 0)
  claim count_of(result, :loss) == review.bands.count(verdict => verdict.loss is not none)
  claim count_of(result, :easy) == review.bands.count(verdict => verdict.easy is not none)

  var found = review.faults.map(fault => of_fault(fault))
  for at, band in review.pricing.bands {
    invariant count_of(found, :gap) == review.faults.count(fault => fault.bands == 0)
    invariant count_of(found, :overlap) == review.faults.count(fault => fault.bands > 0)
    invariant count_of(found, :loss)
      == review.bands[..at].count(verdict => verdict.loss is not none)
    invariant count_of(found, :easy)
      == review.bands[..at].count(verdict => verdict.easy is not none)

    found.append(of_band(at, band, review.bands[at]))
  }

  found
}

fn of_band(at: Size, band: Band, verdict: BandReview) -> List<Finding> {
  claim count_of(result, :gap) == 0 and count_of(result, :overlap) == 0
  claim count_of(result, :loss) == Int(verdict.loss is not none)
  claim count_of(result, :easy) == Int(verdict.easy is not none)

  name = "Band {at + 1} ({show_range(band.from, band.to)})"
  var found = List<Finding>()
  if verdict.loss is some(amount) {
    found.push(Finding { kind: :loss, text: "{name} {loss_text(band, amount)}" })
  }

  if verdict.easy is some(easy) {
    found.push(Finding { kind: :easy, text: "{name}. {easy_text(easy)}" })
  }

  found
}

pub fn of_fault(fault: Fault) -> Finding {
  claim result.kind == if fault.bands == 0 { Kind.gap } else { Kind.overlap }

  amounts = show_range(fault.from, fault.to)
  if fault.bands == 0 {
    return Finding { kind: :gap, text: "No band covers {amounts}." }
  }

  Finding { kind: :overlap, text: "{fault.bands} bands cover {amounts}." }
}

fn loss_text(band: Band, amount: Amount) -> Text {
  (fee, commission) = (band.fee(amount), band.commission(amount))
  "loses up to {show(commission - fee)} a payment. On {show(amount)} the fee is {show(fee)} and "
    + "the agent gets {show(commission)}."
}

fn easy_text(easy: EasySplit) -> Text {
  (split, way) = (easy.split, easy.way)
  "Sending {split.cedis.with_commas()} as {pieces(way)} costs {show(way.cost)} in place of "
    + "{show(split.fee)}, which saves {show(split.saving(way))}."
}

// As in 2×500 + 20.
pub fn pieces(way: Way) -> Text {
  way.parts.reversed()
    .map(part => {
      cedis = part.cedis.with_commas()
      if part.times == 1 { cedis } else { "{part.times.with_commas()}×{cedis}" }
    })
    .join(" + ")
}

// Says how far the search for splits went, so that silence about a band isn't taken for a pass.
pub fn scope(review: Review) -> Text {
  last = splits.last_checked(review.pricing)
  found = "Whole-cedi amounts up to {last.with_commas()} that are cheaper in pieces: "
    + "{review.splits.size.with_commas()}."
  is_complete = review.pricing.limits.largest < Cedis(last + 1)
  if is_complete {
    found
  } else {
    "{found} Larger amounts aren't checked{bands_over_limit(review)}."
  }
}

// As in ", in bands 3, 4, 5". It's empty if no band holds the larger amounts.
fn bands_over_limit(review: Review) -> Text {
  var numbers = List<Text>()
  for at, verdict in review.bands {
    if verdict.is_over_limit { numbers.push("{at + 1}") }
  }

  match numbers {
    [] => ""
    [number] => ", in band {number}"
    else => ", in bands {numbers.join(", ")}"
  }
}

// The list of loss-making and easily avoided bands, as it's exported.
pub fn report(review: Review) -> Text {
  var text = "Loss-making and easily avoided bands (all sums in GHS)\n\n"
  rows: List<List<Text>> = list(review).map(finding => [Text(finding.kind.title), finding.text])
  text.add(if rows.is_empty() { "None found.\n" } else { unicode.format_table(rows, []) })
  text.add("\nA band is easily avoided if at most {splits.easy_payments} whole-cedi payments ")
  text.add("in place of one save {show(review.pricing.limits.least_easy_saving())} or more.\n")
  text.add("{scope(review)}\n")
  text
}
