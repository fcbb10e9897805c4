// Puts a comparison into words, which are the same on the screen and in the export.
import unicode
import ./comparison { Comparison, Payers, Side }
import ./money { show, show_change, show_range, show_total }
import ./pricing { Limits }
import ./ranges { Difference, Range }

pub const heading = "The proposal compared with the tariff in force (all sums in GHS)"

// What a screen of 80 columns has room for, inside a border and beside a scroll bar.
const widest_table = 75

pub fn lines(found: Comparison) -> List<Text> {
  listed = found.ranges.map(range => range_text(range)).join("")
  text = [
    totals(found.in_force, found.proposal),
    "Typical payments\n{payer_counts(found.payers)}",
    "Ranges that change\n{if found.ranges.is_empty() { "No fee changes.\n" } else { listed }}",
    notes(found.limits),
  ].join("\n")

  text.lines().map(line => Text(line))
}

pub fn report(found: Comparison) -> Text { "{heading}\n\n{lines(found).join("\n")}\n" }

fn totals(before: Side, after: Side) -> Text {
  rows: List<List<Text>> = [
    ["", "In force", "Proposal", "Change"],
    total_row("Fees", before.revenue.fees, after.revenue.fees),
    total_row("Commissions", before.revenue.commissions, after.revenue.commissions),
    total_row("Net", before.revenue.net(), after.revenue.net()),
    total_row("Fees at risk", before.risk.fees, after.risk.fees),
    [
      "Payments not checked",
      before.risk.unchecked.with_commas(),
      after.risk.unchecked.with_commas(),
    ],
  ]

  across = unicode.format_table(rows, [:left, :right, :right, :right])
  if across.lines().all(line => line.size <= widest_table) { return across }

  // Figures that are too long to go side by side get a line each.
  stacked: List<List<Text>> = rows[1..].flat_map(row => {
    List.filled_by(row.size - 1, at => [row[0], rows[0][at + 1], row[at + 1]])
  })

  unicode.format_table(stacked, [:left, :left, :right])
}

fn total_row(title: Str, before: i128, after: i128) -> List<Text> {
  [title, show_total(before), show_total(after), show_change(after - before)]
}

fn payer_counts(payers: Payers) -> Text {
  rows: List<List<Text>> = [
    ["Pay more", payers.more.with_commas()],
    ["Pay less", payers.less.with_commas()],
    ["Pay the same", payers.same.with_commas()],
    ["Not compared", payers.not_compared.with_commas()],
  ]

  unicode.format_table(rows, [:left, :right])
}

fn range_text(range: Range) -> Text {
  amounts = show_range(range.from, range.to)
  match range.change {
    :no_longer_permitted => "{amounts}: no longer permitted\n"
    :no_fee => "{amounts}: no fee\n"
    :newly_permitted => "{amounts}: newly permitted\n"
    :fees(rise, cut) => {
      var text = "{amounts}:\n"
      if rise is some(top) {
        text.add("  largest rise {size_text(top)}, from {show(top.low)} to {show(top.high)}\n")
      }

      if cut is some(top) {
        text.add("  largest cut {size_text(top)}, from {show(top.high)} to {show(top.low)}\n")
      }

      text
    }
  }
}

fn size_text(top: Difference) -> Text { "{show(top.high - top.low)} at {show(top.amount)}" }

fn notes(limits: Limits) -> Text {
  "Net assumes that nobody splits a payment. Fees at risk are the savings on those that two or three "
    + "whole-cedi payments send for at least {show(limits.least_easy_saving())} less. "
    + "A payment isn't checked for that if it has pesewas or is above {limits.check_up_to.with_commas()}, "
    + "and isn't compared if either side gives it no fee.\n"
}
