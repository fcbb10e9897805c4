// The list of splits. The comparison's tests are in comparison.tests.
import ../keyboard { down, end, escape }
import ../model
import ../pricing { sample }
import ../reader { pesewas, squeezed }

test "s lists the splits, and Esc goes back to the same cell" {
  expect has_row(screen_of(sample(), "s"), "501 6.01 500 + 1 3.01")
  expect has_row(screen_of(sample(), "s{end}"), "1,000 11.00 2×500 6.00 2×500 6.00")
  expect cursor_after("\t{down}s{down}d5{escape}") == "55.00"
}

test "the list of splits opens at the selected band's first" {
  var pricing = model.awkward_table()
  (pricing.bands[1].to, pricing.bands[2].from) = (2.99, 3)
  var display = Display(pricing)
  _ = display.press("{down}{down}s")
  expect display.app.mode is :listing_splits(row) and display.app.review.splits[row].cedis == 3
}

test "the list of splits may be empty" {
  expect screen_of(sample(), "{down.repeat(3)}ds{down}").contains("cheaper in pieces: 0.")
}

test "hundreds of unchecked bands leave room for the list of splits, and Tab reaches them all" {
  var display = Display(model.crowded_table())
  screen = display.press("s{down}").text()
  expect display.app.mode is :listing_splits(1) and screen.contains("in bands 4, 5, 6,")
  expect has_row(screen, "6 2.90 6×1 2.84 3×2 2.60")
  expect screen_of(model.crowded_table(), "s\t{end}").contains("597.")
}

test "the list of splits gives each way its own saving" {
  expect has_row(screen_of(model.awkward_table(), "s"), "6 2.90 6×1 2.84 3×2 2.60")
}

test "each split on the screen adds up and saves what it says, and none is missing" (seed: Int) {
  pricing = model.small_table(seed)
  (rows, savings) = (large_screen(pricing, "s").split_off(3), model.savings(pricing))
  expect squeezed(rows[savings.size]).is_empty()
  for at, saving in savings {
    cells = squeezed(rows[at]).replace(" + ", "+").words().map(cell => cell.replace("+", " + "))
    expect cells.size == if saving.short > 0 { 6 } else { 4 }
    expect reader.whole(cells[0]) == saving.cedis
    expect model.fee(pricing, saving.cedis * 100) == pesewas(cells[1])
    expect reader.saving_from(pricing, saving.cedis, cells[2]) == saving.most
    expect pesewas(cells[3]) == saving.most
    if saving.short == 0 { continue }
    expect reader.saving_from(pricing, saving.cedis, cells[4]) == saving.short
    expect pesewas(cells[5]) == saving.short and reader.payments(cells[4]).size <= 3
  }
}
