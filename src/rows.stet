// Changes to whole bands. They expect the bands to be in order.
import ./band { Band }
import ./cells { Refusal }
import ./coverage
import ./money { Cedis, pesewa }
import ./pricing { Pricing }

// Adds a band that fills the lowest gap, or if there's none, takes over the upper half of the
// selected band. It starts with that band's charges. Returns its row.
pub fn add_band(edit pricing: Pricing, selected: Size) -> Size {
  model = pricing.bands.get(selected) else Band { from: 0, to: 0 }
  if coverage.faults(pricing).first_where(fault => fault.bands == 0) is some(gap) {
    pricing.bands.push(Band { ..model, from: gap.from, to: gap.to })
  } else {
    if model.from == model.to {
      fail Refusal { message: "A band of one amount can't be divided." }
    }

    middle = middle_of(model)
    pricing.bands[selected] = Band { ..model, to: middle }
    pricing.bands.push(Band { ..model, from: middle + pesewa })
  }

  pricing.bands.size - 1
}

// It's a whole number of cedis, unless the band is too narrow for that.
fn middle_of(band: Band) -> Cedis {
  exact = (band.from + band.to).div(2, :down)
  whole = exact - exact % 1
  if whole >= band.from { whole } else { exact }
}

// Moves the nearer end of each neighbor to meet the band in `row`.
pub fn join_neighbors(edit bands: List<Band>, row: Size) {
  (from, to) = (bands[row].from, bands[row].to)
  (has_lower, has_higher) = (row > 0, row + 1 < bands.size)
  if (has_lower and bands[row - 1].from >= from) or (has_higher and bands[row + 1].to <= to) {
    fail Refusal {
      message: "That would leave a neighbor with no amounts. Change or delete it first.",
    }
  }

  if has_lower { bands[row - 1].to = from - pesewa }
  if has_higher { bands[row + 1].from = to + pesewa }
}
