// The state of the editor, and what the user can do to it. It knows nothing about keys or files.
import ./cells { BandField, Cell, LimitField, PaymentField }
import ./pricing { Pricing }
import ./review { Review }

// Each pane remembers its own place. A row is 0 if its pane has none.
pub data Cursor {
  limit_field: LimitField = :smallest,
  band: Size = 0,
  band_field: BandField = :from,
  payment: Size = 0,
  payment_field: PaymentField = :amount,
}

// What's being typed into a cell. The table doesn't change until it's accepted.
pub data Draft { cell: Cell, text: Text }

// A message that stays until the next key.
pub type Notice = done(Text) | refused(Text)

pub type App {
  // The only copy of the table is inside its review, so the two can't get out of step. It's frozen
  // because the whole state is copied at each key.
  pub readonly review: Frozen<Review>,
  // Net revenue when the table was opened, in pesewas.
  pub readonly opening_net: i128,
  pub cursor: Cursor = Cursor {},
  pub draft: Draft? = none,
  pub notice: Notice? = none,
}

pub fn App.new(take pricing: Pricing) -> App {
  review = reviewed(pricing)
  App { opening_net: review.revenue.net(), review }
}

// The bands are kept in order, so that a band's neighbors are in the rows next to it.
fn reviewed(take pricing: Pricing) -> Frozen<Review> {
  pricing.bands.sort_by(band => band.from)
  Frozen.of(Review(pricing))
}

// The cursor stays with its band, even if that moves to another row.
fn App.change_to(edit self, take pricing: Pricing) {
  if pricing == @review.pricing { return }
  selected = pricing.bands.get(@cursor.band)
  @review = reviewed(pricing)
  if selected is some(band) {
    @cursor.band = @review.pricing.bands.find(band) else panic("sorting keeps every band")
  }
}

// Returns false if the draft is refused, and leaves it to be corrected.
pub fn App.accept_draft(edit self) -> Bool {
  draft = @draft else return true
  var pricing = copy @review.pricing
  draft.cell.set(edit pricing, draft.text) catch refusal {
    @notice = :refused(refusal.message)
    return false
  }

  @draft = none
  @change_to(pricing)
  true
}
