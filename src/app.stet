// The state of the editor, and what the user can do to it. It knows nothing about keys or files.
import ./cells { BandField, LimitField, PaymentField }
import ./pricing { Pricing }
import ./review { Review }

// Each pane remembers its own place. A row is 0 if its pane has none.
pub data Cursor {
  limit_field: LimitField = :smallest,
  band: Size = 0,
  band_field: BandField = :from,
  payment: Size = 0,
  payment_field: PaymentField = :amount,
}

pub type App {
  // The only copy of the table is inside its review, so the two can't get out of step. It's frozen
  // because the whole state is copied at each key.
  pub readonly review: Frozen<Review>,
  pub cursor: Cursor = Cursor {},
}

pub fn App.new(take pricing: Pricing) -> App { App { review: Frozen.of(Review(pricing)) } }
