// The state of the editor, and what the user can do to it. It knows nothing about keys or files.
import ./cells { BandField, Cell, LimitField, PaymentField, Refusal }
import ./changes
import ./comparison
import ./coverage
import ./findings
import ./money { Cedis }
import ./pricing { Pricing, Typical, is_put_in_force }
import ./review { Review }
import ./rows

// Each pane remembers its own place. A row is 0 if its pane has none.
pub data Cursor {
  limit_field: LimitField = :smallest,
  band: Size = 0,
  band_field: BandField = :from,
  payment: Size = 0,
  payment_field: PaymentField = :amount,
}

// What's being typed into a cell. The table doesn't change until it's accepted.
pub data Draft { cell: Cell, text: Text }

// A message that stays until the next key.
pub type Notice = done(Text) | refused(Text) | warning(Text)

// What's waiting for the user's yes, since it would discard a tariff in force or a proposal.
pub type Question = replace_in_force | go_back

// What's open on the screen, which takes the keys.
pub type Mode =
  | browsing
  | typing(Draft)
  | asking(Question)
  | listing_splits(selected_row: Size)
  | comparing(lines: Frozen<List<Text>>)

pub const nothing_in_force = "There's no tariff in force. Press f to set one."

pub type App {
  // The only copy of the table is inside its review, so the two can't get out of step. It's frozen
  // because the whole state is copied at each key.
  pub readonly review: Frozen<Review>,
  // Net revenue when the table was opened, in pesewas. It's used if there's no tariff in force.
  pub readonly opening_net: i128,
  pub cursor: Cursor = Cursor {},
  pub readonly mode: Mode = :browsing,
  pub notice: Notice? = none,
  // Why the table isn't saved, until it is.
  pub save_failure: Text? = none,
  // The tables that undo and redo go to, with the nearest last.
  earlier: List<Frozen<Pricing>> = [],
  undone: List<Frozen<Pricing>> = [],
}
  // A question is open only while a yes can be carried out, so the answer needn't look again.
  claim if @mode is :asking(_) { @review.pricing.is_proposal() }
  claim if @mode is :asking(:replace_in_force) { @review.faults.is_empty() }

  claim every pub method except [request_set_in_force, answer_yes, undo, redo] {
    @review.pricing.in_force == old @review.pricing.in_force
  }

  // Nothing discards a tariff in force unasked.
  claim every pub method except [answer_yes, undo, redo] {
    if old @review.pricing.in_force is not none {
      @review.pricing.in_force == old @review.pricing.in_force
    }
  }

pub fn App.new(take pricing: Pricing) -> App {
  review = reviewed(pricing)
  App { opening_net: review.revenue.net(), review }
}

// The bands are kept in order, so that a band's neighbors are in the rows next to it.
fn reviewed(take pricing: Pricing) -> Frozen<Review> {
  pricing.bands.sort_by(band => band.from)
  Frozen.of(Review(pricing))
}

pub fn App.refuse(edit self, message: Str) { @notice = :refused(message) }

// Every edit goes through here. If it's refused, this says why, changes nothing and returns false.
fn App.change(edit self, make_change: fn(edit Pricing, edit Cursor) fails Refusal) -> Bool {
  var pricing = copy @review.pricing, cursor = @cursor
  make_change(edit pricing, edit cursor) catch refusal {
    @refuse(refusal.message)
    return false
  }

  if pricing == @review.pricing { return true }
  @earlier.push(Frozen.of(@review.pricing))
  @undone.clear()

  // The cursor stays with its band, even if that moves to another row.
  selected = pricing.bands.get(cursor.band)
  @cursor = cursor
  @switch_to(pricing)
  if selected is some(band) {
    @cursor.band = @review.pricing.bands.find(band) else panic("sorting keeps every band")
  }

  true
}

// Whatever was open was about the table as it was, so it's closed.
fn App.switch_to(edit self, take pricing: Pricing) {
  @close()
  @cursor.band = min(@cursor.band, max(pricing.bands.size - 1, 0))
  @cursor.payment = min(@cursor.payment, max(pricing.payments.size - 1, 0))
  @review = reviewed(pricing)
}

// Drops a draft, says no to a question, or leaves the list of splits or the comparison.
pub fn App.close(edit self) { @mode = :browsing }

// Starts a draft, or changes its text.
pub fn App.set_draft(edit self, take draft: Draft) { @mode = :typing(draft) }

// Returns false if the draft is refused, and leaves it to be corrected.
pub fn App.accept_draft(edit self) -> Bool {
  :typing(draft) = copy @mode else return true
  is_accepted = @change((edit pricing, edit _) => draft.cell.set(edit pricing, draft.text))
  if is_accepted { @close() }
  is_accepted
}

pub fn App.add_band(edit self) {
  _ = @change((edit pricing, edit cursor) => cursor.band = rows.add_band(edit pricing, cursor.band))
}

pub fn App.delete_band(edit self) {
  if @review.pricing.bands.is_empty() { return }
  _ = @change((edit pricing, edit cursor) => _ = pricing.bands.remove(cursor.band))
}

pub fn App.join_neighbors(edit self) {
  if @review.pricing.bands.is_empty() { return }
  _ = @change((edit pricing, edit cursor) => rows.join_neighbors(edit pricing.bands, cursor.band))
}

pub fn App.add_payment(edit self) {
  _ = @change((edit pricing, edit cursor) => {
    cursor.payment = min(cursor.payment + 1, pricing.payments.size)
    cursor.payment_field = :amount
    pricing.payments.insert(cursor.payment, Typical { amount: pricing.limits.smallest, count: 0 })
  })
}

pub fn App.delete_payment(edit self) {
  if @review.pricing.payments.is_empty() { return }
  _ = @change((edit pricing, edit cursor) => _ = pricing.payments.remove(cursor.payment))
}

const now_in_force = "This is now the tariff in force."
const back_in_force = "The table is back to the tariff in force."

// This is f. It asks first if a different tariff is in force.
pub fn App.request_set_in_force(edit self) {
  claim if not coverage.is_covered_once(old @review.pricing) {
    @review.pricing == old @review.pricing and @mode == old @mode
  } else if old @review.pricing.is_proposal() {
    @review.pricing == old @review.pricing and @mode == :asking(:replace_in_force)
  } else {
    is_put_in_force(old @review.pricing, @review.pricing) and @mode is not :asking(_)
  }

  if @review.faults.first() is some(fault) {
    @refuse("The tariff in force wasn't set. {findings.of_fault(fault).text}")
  } else if @review.pricing.in_force is none {
    @set_in_force()
  } else if @review.pricing.is_proposal() {
    @mode = :asking(:replace_in_force)
  } else {
    @notice = :done(now_in_force)
  }
}

// This is b. It asks first if there's a proposal to lose, and otherwise has nothing to change.
pub fn App.request_go_back(edit self) {
  claim @review.pricing == old @review.pricing
  claim @mode == if old @review.pricing.is_proposal() { :asking(:go_back) } else { old @mode }

  if @review.pricing.in_force is none {
    @refuse(nothing_in_force)
  } else if @review.pricing.is_proposal() {
    @mode = :asking(:go_back)
  } else {
    @notice = :done(back_in_force)
  }
}

pub fn App.answer_yes(edit self) {
  claim match old @mode {
    :asking(:replace_in_force) => is_put_in_force(old @review.pricing, @review.pricing)
    :asking(:go_back) => @review.pricing.in_force == old @review.pricing.in_force
    else => @review.pricing == old @review.pricing
  }

  :asking(question) = @mode else return
  @close()
  match question {
    :replace_in_force => @set_in_force()
    :go_back => @go_back()
  }
}

fn App.set_in_force(edit self) {
  _ = @change((edit pricing, edit _) => pricing.put_in_force())
  @notice = :done(now_in_force)
}

fn App.go_back(edit self) {
  restored = @review.pricing.as_in_force() else panic("b asks only if there's a tariff in force")
  _ = @change((edit pricing, edit _) => pricing = restored)
  @notice = :done(back_in_force)
}

// Opens the list of splits at the first that's in the selected band or above it.
pub fn App.open_splits(edit self) {
  from = @review.pricing.bands.get(@cursor.band)?.from else 0
  @select_split(@review.splits.find_where(split => Cedis(split.cedis) >= from) else 0)
}

pub fn App.select_split(edit self, row: Size) { @mode = :listing_splits(row) }

pub fn App.open_comparison(edit self) {
  found = comparison.of(@review) else return @refuse(nothing_in_force)
  @mode = :comparing(Frozen.of(changes.lines(found)))
}

pub fn App.undo(edit self) {
  pricing = @earlier.pop() else return @refuse("There's nothing to undo.")
  @undone.push(Frozen.of(@review.pricing))
  @switch_to(pricing.into_owned())
}

pub fn App.redo(edit self) {
  pricing = @undone.pop() else return @refuse("There's nothing to redo.")
  @earlier.push(Frozen.of(@review.pricing))
  @switch_to(pricing.into_owned())
}
