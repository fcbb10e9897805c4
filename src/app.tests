import ./band { Band }
import ./model
import ./money { Step }
import ./pricing { Limits, sample }
import ./in_force { InForce }

type Row = Int where 0 <= it <= 5
type Typed = Int where -1 <= it <= 25

type Action =
  | type_limit(LimitField, Typed)
  | type_band(Row, BandField, Typed)
  | type_step(Row, Step?)
  | type_payment(Row, PaymentField, Typed)
  | add_band(Row)
  | delete_band(Row)
  | join(Row)
  | add_payment(Row)
  | delete_payment(Row)
  | set_in_force(is_meant: Bool)
  | go_back(is_meant: Bool)
  | undo
  | redo

fn App.select(edit self, row: Row) {
  @cursor.band = row % max(@review.pricing.bands.size, 1)
  @cursor.payment = row % max(@review.pricing.payments.size, 1)
}

// Types into the editor, and makes the same change to `expected`.
fn App.enter(edit self, cell: Cell, typed: Str, edit expected: Pricing) {
  @set_draft(Draft { cell, text: typed })
  expect @accept_draft() == (@mode is :browsing)
  @close()
  cell.set(edit expected, typed)
}

// Expects this question if the table is a proposal, and answers it. Returns whether it said yes.
fn App.answer_any(edit self, question: Question, is_meant: Bool, before: Pricing) -> Bool {
  is_asked = model.is_proposal(before)
  expect @mode == if is_asked { :asking(question) } else { :browsing }
  expect not is_asked or @review.pricing == before
  if is_meant { @answer_yes() } else { @close() }
  is_asked and is_meant
}

// Performs the action in the editor, and then edits `expected`. Fails if the edit should be
// refused.
fn App.perform(edit self, action: Action, edit expected: Pricing) {
  match action {
    :type_band(row, _, _)
      | :type_step(row, _)
      | :type_payment(row, _, _)
      | :add_band(row)
      | :delete_band(row)
      | :join(row)
      | :add_payment(row)
      | :delete_payment(row) => @select(row)
    :type_limit(_, _) | :set_in_force(_) | :go_back(_) | :undo | :redo => {}
  }

  (band, payment) = (@cursor.band, @cursor.payment)
  (has_bands, has_payments) = (expected.bands.size > 0, expected.payments.size > 0)
  match action {
    :type_limit(field, typed) => @enter(:limit(field), "{typed}", edit expected)
    :type_band(_, field, typed) => if has_bands {
      @enter(:band(band, field), "{typed}", edit expected)
    }
    :type_step(_, size) => if has_bands {
      @enter(:band(band, :step), size?.text() else "", edit expected)
    }
    :type_payment(_, field, typed) => if has_payments {
      @enter(:payment(payment, field), "{typed}", edit expected)
    }
    :add_band(_) => {
      @add_band()
      _ = rows.add_band(edit expected, band)
    }
    :delete_band(_) => {
      @delete_band()
      if has_bands { _ = expected.bands.remove(band) }
    }
    :join(_) => {
      @join_neighbors()
      if has_bands { rows.join_neighbors(edit expected.bands, band) }
    }
    :add_payment(_) => {
      @add_payment()
      added = Typical { amount: expected.limits.smallest, count: 0 }
      expected.payments.insert(if has_payments { payment + 1 } else { 0 }, added)
    }
    :delete_payment(_) => {
      @delete_payment()
      if has_payments { _ = expected.payments.remove(payment) }
    }
    :set_in_force(is_meant) => {
      @request_set_in_force()
      if not model.is_covered(expected) { fail Refusal { message: "a gap or an overlap" } }
      if not @answer_any(:replace_in_force, is_meant, expected) and expected.in_force is not none {
        return
      }

      (smallest, largest) = (expected.limits.smallest, expected.limits.largest)
      expected.in_force = InForce { smallest, largest, bands: expected.bands }
    }
    :go_back(is_meant) => {
      @request_go_back()
      kept = expected.in_force else fail Refusal { message: "nothing in force" }
      if not @answer_any(:go_back, is_meant, expected) { return }
      expected.limits = Limits { ..expected.limits, smallest: kept.smallest, largest: kept.largest }
      expected.bands = kept.bands
    }
    :undo => @undo()
    :redo => @redo()
  }
}

test "edits, undo and redo agree with a plain list of tables" (seed: Int, actions: [Action; 20]) {
  var app = App(each(model.small_table(seed), model.small_pair(seed).1))
  var history: List<Pricing> = [app.review.pricing], at = 0
  for action in actions {
    var expected = copy history[at], is_refused = false
    app.notice = none
    app.perform(action, edit expected) catch _ { is_refused = true }
    expected.bands.sort_by(band => band.from)
    if action is :undo | :redo {
      next = if action is :undo { at - 1 } else { at + 1 }
      if 0 <= next < history.size { at = next } else { is_refused = true }
    } else if not is_refused and expected != history[at] {
      at += 1
      history.truncate(at)
      history.push(expected)
    }

    expect app.review.pricing == history[at] and app.mode is :browsing
    expect (app.notice is some(:refused(_))) == is_refused
    expect app.cursor.band < max(history[at].bands.size, 1)
    expect app.cursor.payment < max(history[at].payments.size, 1)
  }
}

test "bands that start together, or are repeated, are compared in any order" {
  // These are above the largest payment, so they aren't an overlap.
  (one, other) = (Band { from: 20_000, to: 20_001 }, Band { from: 20_000, to: 20_001, flat: 1 })
  (kept, proposed, is_asked) = each(
    ([one, one, other], [other, one, one], false),
    ([one, one, other], [one, other, other], true),
  )
  proposal = Pricing { ..sample(), bands: sample().bands + proposed }
  var app = App(model.with_in_force(proposal, Pricing { ..proposal, bands: sample().bands + kept }))
  if each(false, true) { app.request_set_in_force() } else { app.request_go_back() }
  expect (app.mode is :asking(_)) == is_asked and app.earlier.is_empty()
}
