// What each key does. The widgets keep only the keys that scroll a list or move up and down it, and
// Tab, which moves between them.
part of view

// An export that a key has asked for. It's left to the caller, so that the view needs no files.
pub type Export = tariff | review | changes

// This gets each key first. A draft or a question keeps nearly all of them from the functions
// below.
fn intercept_keys(edit app: App) {
  ui.intercept_keys(event => {
    app.notice = none

    // Some terminals send Backspace as Ctrl-H.
    typed: tui.Event = if event is :key(:char('h'), :ctrl) {
      :key(:backspace, :plain)
    } else {
      event
    }

    match app.mode {
      :browsing => start_draft(edit app, typed)
      :typing(draft) => type_in_draft(edit app, draft, typed)
      :asking(_) => answer(edit app, event)
      :listing_splits(_) | :comparing(_) => false
    }
  })
}

// Returns true if the event started a draft. Letters are commands. Any symbol starts a value, so
// that ,5 is refused and not taken for 5.
fn start_draft(edit app: App, event: tui.Event) -> Bool {
  cell = focused_cell(app) else return false
  text: Text = match event {
    :key(:char(char), :plain) if not unicode.is_letter(char) and char != ' ' => "{char}"
    :paste(pasted) => pasted.trim()
    :key(:enter, :plain) => cell.text(app.review.pricing)
    :key(:backspace | :delete, :plain) => ""
    else => return false
  }

  app.set_draft(Draft { cell, text })
  true
}

// Returns true if the draft took the event. As in a spreadsheet, moving away accepts the draft.
fn type_in_draft(edit app: App, take draft: Draft, event: tui.Event) -> Bool {
  match event {
    :key(:char(char), :plain) => app.set_draft(Draft { ..draft, text: "{draft.text}{char}" })
    :paste(pasted) => app.set_draft(Draft { ..draft, text: draft.text + pasted.trim() })
    :key(:backspace, _) => {
      _ = draft.text.pop()
      app.set_draft(draft)
    }
    :key(:escape, _) => app.close()
    :key(:enter, _) => _ = app.accept_draft()
    :key(:up | :down | :left | :right | :tab, _) => return not app.accept_draft()
    else => return not always_works(event)
  }

  true
}

// Returns true if the question took the event. It takes the rest of a stray word, too.
pub fn answer(edit app: App, event: tui.Event) -> Bool {
  claim if event is not :key(:char('Y'), :plain) { app.review.pricing == old app.review.pricing }

  if event is :key(:char('Y'), :plain) { app.answer_yes() }
  if event is :key(:escape, _) { app.close() }
  not always_works(event)
}

// These end, redraw and suspend the editor.
fn always_works(event: tui.Event) -> Bool { event is :key(:char('c' | 'l' | 'z'), :ctrl) }

// The keys of the main screen.
fn browsing_keys(edit app: App) -> Export? {
  if ui.has_focus("limits") {
    app.cursor.limit_field = after_arrows(LimitField.all, app.cursor.limit_field)
  } else if ui.has_focus("bands") {
    app.cursor.band_field = after_arrows(BandField.all, app.cursor.band_field)
    if is_pressed('a') { app.add_band() }
    if is_pressed('d') { app.delete_band() }
    if is_pressed('j') { app.join_neighbors() }
  } else if ui.has_focus("payments") {
    app.cursor.payment_field = after_arrows(PaymentField.all, app.cursor.payment_field)
    if is_pressed('a') { app.add_payment() }
    if is_pressed('d') { app.delete_payment() }
  }

  if is_pressed('u') { app.undo() }
  if is_pressed('U') { app.redo() }
  if is_pressed('f') { app.request_set_in_force() }
  if is_pressed('b') { app.request_go_back() }
  if is_pressed('c') { app.open_comparison() }
  if is_pressed('s') { app.open_splits() }
  if is_pressed('q') { ui.quit() }
  if is_pressed('t') { return :tariff }
  if is_pressed('r') { return :review }
  if is_pressed('x') { :changes } else { none }
}

// A dialog keeps keys from the shortcuts outside it, so each of these is called inside its own.
fn splits_keys(edit app: App) {
  if ui.is_pressed(:escape) or is_pressed('s') or is_pressed('q') { app.close() }
}

fn comparison_keys(edit app: App) -> Export? {
  if ui.is_pressed(:escape) or is_pressed('c') or is_pressed('q') { app.close() }
  if is_pressed('x') { :changes } else { none }
}

fn is_pressed(letter: Char) -> Bool { ui.is_pressed(:char(letter)) }

// Returns the field that Left or Right moves to, which stays put at the ends.
fn after_arrows<T: Copy + Equal>(fields: [T], field: T) -> T {
  at = fields.find(field) else panic("every field is listed")
  if ui.is_pressed(:left) and at > 0 { return fields[at - 1] }
  if ui.is_pressed(:right) and at + 1 < fields.size { return fields[at + 1] }
  field
}
