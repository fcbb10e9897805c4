// What each key does.
part of view

// Letters are commands. Any symbol starts a value, so that ,5 is refused and not taken for 5.
// Some terminals send Backspace as Ctrl-H.
fn start_draft_on_key(edit app: App, cell: Cell) {
  ui.on_event(event => {
    text: Text = match event {
      :key(:char(char), :plain) if not unicode.is_letter(char) and char != ' ' => "{char}"
      :paste(pasted) => pasted.trim()
      :key(:enter, :plain) => cell.text(app.review.pricing)
      :key(:backspace | :delete, :plain) | :key(:char('h'), :ctrl) => ""
      else => return false
    }

    app.set_draft(Draft { cell, text })
    true
  })
}

// Returns true if the draft took the event. As in a spreadsheet, moving away accepts the draft.
fn type_in_draft(edit app: App, take draft: Draft, event: tui.Event) -> Bool {
  match event {
    :key(:char(char), :plain) => app.set_draft(Draft { ..draft, text: "{draft.text}{char}" })
    :paste(pasted) => app.set_draft(Draft { ..draft, text: draft.text + pasted.trim() })
    :key(:backspace, _) | :key(:char('h'), :ctrl) => {
      _ = draft.text.pop()
      app.set_draft(draft)
    }
    :key(:escape, _) => app.close()
    :key(:enter, _) => _ = app.accept_draft()
    :key(:up | :down | :left | :right | :tab, _) => return not app.accept_draft()
    else => return not always_works(event)
  }

  true
}

// Returns true if the question took the event. It takes the rest of a stray word, too.
pub fn answer(edit app: App, event: tui.Event) -> Bool {
  claim if event is not :key(:char('Y'), :plain) { app.review.pricing == old app.review.pricing }

  if event is :key(:char('Y'), :plain) { app.answer_yes() }
  if event is :key(:escape, _) { app.close() }
  not always_works(event)
}

// These end, redraw and suspend the editor.
fn always_works(event: tui.Event) -> Bool { event is :key(:char('c' | 'l' | 'z'), :ctrl) }

// Returns the field that Left or Right moves to, which stays put at the ends.
fn after_arrows<T: Copy + Equal>(fields: [T], field: T) -> T {
  at = fields.find(field) else panic("every field is listed")
  if ui.is_pressed(:left) and at > 0 { return fields[at - 1] }
  if ui.is_pressed(:right) and at + 1 < fields.size { return fields[at + 1] }
  field
}

// The key works in the comparison too, though a dialog keeps keys from the shortcuts outside it.
pub fn is_export_of_changes_pressed(app: App) -> Bool {
  if app.mode is not :comparing(_) { return ui.is_pressed(:char('x')) }
  var is_pressed = false
  ui.intercept_keys(event => {
    is_pressed = event is :key(:char('x'), :plain)
    is_pressed
  })

  is_pressed
}
