// Draws the messages, the question or the value being typed, and the lines that list the keys.
part of view

fn footer(app: App) {
  ui.column(padding: (1, 0), () => {
    messages(app)
    if app.mode is :asking(question) { return question_lines(question) }
    if app.notice is none { ui.label(focused_cell(app)?.hint() else "", style: muted) }
    if app.mode is :typing(draft) {
      ui.styled_text([
        Run { text: "{draft.cell.title()}: " },
        Run { text: "{draft.text}_", style: Style { color: :cyan, bold: true } },
      ])
      key_line([("Enter", "accept"), ("Esc", "cancel")])
      ui.label("")  // The footer keeps its height, so that the panes don't move.
    } else {
      key_line(pane_keys())
      key_line([
        ("f", "set tariff in force"),
        ("b", "back to it"),
        ("c", "compare"),
        ("x", "export changes"),
      ])
      key_line([
        ("u/U", "undo/redo"),
        ("s", "splits"),
        ("t", "export tariff"),
        ("r", "export review list"),
        ("q", "quit"),
      ])
    }
  })
}

fn question_lines(question: Question) {
  (asked, at_stake, action) = match question {
    :replace_in_force => (
      "Replace the tariff in force with this table?",
      "The tariff that's now in force would be lost.",
      "replace it",
    )
    :go_back => (
      "Go back to the tariff in force?",
      "The proposal's bands, Smallest and Largest would be lost.",
      "go back",
    )
  }

  ui.text(asked, style: Style { ..doubtful, bold: true, reverse: true })
  ui.text(at_stake, style: doubtful)
  key_line([("Capital Y", action), ("Esc", "cancel")])
  ui.label("")  // The footer keeps its height.
}

fn messages(app: App) {
  if app.save_failure is some(reason) { ui.text("Not saved: {reason}", style: bad) }
  match app.notice {
    some(:done(message)) => ui.text(message, style: Style { color: :green })
    some(:refused(message) | :warning(message)) => ui.text(message, style: bad)
    none => {}
  }
}

fn pane_keys() -> List<(Str, Str)> {
  var keys: List<(Str, Str)> = [("Arrows", "move"), ("Tab", "pane")]
  if not ui.has_focus("findings") { keys.push(("0-9/Enter", "edit")) }
  if ui.has_focus("bands") or ui.has_focus("payments") {
    keys.extend([("a", "add"), ("d", "delete")])
  }

  if ui.has_focus("bands") { keys.push(("j", "join neighbors")) }
  keys
}

fn key_line(keys: [(Str, Str)]) {
  var runs = List<Run>()
  for (key, action) in keys {
    runs.push(Run { text: key, style: strong })
    runs.push(Run { text: " {action}  ", style: muted })
  }

  ui.styled_text(runs, wraps: false)
}
