// What the screen shows, and what each key does.
part view/keys, view/tables

import unicode
import extra/term_ui as ui
import extra/tui { Run, Style }
import ./app { App, Draft, Question }
import ./cells { BandField, Cell, LimitField, PaymentField }
import ./changes
import ./findings
import ./money { show_change, show_total }
import ./revenue
import ./review { Review }
import ./splits { Split }

const plain = Style {}
const muted = Style { dim: true }
const strong = Style { bold: true }
const bad = Style { color: :red, bold: true }
const doubtful = Style { color: :yellow }

// A table marks its selected row only lightly, so that the cursor's cell stands out.
pub const theme = ui.Theme { selection: strong, inactive_selection: plain }

// This runs again after every key or timer, so change the state only inside a handler, such as
// `if ui.is_pressed(…)`.
pub fn show(edit app: App) {
  ui.intercept_keys(event => {
    app.notice = none
    if app.question is none { type_in_draft(edit app, event) } else { answer(edit app, event) }
  })

  ui.autofocus("bands")
  revenue_line(app)
  limits_line(edit app)
  ui.with_size((width, height) => {
    bands_pane(edit app, width, max_height: height * 3 / 5)
    ui.row(height: :fill, () => {
      payments_pane(edit app)
      findings_pane(app.review)
    })
  })

  footer(app)
  if focused_cell(app) is some(cell) { start_draft_on_key(edit app, cell) }
  if ui.is_pressed(:char('u')) { app.undo() }
  if ui.is_pressed(:char('U')) { app.redo() }
  if ui.is_pressed(:char('f')) { app.set_in_force() }
  if ui.is_pressed(:char('b')) { app.go_back_to_in_force() }
  if ui.is_pressed(:char('c')) { app.open_comparison() }
  if ui.is_pressed(:char('s')) { app.open_splits() }
  if ui.is_pressed(:char('q')) { ui.quit() }
  if app.split_row is some(row) { splits_dialog(edit app, row) }
  if app.comparison is some(lines) { comparison_dialog(edit app, lines) }
}

fn footer(app: App) {
  ui.column(padding: (1, 0), () => {
    messages(app)
    if app.question is some(question) { return question_lines(question) }
    if app.notice is none { ui.label(focused_cell(app)?.hint() else "", style: muted) }
    if app.draft is some(draft) {
      ui.styled_text([
        Run { text: "{draft.cell.title()}: " },
        Run { text: "{draft.text}_", style: Style { color: :cyan, bold: true } },
      ])
      key_line([("Enter", "accept"), ("Esc", "cancel")])
      ui.label("")  // The footer keeps its height, so that the panes don't move.
    } else {
      key_line(pane_keys())
      key_line([
        ("f", "set tariff in force"),
        ("b", "back to it"),
        ("c", "compare"),
        ("x", "export changes"),
      ])
      key_line([
        ("u/U", "undo/redo"),
        ("s", "splits"),
        ("t", "export tariff"),
        ("r", "export review list"),
        ("q", "quit"),
      ])
    }
  })
}

fn question_lines(question: Question) {
  (asked, at_stake, action) = match question {
    :replace_in_force => (
      "Replace the tariff in force with this table?",
      "The tariff that's now in force would be lost.",
      "replace it",
    )
    :go_back => (
      "Go back to the tariff in force?",
      "The proposal's bands, Smallest and Largest would be lost.",
      "go back",
    )
  }

  ui.text(asked, style: Style { ..doubtful, bold: true, reverse: true })
  ui.text(at_stake, style: doubtful)
  key_line([("Capital Y", action), ("Esc", "cancel")])
  ui.label("")  // The footer keeps its height.
}

fn messages(app: App) {
  if app.save_failure is some(reason) { ui.text("Not saved: {reason}", style: bad) }
  match app.notice {
    some(:done(message)) => ui.text(message, style: Style { color: :green })
    some(:refused(message) | :warning(message)) => ui.text(message, style: bad)
    none => {}
  }
}

fn pane_keys() -> List<(Str, Str)> {
  var keys: List<(Str, Str)> = [("Arrows", "move"), ("Tab", "pane")]
  if not ui.has_focus("findings") { keys.push(("0-9/Enter", "edit")) }
  if ui.has_focus("bands") or ui.has_focus("payments") {
    keys.extend([("a", "add"), ("d", "delete")])
  }

  if ui.has_focus("bands") { keys.push(("j", "join neighbors")) }
  keys
}

fn key_line(keys: [(Str, Str)]) {
  var runs = List<Run>()
  for (key, action) in keys {
    runs.push(Run { text: key, style: strong })
    runs.push(Run { text: " {action}  ", style: muted })
  }

  ui.styled_text(runs, wraps: false)
}

fn focused_cell(app: App) -> Cell? {
  (cursor, pricing) = (app.cursor, app.review.pricing)
  if ui.has_focus("limits") {
    :limit(cursor.limit_field)
  } else if ui.has_focus("bands") and not pricing.bands.is_empty() {
    :band(cursor.band, cursor.band_field)
  } else if ui.has_focus("payments") and not pricing.payments.is_empty() {
    :payment(cursor.payment, cursor.payment_field)
  } else {
    none
  }
}

fn revenue_line(app: App) {
  total = app.review.revenue
  net = Run {
    text: " Net GHS {show_total(total.net())}",
    style: if total.net() < 0 { bad } else { strong },
  }

  parts = "Fees {show_total(total.fees)}   Commissions {show_total(total.commissions)}"
  if app.review.revenue_in_force is some(in_force) {
    change = total.net() - in_force.net()
    ui.styled_text([
      net,
      Run {
        text: " ({show_change(change)} from the tariff in force)",
        style: change_style(change),
      },
    ])
    ui.text(" {parts}")
  } else {
    change = total.net() - app.opening_net
    bracket = if change == 0 { "" } else { " ({show_change(change)})" }
    ui.styled_text([
      net,
      Run { text: bracket, style: change_style(change) },
      Run { text: "   {parts}" },
    ])
  }

  if total.left_out > 0 {
    ui.text(
      " Left out, as no single band prices them: {total.left_out.with_noun("payment", "payments")}",
      style: bad,
    )
  }
}

fn change_style(change: i128) -> Style {
  if change == 0 {
    muted
  } else {
    Style { color: if change > 0 { :green } else { :red } }
  }
}

fn limits_line(edit app: App) {
  ui.control("limits", is_focused => {
    app.cursor.limit_field = after_arrows(LimitField.all, app.cursor.limit_field)
    var runs = List<Run>()
    for field in LimitField.all {
      is_selected = is_focused and field == app.cursor.limit_field
      runs.push(Run { text: " {field.title} ", style: muted })
      runs.push(Run {
        text: Cell.limit(field).text(app.review.pricing),
        style: Style { reverse: is_selected },
      })

      runs.push(Run { text: " " })
    }

    ui.styled_text(runs)
  })
}

fn findings_pane(review: Review) {
  found = findings.list(review)
  ui.panel("Findings: {found.size}", width: :fill, padding: (1, 0), () => {
    ui.scroll_list("findings", found.size + 1, at => {
      finding = found.get(at) else return ui.text(findings.scope(review), style: muted)
      ui.styled_text([
        Run {
          text: "{finding.kind.title}: ",
          style: if finding.kind is :avoidable { doubtful } else { bad },
        },
        Run { text: finding.text },
      ])
    })
  })
}

const split_columns = [
  ui.TableColumn { title: "Amount", width: :fixed(6), align: :right },
  ui.TableColumn { title: "Fee", width: :fit, align: :right },
  ui.TableColumn { title: " Cheapest pieces" },
  ui.TableColumn { title: "Saves", width: :fit, align: :right },
  ui.TableColumn { title: " In 2 or 3 payments" },
  ui.TableColumn { title: "Saves", width: :fit, align: :right },
]

fn splits_dialog(edit app: App, selected: Size) {
  review = copy app.review
  found = review.splits
  ui.dialog("splits", "Cheaper in pieces", width: :fill, height: :fill, () => {
    scope_heading(findings.scope(review))
    ui.autofocus("splits")
    app.split_row = ui.table_list("splits", split_columns, found.size, selected, (row, column) => {
      text = split_text(found[row], column)
      ui.text(
        text,
        style: Style { color: if row == selected { :cyan } else { :usual } },
        align: split_columns[column].align,
      )
    })

    messages(app)
    key_line([("↑↓ PgUp PgDn Home End", "move"), ("Esc", "back")])
    if ui.is_pressed(:escape) or ui.is_pressed(:char('s')) or ui.is_pressed(:char('q')) {
      app.split_row = none
    }
  })
}

// It may name hundreds of bands, and then it scrolls, to leave room for the list.
fn scope_heading(scope: Str) {
  most_rows = 5
  ui.with_size(height: :fit, (columns, _) => {
    if scope.size <= columns * most_rows { return ui.text(scope, style: muted) }
    ui.scroll("scope", height: :fixed(most_rows), () => ui.text(scope, style: muted))
  })
}

fn split_text(split: Split, column: Size) -> Text {
  match column {
    0 => split.cedis.with_commas()
    1 => money.show(split.fee)
    2 => " {findings.pieces(split.cheapest)}"
    3 => money.show(split.saving(split.cheapest))
    4 => if split.short is some(way) { " {findings.pieces(way)}" } else { "" }
    else => if split.short is some(way) { money.show(split.saving(way)) } else { "" }
  }
}

fn comparison_dialog(edit app: App, lines: Frozen<List<Text>>) {
  ui.dialog("comparison", changes.heading, width: :fill, height: :fill, () => {
    ui.scroll_list("comparison", lines.size, at => ui.text(lines[at]))
    messages(app)
    key_line([("↑↓ PgUp PgDn Home End", "scroll"), ("x", "export changes"), ("Esc", "back")])
    if ui.is_pressed(:escape) or ui.is_pressed(:char('c')) or ui.is_pressed(:char('q')) {
      app.comparison = none
    }
  })
}
