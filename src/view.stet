// What the screen shows. This file has its layout, the lines at the top and the findings, and
// view/keys.stet says what each key does.
part view/dialogs, view/footer, view/keys, view/tables

import unicode
import extra/term_ui as ui
import extra/tui { Run, Style }
import ./app { App, Draft, Question }
import ./band { Charge }
import ./cells { BandField, Cell, LimitField, PaymentField }
import ./changes
import ./findings
import ./money { show_change, show_total }
import ./revenue
import ./review { Review }
import ./splits { Split }

const plain = Style {}
const muted = Style { dim: true }
const strong = Style { bold: true }
const bad = Style { color: :red, bold: true }
const doubtful = Style { color: :yellow }

// A table marks its selected row only lightly, so that the cursor's cell stands out.
pub const theme = ui.Theme { selection: strong, inactive_selection: plain }

// This runs again after every key or timer, so change the state only inside a handler, such as
// `if ui.is_pressed(…)`.
pub fn show(edit app: App) -> Export? {
  intercept_keys(edit app)
  ui.autofocus("bands")
  revenue_line(app)
  limits_line(app)
  ui.with_size((width, height) => {
    bands_pane(edit app, width, max_height: height * 3 / 5)
    ui.row(height: :fill, () => {
      payments_pane(edit app)
      findings_pane(app.review)
    })
  })

  footer(app)
  var export = browsing_keys(edit app)
  if app.mode is :listing_splits(row) { splits_dialog(edit app, row) }
  if app.mode is :comparing(lines) { export = comparison_dialog(edit app, lines) }
  export
}

fn focused_cell(app: App) -> Cell? {
  (cursor, pricing) = (app.cursor, app.review.pricing)
  if ui.has_focus("limits") {
    :limit(cursor.limit_field)
  } else if ui.has_focus("bands") and not pricing.bands.is_empty() {
    :band(cursor.band, cursor.band_field)
  } else if ui.has_focus("payments") and not pricing.payments.is_empty() {
    :payment(cursor.payment, cursor.payment_field)
  } else {
    none
  }
}

fn revenue_line(app: App) {
  total = app.review.revenue
  net = Run {
    text: " Net GHS {show_total(total.net())}",
    style: if total.net() < 0 { bad } else { strong },
  }

  parts = "Fees {show_total(total.fees)}   Commissions {show_total(total.commissions)}"
  if app.review.revenue_in_force is some(in_force) {
    change = total.net() - in_force.net()
    ui.styled_text([
      net,
      Run {
        text: " ({show_change(change)} from the tariff in force)",
        style: change_style(change),
      },
    ])
    ui.text(" {parts}")
  } else {
    change = total.net() - app.opening_net
    bracket = if change == 0 { "" } else { " ({show_change(change)})" }
    ui.styled_text([
      net,
      Run { text: bracket, style: change_style(change) },
      Run { text: "   {parts}" },
    ])
  }

  if total.left_out > 0 {
    ui.text(
      " Left out, as no single band prices them: {total.left_out.with_noun("payment", "payments")}",
      style: bad,
    )
  }
}

fn change_style(change: i128) -> Style {
  if change == 0 {
    muted
  } else {
    Style { color: if change > 0 { :green } else { :red } }
  }
}

fn limits_line(app: App) {
  ui.control("limits", is_focused => {
    var runs = List<Run>()
    for field in LimitField.all {
      is_selected = is_focused and field == app.cursor.limit_field
      runs.push(Run { text: " {field.title} ", style: muted })
      runs.push(Run {
        text: Cell.limit(field).text(app.review.pricing),
        style: Style { reverse: is_selected },
      })

      runs.push(Run { text: " " })
    }

    ui.styled_text(runs)
  })
}

fn findings_pane(review: Review) {
  found = findings.list(review)
  ui.panel("Findings: {found.size}", width: :fill, padding: (1, 0), () => {
    ui.scroll_list("findings", found.size + 1, at => {
      finding = found.get(at) else return ui.text(findings.scope(review), style: muted)
      ui.styled_text([
        Run {
          text: "{finding.kind.title}: ",
          style: if finding.kind is :easy { doubtful } else { bad },
        },
        Run { text: finding.text },
      ])
    })
  })
}
