// Draws the bands and the typical payments.
part of view

fn cell_run(app: App, cell: Cell, focused: Cell?) -> Run {
  text = cell.text(app.review.pricing)
  Run {
    text: if text.is_empty() { "none" } else { text },
    style: Style { reverse: cell == focused },
  }
}

fn net_run(total: revenue.Revenue) -> Run {
  Run { text: show_total(total.net()), style: if total.net() < 0 { bad } else { plain } }
}

// `at` is the position of its cell in each row.
data Column { at: Size, title: Str, width: Size }

// Each is as wide as its widest cell.
fn columns_of(titles: [Str], rows: [List<Run>]) -> List<Column> {
  List.filled_by(titles.size, at => {
    widest = rows.map(row => row[at].text.char_count()).max() else 0
    Column { at, title: titles[at], width: max(widest, titles[at].size) }
  })
}

// Each column has a space after it, or the scroll bar.
fn room_for(columns: [Column]) -> Int { columns.sum(column => column.width + 1) }

// Each column gets a share of any `room` that's left over.
fn draw_table(
  name: Str,
  columns: [Column],
  rows: [List<Run>],
  selected: Size,
  room: Size = 0,
) -> Size {
  spare = ((room - room_for(columns)) / columns.size).clamp(0, 4)
  headings = columns.map(column => {
    ui.TableColumn { title: column.title, width: :fixed(column.width + spare), align: :right }
  })

  ui.table_list(name, headings, rows.size, selected, (row, column) => {
    cell = rows[row][columns[column].at]
    ui.label(cell.text, style: cell.style, align: :right)
  })
}

// Leaves out a band's fields until the rest fit, first those to the right of the cursor and then
// those to its left. The band's number, the cursor's field, the flags and the net always stay.
fn narrowed(take columns: List<Column>, cursor: BandField, room: Size) -> List<Column> {
  while room_for(columns) > room and columns is [_, _, .., last_field, _, _] {
    _ = columns.remove(if last_field.title == cursor.title { 1 } else { columns.size - 3 })
  }

  columns
}

fn bands_pane(edit app: App, width: Size, max_height: Size) {
  (count, focused) = (app.review.bands.size, focused_cell(app))
  rows = List.filled_by(count, row => band_row(app, row, focused))
  titles = ["#"] + BandField.all.map(field => field.title) + ["Flags", "Net"]

  // The border takes two columns, and with the headings it takes three rows.
  room = max(width - 2, 0)
  columns = narrowed(columns_of(titles, rows), app.cursor.band_field, room)
  title = if columns.size < titles.size { "Bands (← → for more columns)" } else { "Bands" }
  ui.panel(title, height: :fixed(min(count + 3, max_height)), () => {
    app.cursor.band = draw_table("bands", columns, rows, app.cursor.band, room)
  })
}

fn band_row(app: App, row: Size, focused: Cell?) -> List<Run> {
  // Neither flag hides the other.
  claim result is [.., shown, _]
    and shown.text.starts_with("loss") == (app.review.bands[row].loss is not none)
    and shown.text.ends_with("easy") == (app.review.bands[row].dodge is not none)

  // Only a band that has passed every check is blank, and every such band is.
  claim result is [.., shown, _] and shown.text.is_empty() == review.has_passed(app.review, row)

  verdict = app.review.bands[row]
  flags = match (verdict.loss is not none, verdict.dodge is not none) {
    (true, true) => Run { text: "loss, easy", style: bad }
    (true, false) => Run { text: "loss", style: bad }
    (false, true) => Run { text: "easy", style: doubtful }
    (false, false) if verdict.has_splits => Run { text: "splits", style: muted }
    (false, false) => Run {
      text: if verdict.is_all_checked { "" } else { "unchecked" },
      style: muted,
    }
  }

  [Run { text: "{row + 1}", style: muted }]
    + BandField.all.map(field => cell_run(app, :band(row, field), focused))
    + [flags, net_run(verdict.revenue)]
}

fn payments_pane(edit app: App) {
  focused = focused_cell(app)
  rows = List.filled_by(app.review.pricing.payments.size, row => payment_row(app, row, focused))
  titles = PaymentField.all.map(field => field.title) + ["Fee"]
  ui.panel("Typical payments", width: :fit, padding: (1, 0), () => {
    app.cursor.payment = draw_table("payments", columns_of(titles, rows), rows, app.cursor.payment)
  })
}

fn payment_row(app: App, row: Size, focused: Cell?) -> List<Run> {
  pricing = app.review.pricing
  fee = if pricing.fee(pricing.payments[row].amount) is some(charge) {
    Run { text: money.show(charge) }
  } else {
    Run { text: "no fee", style: bad }
  }

  PaymentField.all.map(field => cell_run(app, :payment(row, field), focused)) + [fee]
}
