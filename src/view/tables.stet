// Draws the bands and the typical payments.
part of view

fn cell_run(app: App, cell: Cell, focused: Cell?) -> Run {
  text = cell.text(app.review.pricing)
  Run {
    text: if text.is_empty() { "none" } else { text },
    style: Style { reverse: cell == focused },
  }
}

fn net_run(total: revenue.Revenue) -> Run {
  Run { text: show_total(total.net()), style: if total.net() < 0 { bad } else { plain } }
}

data Column {
  title: Text,
  cells: List<Run>,
  width: Size,
  // The band's field that it shows, if any. No other column is left out for lack of room.
  field: BandField?,
}

// It's as wide as its title or its widest cell.
fn Column.new(title: Str, take cells: List<Run>, field: BandField? = none) -> Column {
  widest = cells.map(cell => cell.text.char_count()).max() else 0
  Column { title, cells, width: max(widest, title.size), field }
}

// Each column has a space after it, or the scroll bar.
fn room_for(columns: [Column]) -> Int { columns.sum(column => column.width + 1) }

// Returns the row that's now selected. Each column gets a share of any `room` that's left over.
fn draw_table(name: Str, columns: [Column], selected: Size, room: Size = 0) -> Size {
  spare = ((room - room_for(columns)) / columns.size).clamp(0, 4)
  headings = columns.map(column => {
    ui.TableColumn { title: column.title, width: :fixed(column.width + spare), align: :right }
  })

  ui.table_list(name, headings, columns[0].cells.size, selected, (row, column) => {
    cell = columns[column].cells[row]
    ui.label(cell.text, style: cell.style, align: :right)
  })
}

// Leaves out a band's fields until the rest fit, first those to the right of the cursor and then
// those to its left, the farthest first. The cursor's own field always stays.
fn narrowed(take columns: List<Column>, cursor: BandField, room: Size) -> List<Column> {
  (to_left, to_right) = (BandField.all[..Int(cursor)], BandField.all[Int(cursor) + 1..])
  for field in to_right.reversed() + to_left {
    if room_for(columns) <= room { break }
    columns.retain(column => column.field != field)
  }

  columns
}

fn bands_pane(edit app: App, width: Size, max_height: Size) {
  // The border takes two columns, and with the headings it takes three rows.
  (room, height) = (max(width - 2, 0), min(app.review.bands.size + 3, max_height))
  columns = band_columns(app, focused_cell(app))
  title = if room_for(columns) <= room { "Bands" } else { "Bands (← → for more columns)" }
  shown = narrowed(columns, app.cursor.band_field, room)
  ui.panel(title, height: :fixed(height), () => {
    app.cursor.band = draw_table("bands", shown, app.cursor.band, room)
  })
}

fn band_columns(app: App, focused: Cell?) -> List<Column> {
  count = app.review.bands.size
  var columns: List<Column> = [
    Column("#", List.filled_by(count, row => Run { text: "{row + 1}", style: muted })),
  ]
  for field in BandField.all {
    cells = List.filled_by(count, row => cell_run(app, :band(row, field), focused))
    columns.push(Column(field.title, cells, field))
  }

  columns.push(Column("Flags", List.filled_by(count, row => flags_run(app, row))))
  columns.push(Column("Net", app.review.bands.map(verdict => net_run(verdict.revenue))))
  columns
}

fn flags_run(app: App, row: Size) -> Run {
  // Neither flag hides the other.
  claim result.text.starts_with("loss") == (app.review.bands[row].loss is not none)
    and result.text.ends_with("easy") == (app.review.bands[row].easy is not none)

  // Only a band that has passed every check is blank, and every such band is.
  claim result.text.is_empty() == review.has_passed(app.review, row)

  verdict = app.review.bands[row]
  match (verdict.loss is not none, verdict.easy is not none) {
    (true, true) => Run { text: "loss, easy", style: bad }
    (true, false) => Run { text: "loss", style: bad }
    (false, true) => Run { text: "easy", style: doubtful }
    (false, false) if verdict.has_splits => Run { text: "splits", style: muted }
    (false, false) => Run {
      text: if verdict.is_all_checked { "" } else { "unchecked" },
      style: muted,
    }
  }
}

fn payments_pane(edit app: App) {
  columns = payment_columns(app, focused_cell(app))
  ui.panel("Typical payments", width: :fit, padding: (1, 0), () => {
    app.cursor.payment = draw_table("payments", columns, app.cursor.payment)
  })
}

fn payment_columns(app: App, focused: Cell?) -> List<Column> {
  pricing = app.review.pricing
  var columns = PaymentField.all.map(field => {
    cells =
      List.filled_by(pricing.payments.size, row => cell_run(app, :payment(row, field), focused))
    Column(field.title, cells)
  })

  columns.push(Column("Fee", pricing.payments.map(typical => fee_run(pricing.fee(typical.amount)))))
  columns
}

fn fee_run(fee: Charge?) -> Run {
  if fee is some(charge) {
    Run { text: money.show(charge) }
  } else {
    Run { text: "no fee", style: bad }
  }
}
