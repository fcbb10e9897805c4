// Draws the list of splits and the comparison, which each cover the whole screen.
part of view

table SplitColumn | title: Str            | width: ui.Length | align: ui.Align {
  amount          | "Amount"              | :fixed(6)        | :right
  fee             | "Fee"                 | :fit             | :right
  cheapest_pieces | " Cheapest pieces"    | :fill            | :left
  cheapest_saving | "Saves"               | :fit             | :right
  short_pieces    | " In 2 or 3 payments" | :fill            | :left
  short_saving    | "Saves"               | :fit             | :right
}

fn SplitColumn.text_for(self, split: Split) -> Text {
  match self {
    :amount => split.cedis.with_commas()
    :fee => money.show(split.fee)
    :cheapest_pieces => " {findings.pieces(split.cheapest)}"
    :cheapest_saving => money.show(split.saving(split.cheapest))
    :short_pieces => if split.short is some(way) { " {findings.pieces(way)}" } else { "" }
    :short_saving => if split.short is some(way) { money.show(split.saving(way)) } else { "" }
  }
}

fn splits_dialog(edit app: App, selected: Size) {
  review = copy app.review
  found = review.splits
  headings = SplitColumn.all.map(column => {
    ui.TableColumn { title: column.title, width: column.width, align: column.align }
  })

  ui.dialog("splits", "Cheaper in pieces", width: :fill, height: :fill, () => {
    scope_heading(findings.scope(review))
    ui.autofocus("splits")
    moved_to = ui.table_list("splits", headings, found.size, selected, (row, at) => {
      column = SplitColumn.all[at]
      ui.text(
        column.text_for(found[row]),
        style: Style { color: if row == selected { :cyan } else { :usual } },
        align: column.align,
      )
    })

    app.select_split(moved_to)
    messages(app)
    key_line([("↑↓ PgUp PgDn Home End", "move"), ("Esc", "back")])
    splits_keys(edit app)
  })
}

// It may name hundreds of bands, and then it scrolls, to leave room for the list.
fn scope_heading(scope: Str) {
  most_rows = 5
  ui.with_size(height: :fit, (columns, _) => {
    if scope.size <= columns * most_rows { return ui.text(scope, style: muted) }
    ui.scroll("scope", height: :fixed(most_rows), () => ui.text(scope, style: muted))
  })
}

fn comparison_dialog(edit app: App, lines: Frozen<List<Text>>) -> Export? {
  var export: Export? = none
  ui.dialog("comparison", changes.heading, width: :fill, height: :fill, () => {
    ui.scroll_list("comparison", lines.size, at => ui.text(lines[at]))
    messages(app)
    key_line([("↑↓ PgUp PgDn Home End", "scroll"), ("x", "export changes"), ("Esc", "back")])
    export = comparison_keys(edit app)
  })

  export
}
