// Draws the list of splits and the comparison, which each cover the whole screen.
part of view

const split_columns = [
  ui.TableColumn { title: "Amount", width: :fixed(6), align: :right },
  ui.TableColumn { title: "Fee", width: :fit, align: :right },
  ui.TableColumn { title: " Cheapest pieces" },
  ui.TableColumn { title: "Saves", width: :fit, align: :right },
  ui.TableColumn { title: " In 2 or 3 payments" },
  ui.TableColumn { title: "Saves", width: :fit, align: :right },
]

fn splits_dialog(edit app: App, selected: Size) {
  review = copy app.review
  found = review.splits
  ui.dialog("splits", "Cheaper in pieces", width: :fill, height: :fill, () => {
    scope_heading(findings.scope(review))
    ui.autofocus("splits")
    moved_to = ui.table_list("splits", split_columns, found.size, selected, (row, column) => {
      text = split_text(found[row], column)
      ui.text(
        text,
        style: Style { color: if row == selected { :cyan } else { :usual } },
        align: split_columns[column].align,
      )
    })

    app.select_split(moved_to)
    messages(app)
    key_line([("↑↓ PgUp PgDn Home End", "move"), ("Esc", "back")])
    splits_keys(edit app)
  })
}

// It may name hundreds of bands, and then it scrolls, to leave room for the list.
fn scope_heading(scope: Str) {
  most_rows = 5
  ui.with_size(height: :fit, (columns, _) => {
    if scope.size <= columns * most_rows { return ui.text(scope, style: muted) }
    ui.scroll("scope", height: :fixed(most_rows), () => ui.text(scope, style: muted))
  })
}

fn split_text(split: Split, column: Size) -> Text {
  match column {
    0 => split.cedis.with_commas()
    1 => money.show(split.fee)
    2 => " {findings.pieces(split.cheapest)}"
    3 => money.show(split.saving(split.cheapest))
    4 => if split.short is some(way) { " {findings.pieces(way)}" } else { "" }
    else => if split.short is some(way) { money.show(split.saving(way)) } else { "" }
  }
}

fn comparison_dialog(edit app: App, lines: Frozen<List<Text>>) -> Export? {
  var export: Export? = none
  ui.dialog("comparison", changes.heading, width: :fill, height: :fill, () => {
    ui.scroll_list("comparison", lines.size, at => ui.text(lines[at]))
    messages(app)
    key_line([("↑↓ PgUp PgDn Home End", "scroll"), ("x", "export changes"), ("Esc", "back")])
    export = comparison_keys(edit app)
  })

  export
}
