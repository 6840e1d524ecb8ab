// What more than one screen draws.
import extra/term_ui as ui
import ./app { App, Ranking }
import ./look

// A number in a table, or a dash if the report doesn't have it.
pub fn figure(text: Text?) { ui.label(text else look.blank, align: :right) }

table heading(ranking: Ranking) -> Str {
  :shapes  => "Shapes, by total time"
  :queries => "Queries, by total time"
}

// The shapes or the queries that the filter keeps, out of `total`. `cell` takes one's position
// among them all, and a column.
pub fn ranked_list(
  edit app: App,
  total: Size,
  columns: [ui.TableColumn],
  height: ui.Length,
  takes_focus: Bool,
  cell: fn(Size, Size),
) {
  name = app.ranking.name
  title: Text = if app.filter.is_blank() {
    heading(app.ranking)
  } else {
    "{app.listed.size} of {total} {name} use a table like \"{app.filter}\""
  }

  ui.panel(title, height: height, padding: (1, 0), () => {
    if app.listed.is_empty() {
      return ui.text("No plan uses such a table.", style: look.faint)
    }

    row = ui.table_list(name, columns, app.listed.size, app.row, takes_focus, (at, column) => {
      cell(app.listed[at], column)
    })

    app.select_row(row)
  })
}
