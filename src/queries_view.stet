// The queries by total time, and below them the shapes of the selected one.
import extra/term_ui as ui
import extra/tui { Run }
import ./app { App }
import ./library { Library }
import ./look
import ./numbers
import ./queries { Flip, Part, Query }
import ./widgets { figure, ranked_list }

// The name of the lower panel's list.
pub const part_list = "shapes of query"

const query_columns = [
  ui.TableColumn { title: "Total ms", width: :fit, align: :right },
  ui.TableColumn { title: "Share", width: :fit, align: :right },
  ui.TableColumn { title: "Plans", width: :fit, align: :right },
  ui.TableColumn { title: "Shapes", width: :fit, align: :right },
  ui.TableColumn { title: "", width: :fit },
  ui.TableColumn { title: "SQL" },
]

pub fn show(edit app: App, library: Library, takes_focus: Bool) {
  ranked_list(edit app, library.queries.size, query_columns, :fill, takes_focus, (at, column) => {
    query_cell(library, library.queries[at], column)
  })

  if app.item() is some(at) { part_panel(edit app, library, at, takes_focus) }
}

fn query_cell(library: Library, query: Query, column: Size) {
  match column {
    0 => figure(if query.is_timed() { numbers.ms(query.total_time) } else { none })
    1 if not query.is_timed() => ui.label("")
    1 => ui.label(
      numbers.percent(query.total_time, library.total_time),
      style: look.time,
      align: :right,
    )
    2 => figure(query.plan_count.with_commas())
    3 => figure(query.parts.size.with_commas())
    4 => ui.styled_text(marks(query), wraps: false)
    else => sql_label(query)
  }
}

// They take no room unless some row has them, since the SQL needs all that it can get.
fn marks(query: Query) -> List<Run> {
  var runs = List<Run>()
  if query.has_bad_estimate {
    runs.push(Run { text: look.source_mark, style: look.source })
  }

  if not query.adds_up {
    runs.push(Run { text: look.mismatch_mark, style: look.mismatch })
  }

  if query.flip is not none {
    if not runs.is_empty() { runs.push(Run { text: " " }) }
    runs.push(Run { text: look.flip_mark, style: look.warning })
  }

  runs
}

fn sql_label(query: Query) {
  pattern = query.pattern else return ui.label("(no SQL)", style: look.faint)
  ui.label(pattern)
}

fn part_panel(edit app: App, library: Library, at: Size, takes_focus: Bool) {
  query = library.queries[at]
  day = only_day(query)
  logged_title = if day is some(date) { "Logged on {date}" } else { "Logged" }
  columns = [
    ui.TableColumn { title: "#", width: :fit, align: :right },
    ui.TableColumn { title: "First step" },
    ui.TableColumn { title: "Plans", width: :fit, align: :right },
    ui.TableColumn { title: "Total ms", width: :fit, align: :right },
    ui.TableColumn { title: "Median", width: :fit, align: :right },
    ui.TableColumn { title: logged_title, width: :fit },
  ]

  ui.panel("Shapes of this query", height: :fill, padding: (1, 0), () => {
    sql_label(query)
    if query.flip is some(flip) { ui.label(flip_text(flip), style: look.warning) }

    part = ui.table_list(
      part_list,
      columns,
      query.parts.size,
      app.part,
      takes_focus,
      (row, column) => {
        part_cell(library, query.parts[row], column, is_one_day: day is not none)
      },
    )

    app.select_part(library, part)
  })
}

fn flip_text(flip: Flip) -> Text {
  if flip.lowest == 0 { return "It flips, and its lowest median is zero." }
  "It flips: its highest median is {numbers.ratio(flip.highest, flip.lowest)} its lowest."
}

// The date of all its times logged, if that's the same. A row then has room for both of its times.
fn only_day(query: Query) -> Text? {
  var day: Str? = none
  for part in query.parts {
    (earliest, latest) = part.logged else continue
    day = day else date_of(earliest)
    if day != date_of(earliest) or day != date_of(latest) { return none }
  }

  try day
}

fn date_of(logged_at: Str) -> Str { logged_at.cut(' ').0 }

fn time_of(logged_at: Str) -> Str { logged_at[date_of(logged_at).size + 1..] }

fn part_cell(library: Library, part: Part, column: Size, is_one_day: Bool) {
  match column {
    0 => ui.label("{part.shape + 1}", style: look.faint, align: :right)
    1 => ui.label(library.plan(part.shape, 0).plan.root().short_title())
    2 => figure(part.members.size.with_commas())
    3 => figure(if part.median is none { none } else { numbers.ms(part.total_time) })
    4 => figure(part.median.map(numbers.ms))
    else => {
      (earliest, latest) = part.logged else return ui.label(look.blank)
      if is_one_day { return ui.label("{time_of(earliest)} to {time_of(latest)}") }
      ui.column(() => {
        ui.label("{earliest} to")
        ui.label(latest)
      })
    }
  }
}
