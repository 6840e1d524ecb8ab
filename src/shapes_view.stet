// The shapes by total time, and below them the plans of the selected one.
import extra/term_ui as ui
import extra/tui { Run }
import ./analysis { Analysis }
import ./app { App }
import ./library { Library, matches }
import ./look
import ./numbers
import ./sql
import ./widgets { figure, ranked_list }

const bar_width = 6

const shape_columns = [
  ui.TableColumn { title: "#", width: :fit, align: :right },
  ui.TableColumn { title: "Total ms", width: :fit, align: :right },
  ui.TableColumn { title: "Share", width: :fixed(bar_width + 5) },
  ui.TableColumn { title: "Plans", width: :fit, align: :right },
  ui.TableColumn { title: "", width: :fixed(2) },
  ui.TableColumn { title: "Tables and first step" },
]

pub fn show(edit app: App, library: Library, takes_focus: Bool) {
  filter = copy app.filter
  ranked_list(
    edit app,
    library.shapes.size,
    shape_columns,
    :weighted(3),
    takes_focus,
    (at, column) => { shape_cell(library, at, column, filter) },
  )

  if app.item() is some(shape) { plan_list(edit app, library, shape, takes_focus) }
}

fn shape_cell(library: Library, at: Size, column: Size, filter: Str) {
  shape = library.shapes[at]
  slowest = library.plan(at, 0).plan
  time = shape.group.total_time
  match column {
    0 => ui.label("{at + 1}", style: look.faint, align: :right)
    1 => figure(if slowest.total_time() is none { none } else { numbers.ms(time) })
    2 if slowest.total_time() is none => ui.label("")
    2 => ui.label(numbers.share(time, library.total_time, bar_width), style: look.time)
    3 => figure(shape.group.members.size.with_commas())
    4 => marks(shape.has_bad_estimate, shape.adds_up)
    else => tables_cell(shape.tables, slowest.root().operation, filter)
  }
}

// Tables that match the filter come first, so that they aren't the ones to be cut off.
fn tables_cell(tables: [Text], first_operation: Str, filter: Str) {
  var runs = List<Run>()
  for name in tables.sorted_by(name => not matches(name, filter)) {
    if not runs.is_empty() { runs.push(Run { text: ", " }) }
    runs.push(Run {
      text: name,
      style: if matches(name, filter) { look.matched } else { look.plain },
    })
  }

  if runs.is_empty() { runs.push(Run { text: "no table" }) }
  runs.push(Run { text: " · {first_operation}", style: look.faint })
  ui.styled_text(runs, wraps: false)
}

fn marks(has_bad_estimate: Bool, adds_up: Bool) {
  ui.styled_text(
    runs: [
      Run { text: if has_bad_estimate { look.source_mark } else { " " }, style: look.source },
      Run { text: if adds_up { " " } else { look.mismatch_mark }, style: look.mismatch },
    ],
    wraps: false,
  )
}

fn plan_list(edit app: App, library: Library, shape: Size, takes_focus: Bool) {
  count = library.shapes[shape].group.members.size
  columns = plan_columns(library.shapes[shape].has_sql)
  ui.panel("Plans of shape {shape + 1}", height: :weighted(2), padding: (1, 0), () => {
    member = ui.table_list("plans", columns, count, app.member, takes_focus, (at, column) => {
      plan_cell(library.plan(shape, at), column)
    })

    app.select_member(library, member)
  })
}

// There's only a column for SQL if some plan of the shape has any, and the others then make room.
fn plan_columns(has_sql: Bool) -> List<ui.TableColumn> {
  var columns: List<ui.TableColumn> = [
    ui.TableColumn { title: "Total ms", width: :fit, align: :right },
    ui.TableColumn { title: "", width: :fixed(2) },
    ui.TableColumn { title: "File", width: if has_sql { :at_most(32) } else { :fill } },
    ui.TableColumn { title: "Slowest step", width: if has_sql { :weighted(2) } else { :fill } },
  ]
  if has_sql {
    columns.push(ui.TableColumn { title: "SQL", width: :weighted(3) })
  }

  columns
}

fn plan_cell(found: Analysis, column: Size) {
  match column {
    0 => figure(found.plan.total_time().map(numbers.ms))
    1 => marks(found.has_bad_estimate(), found.adds_up())
    2 => ui.label(found.name)
    3 => ui.label(found.slowest_row().map(row => found.plan.short_title(row)) else look.blank)
    else => ui.label(found.origin.sql.map(text => sql.beginning(text)) else look.blank)
  }
}
