// The second screen: one plan's steps, as a tree with a row for each, and then its triggers.
import extra/term_ui as ui
import extra/tui { Run, Style }
import ./analysis { Analysis }
import ./app { App }
import ./estimates { Estimate }
import ./explain { Tone }
import ./library { Library, matches }
import ./look
import ./numbers
import ./plan { Plan, Row }
import ./widgets { figure }

const bar_width = 8

// A column is left out on a screen that's narrower than `min_screen`.
table Column | title: Str | min_screen: Int {
  number     | "#"        | 0
  step       | "Step"     | 0
  own_time   | "Own ms"   | 0
  flag       | ""         | 0
  share      | "Share"    | 100
  total_time | "Total ms" | 120
  loops      | "Loops"    | 110
  expected   | "Expected" | 60
  actual     | "Actual"   | 60
  miss       | "Off by"   | 0
}

fn Column.layout(self) -> ui.TableColumn {
  match self {
    :step => ui.TableColumn { title: @title }
    :flag => ui.TableColumn { title: @title, width: :fixed(1) }
    :share => ui.TableColumn { title: @title, width: :fixed(bar_width + 5) }
    else => ui.TableColumn { title: @title, width: :fit, align: :right }
  }
}

pub fn show(edit app: App, library: Library) {
  shape = app.shape(library) else return
  found = app.plan(library) else return
  count = app.member_count(library)
  time = if found.plan.total_time() is some(total) { "{numbers.ms(total)} ms" } else { "not timed" }
  among = if app.ranking is :queries { " for this query" } else { "" }
  header = [
    Run { text: " {found.name}", style: look.strong },
    Run { text: "  {time}  " },
    Run { text: "plan {app.member + 1} of {count} in shape {shape + 1}{among}", style: look.faint },
  ]
  ui.styled_text(header, wraps: false)

  ui.with_size(height: :weighted(5), (width, _) => tree(edit app, library, found, width))
  if app.cursor is some(row) { details(found, row) }

  if ui.is_pressed(:right) { app.descend(library) }
  if ui.is_pressed(:left) { app.ascend(library) }
  if ui.is_pressed(:char('[')) { app.select_member(library, app.member - 1) }
  if count > 1 and ui.is_pressed(:char(']'), help: "next plan") {
    app.select_member(library, app.member + 1)
  }

  if ui.is_pressed(:escape, help: "back") { app.close_plan() }
}

fn tree(edit app: App, library: Library, found: Analysis, width: Size) {
  selected = found.plan.position_of(app.cursor else return)
  columns = Column.all.filter(column => width >= column.min_screen)

  // A deep tree slides left, so that the selected step's name stays on the screen.
  levels = max(width / 16, 1)
  top_depth = if app.step() is some(at) { max(found.plan.nodes[at].depth - levels, 0) } else { 0 }

  ui.panel("Steps", padding: (1, 0), () => {
    layout = columns.map(column => column.layout())
    chosen = ui.table_list(
      "steps",
      layout,
      found.plan.row_count(),
      selected,
      (position, column) => {
        match found.plan.row_at(position) {
          :step(at) => cell(found, at, columns[column], top_depth, app.filter)
          :trigger(at) => trigger_cell(found, at, columns[column])
        }
      },
    )

    app.open_at(library, chosen)
  })
}

fn details(found: Analysis, row: Row) {
  (title, lines) = match row {
    :step(at) => ("Step {at + 1}", explain.lines(found, at))
    :trigger(at) => ("Trigger", explain.trigger_lines(found, at))
  }

  ui.panel(title, height: :weighted(4), padding: (1, 0), () => {
    // Each row has its own name for this, so that it starts at the top.
    ui.scroll(
      "details of {found.plan.position_of(row)}",
      () => for line in lines {
        ui.row(() => {
          ui.label(line.label, style: look.faint, width: :fixed(6))
          ui.text(line.text, style: style_of(line.tone), width: :fill)
        })
      },
    )
  })
}

fn style_of(tone: Tone) -> Style {
  match tone {
    :plain => look.plain
    :source => look.source
    :inherited => look.inherited
    :mismatch => look.mismatch
    :aside => look.faint
  }
}

fn cell(found: Analysis, at: Size, column: Column, top_depth: Size, filter: Str) {
  step = found.plan.nodes[at].step
  timing = found.timings[at]
  is_timed = found.plan.is_timed() and step.has_run()
  match column {
    :number => ui.label("{at + 1}", style: look.faint, align: :right)
    :step => ui.styled_text(name_runs(found.plan, at, top_depth, filter), wraps: false)
    :own_time => ui.label(
      if is_timed { numbers.ms(timing.own()) } else { look.blank },
      style: if timing.adds_up() { look.time } else { look.mismatch },
      align: :right,
    )
    :flag => ui.label(if timing.adds_up() { "" } else { look.mismatch_mark }, style: look.mismatch)
    :share => ui.label(numbers.share(timing.own(), found.work, bar_width), style: look.time)
    :total_time => figure(if is_timed { numbers.ms(timing.total) } else { none })
    :loops => figure(step.actual.map(actual => actual.loops.with_commas()))
    :expected => figure(step.total_expected_rows().map(numbers.count))
    :actual if step.actual is not none and not step.has_run() => figure("not run")
    :actual => figure(step.total_rows().map(numbers.count))
    :miss => miss_cell(found.estimates[at])
  }
}

fn trigger_cell(found: Analysis, at: Size, column: Column) {
  ran = found.plan.triggers[at]
  time = ran.time.map(micros => numbers.ms(micros))
  match column {
    :number =>
      ui.label("{found.plan.position_of(:trigger(at)) + 1}", style: look.faint, align: :right)
    :step => ui.label(ran.name)
    :own_time => ui.label(time else look.blank, style: look.time, align: :right)
    :share if time is not none =>
      ui.label(numbers.share(ran.total_time(), found.work, bar_width), style: look.time)
    :flag if not found.triggers_add_up() => ui.label(look.mismatch_mark, style: look.mismatch)
    :total_time => figure(time)
    :loops => figure(ran.calls.with_commas())
    :flag | :share | :expected | :actual | :miss => ui.label("")
  }
}

fn miss_cell(estimate: Estimate) {
  miss = "{if estimate.miss > 0 { "↑" } else { "↓" }}{numbers.factor(estimate.miss)}"
  (text, style) = match estimate.verdict {
    :unknown | :close => ("", look.plain)
    :stopped_early => ("stopped", look.faint)
    :inherited | :reread => (miss, look.inherited)
    :source => ("{look.source_mark} {miss}", look.source)
  }

  ui.label(text, style: style, align: :right)
}

fn name_runs(plan: Plan, at: Size, top_depth: Size, filter: Str) -> List<Run> {
  node = plan.nodes[at]
  var runs: List<Run> = [Run { text: branches(plan, at, top_depth), style: look.faint }]
  if node.role.heading() is some(heading) {
    runs.push(Run { text: "{heading.cut_text(" (returns").0}: ", style: look.faint })
  }

  is_match = node.step.table_name() is some(name) and matches(name, filter)
  runs.push(Run {
    text: node.step.short_title(),
    style: if is_match { look.matched } else { look.plain },
  })

  if node.step.index is some(index) { runs.push(Run { text: " using {index}", style: look.faint }) }
  runs
}

// The lines that join a step to its parent, for the levels below `top_depth`.
fn branches(plan: Plan, step: Size, top_depth: Size) -> Text {
  if plan.nodes[step].depth < top_depth { return "‹" }

  var pieces = List<Str>(), at = step
  while plan.nodes[at].depth > top_depth and plan.nodes[at].parent is some(parent) {
    pieces.push(branch(at == step, plan.nodes[parent].children.last() == at))
    at = parent
  }

  if top_depth > 0 { pieces.push(" ") }
  pieces.reversed().join("")
}

table branch(is_own: Bool, is_last_child: Bool) -> Str {
  true  | true  => "└ "
  true  | false => "├ "
  false | true  => "  "
  false | false => "│ "
}
