// The dialogs that list the keys and the skipped files, and show a plan's SQL.
import extra/term_ui as ui
import ./analysis { Analysis }
import ./folder { Skipped }
import ./look

pub type Dialog = help | skipped | sql

const keys = [
  ("↑ ↓", "Move. Page Up, Page Down, Home and End work too."),
  ("v", "Switch between the shapes and the queries."),
  ("Enter", "Open the selected plan."),
  ("→ ←", "Go into a step's slowest input, or back out."),
  ("e", "Jump to the deepest step where a bad estimate began."),
  ("n", "Jump to the next such step."),
  ("s", "Jump to the step or trigger with the most time of its own."),
  ("[ ]", "Show this row in a slower or faster plan of its shape."),
  ("t", "Show the selected plan's SQL and parameters."),
  ("/", "Filter by table."),
  ("Tab", "Move to the lower panel, and back."),
  ("x", "List the files that were skipped."),
  ("Esc", "Go back, or clear the filter."),
  ("q", "Quit."),
]

const marks = [
  ("↑10× ↓10×", "That many times more, or fewer, rows than expected."),
  (look.source_mark, "The bad estimate began here. Others only inherit one."),
  ("stopped", "It may have been stopped early, so it isn't judged."),
  (look.mismatch_mark, "The timings don't add up, and are shown as reported."),
  ("Trigger", "A trigger that the plan ran, with its calls as its loops."),
  (look.flip_mark, "One shape's median is ten times another's, or more."),
]

// Returns false once the user has closed it.
pub fn show(dialog: Dialog, skipped: [Skipped], selected: read Analysis?) -> Bool {
  var is_open = true
  title = match dialog {
    :help => "Keys and marks"
    :skipped => "Skipped"
    :sql => "SQL"
  }

  has_sql = dialog is :sql and selected?.origin.sql is not none
  (width, height): (ui.Length, ui.Length) = if has_sql {
    (:percent(95), :percent(85))
  } else {
    (:fixed(76), :fit)
  }

  ui.dialog(dialog.name, title, width, height, () => {
    match dialog {
      :help => help()
      :skipped => skipped_list(skipped)
      :sql => saved_sql(selected else panic("it only opens for a plan"))
    }

    is_closed = ui.is_pressed(:escape, help: "close") or ui.is_pressed(:enter)
    if is_closed or ui.is_pressed(:char('q')) { is_open = false }
  })

  is_open
}

fn help() {
  for (key, meaning) in keys { help_row(key, meaning) }
  ui.separator()
  for (mark, meaning) in marks { help_row(mark, meaning) }
}

fn help_row(name: Str, meaning: Str) {
  ui.row(() => {
    ui.label(name, style: look.strong, width: :fixed(11))
    ui.text(meaning, width: :fill)
  })
}

fn skipped_list(skipped: [Skipped]) {
  if skipped.is_empty() { return ui.text("Nothing was skipped.") }

  ui.scroll_list("files", skipped.size, height: :fixed(12), at => {
    ui.text("{skipped[at].name}: {skipped[at].reason}")
  })
}

fn saved_sql(found: Analysis) {
  ui.label(found.name, style: look.faint)
  sql = found.origin.sql else return ui.text("This plan has no SQL.")

  var lines = sql.lines().map(line => (line, look.plain))
  if found.origin.parameters is some(parameters) {
    lines.append([("", look.plain), ("Parameters", look.strong)])
    lines.append(parameters.text.lines().map(line => (line, look.plain)))
    if parameters.is_cut {
      lines.push(("The rest, past 1 MB, wasn't kept.", look.warning))
    }
  }

  ui.scroll_list("sql", lines.size, at => ui.text(lines[at].0, style: lines[at].1))
}
