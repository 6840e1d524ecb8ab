// The first screen, which has either the shapes or the queries.
import extra/term_ui as ui
import extra/tui { Run }
import ./app { App }
import ./library { Library }
import ./look
import ./numbers
import ./queries_view
import ./shapes_view

pub fn show(edit app: App, library: Library, is_typing_filter: Bool) {
  header(library)

  // While the filter has the focus, the arrows still move through the list.
  takes_focus = not is_typing_filter
  match app.ranking {
    :shapes => shapes_view.show(edit app, library, takes_focus)
    :queries => queries_view.show(edit app, library, takes_focus)
  }

  legend()
  if is_typing_filter { return }

  if app.item() is not none and (ui.is_pressed(:enter, help: "open") or ui.is_pressed(:right)) {
    app.open_at(library, 0)
  }

  if ui.is_pressed(:char('v'), help: if app.ranking is :shapes { "queries" } else { "shapes" }) {
    app.switch_list(library)
  }

  if not app.filter.is_empty() and ui.is_pressed(:escape, help: "clear") {
    app.set_filter(library, "")
  }
}

fn header(library: Library) {
  plans = library.plan_count().with_noun("plan", "plans")
  shapes = library.shapes.size.with_noun("shape", "shapes")
  ui.row(gap: 2, padding: (1, 0), () => {
    ui.label("Inside a Slow Query", style: look.strong)
    ui.label("{plans} in {shapes}, {numbers.ms(library.total_time)} ms", width: :fill)
    if not library.skipped.is_empty() {
      ui.label("{library.skipped.size} skipped (x)", style: look.warning)
    }
  })
}

fn legend() {
  runs = [
    Run { text: " {look.source_mark}", style: look.source },
    Run { text: " has a bad row estimate   ", style: look.faint },
    Run { text: look.mismatch_mark, style: look.mismatch },
    Run { text: " has timings that don't add up", style: look.faint },
  ]
  ui.styled_text(runs, wraps: false)
}
