// Chooses the screen, and handles the keys that work on both of them.
import extra/term_ui as ui
import ./analysis { Analysis }
import ./app { App }
import ./dialogs { Dialog }
import ./library { Library }
import ./lists_view
import ./look
import ./queries_view
import ./steps_view

pub type State {
  app: App,
  is_typing_filter: Bool = false,
  was_opened_from_panel: Bool = false,  // Whether a query's shapes had the focus then.
  dialog: Dialog? = none,
  notice: Text = "",  // It takes the place of the key help until the next key.
}

pub fn State.new(library: Library) -> State { State { app: App.new(library) } }

// This runs again after every key, so the state only changes inside a handler.
pub fn show(edit state: State, library: Library) {
  ui.intercept_keys(_ => {
    state.notice.clear()
    false
  })

  was_open = state.app.cursor is not none
  if not was_open {
    lists_view.show(edit state.app, library, state.is_typing_filter)
  } else {
    steps_view.show(edit state.app, library)
  }

  if state.is_typing_filter { return filter_input(edit state, library) }

  if state.app.plan(library) is some(found) {
    jump_keys(edit state, library, found)
    if ui.is_pressed(:char('t'), help: "SQL") { state.dialog = :sql }
  }

  keep_focus(edit state, was_open)
  if ui.is_pressed(:char('/'), help: "filter") {
    state.app.close_plan()
    state.is_typing_filter = true
  }

  if ui.is_pressed(:char('x')) { state.dialog = :skipped }
  if ui.is_pressed(:char('?'), help: "help") { state.dialog = :help }
  if ui.is_pressed(:char('q'), help: "quit") { ui.quit() }
  if state.notice.is_empty() { ui.key_help() } else { ui.label(state.notice, style: look.strong) }

  if state.dialog is some(dialog)
      and not dialogs.show(dialog, library.skipped, state.app.plan(library)) {
    state.dialog = none
  }
}

// A list that isn't drawn loses the focus, so it has to be given back when the plan is closed.
fn keep_focus(edit state: State, was_open: Bool) {
  is_open = state.app.cursor is not none
  if is_open and not was_open {
    state.was_opened_from_panel = ui.has_focus(queries_view.part_list)
  }

  if was_open and not is_open and state.was_opened_from_panel { ui.focus(queries_view.part_list) }
}

// The list follows each letter as it's typed.
fn filter_input(edit state: State, library: Library) {
  var typed = copy state.app.filter
  ui.row(() => {
    ui.label("Table: ", style: look.strong)
    ui.autofocus("filter")
    hint = "part of its name (Enter keeps the filter, and Esc clears it)"
    if ui.text_input("filter", edit typed, placeholder: hint) { state.is_typing_filter = false }
  })

  if ui.is_pressed(:escape) {
    typed.clear()
    state.is_typing_filter = false
  }

  if typed != state.app.filter { state.app.set_filter(library, typed) }
}

fn jump_keys(edit state: State, library: Library, found: Analysis) {
  if ui.is_pressed(:char('e'), help: "estimate") {
    state.app.jump_to_deepest_source(library)
    state.notice = source_notice(found, state.app.step())
  }

  if ui.is_pressed(:char('n')) {
    state.app.jump_to_next_source(library)
    state.notice = source_notice(found, state.app.step())
  }

  // At 80 columns, this hint has to make room for the one about clearing the filter.
  has_room = state.app.cursor is not none or state.app.filter.is_empty()
  if ui.is_pressed(:char('s'), help: if has_room { "slowest" } else { "" }) {
    state.app.jump_to_slowest_row(library)
    if not found.plan.is_timed() { state.notice = "This plan's steps weren't timed." }
  }
}

fn source_notice(found: Analysis, step: Size?) -> Text {
  if found.sources.is_empty() { return why_no_source(found) }
  if found.sources.size == 1 { return "" }

  rank = found.sources.find_where(source => source == step) else panic("it jumped to one")
  "Bad estimate {rank + 1} of {found.sources.size}, from the deepest up. Press n for the next."
}

fn why_no_source(found: Analysis) -> Text {
  if found.estimates.all(estimate => estimate.verdict is :unknown) {
    return "This plan doesn't have both expected and actual rows."
  }

  if found.estimates.find_last_where(estimate => estimate.verdict is :inherited | :reread)
      is some(at) {
    return "Step {at + 1} is badly off, but no one step is the source."
  }

  "No estimate in this plan went badly wrong."
}
