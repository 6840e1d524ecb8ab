// Chooses the screen, and handles the keys that work on all of them.
import extra/term_ui as ui
import ./app { App }
import ./library { Library }
import ./shapes_view
import ./steps_view

// This runs again after every key, so the state only changes inside a handler.
pub fn show(edit app: App, library: Library) {
  if app.step is none {
    shapes_view.show(edit app, library)
  } else {
    steps_view.show(edit app, library)
  }

  if ui.is_pressed(:char('q'), help: "quit") { ui.quit() }
  ui.key_help()
}
