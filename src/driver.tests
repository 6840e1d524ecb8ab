// Runs the view with no terminal.
import extra/term_ui as ui
import extra/tui { Frame }
import ./folder { Contents }
import ./library { Library }
import ./report
import ./shorthand { contents_of, expand }
import ./view { State }

pub const up = "\x1b[A"
pub const down = "\x1b[B"
pub const right = "\x1b[C"
pub const left = "\x1b[D"
pub const end_key = "\x1b[F"
pub const escape = "\x1b"

// In columns and rows.
const usual_size = (80, 24)

const examples = embed "../examples/"

pub fn example_library() -> Library {
  var contents = Contents {}
  for (name, bytes) in examples { contents.add_file(name, report.parse(bytes.utf8_lossy())) }

  Library.new(contents)
}

// Takes one file's text, in shorthand.
pub fn library_of(text: Str) -> Library { Library.new(contents_of(expand(text))) }

pub fn render(edit session: ui.Session, edit state: State, library: Library) -> Frame {
  session.render((edit provider) => with ui.View = edit provider { view.show(edit state, library) })
}

pub fn frame_after(library: Library, keys: Str, size: (Int, Int) = usual_size) -> Frame {
  var state = State.new(library), session = ui.Session.new(size)
  session.send_keys(keys, uses_alt: false)
  render(edit session, edit state, library)
}

// The rest have one space wherever the screen has several. These three open one file's text.
pub fn screen_of(text: Str, keys: Str, size: (Int, Int) = usual_size) -> Text {
  squeezed(frame_after(library_of(text), keys, size).text())
}

pub fn selection_of(text: Str, keys: Str, size: (Int, Int) = usual_size) -> Text {
  squeezed(ui.highlighted_text(frame_after(library_of(text), keys, size)))
}

// The screen with the step of this number selected. It's wide, so that no line of the panel wraps.
pub fn panel_of(text: Str, step: Int) -> Text {
  screen_of(text, "\r{down.repeat(step - 1)}", (160, 40))
}

// These two open the examples.
pub fn screen_after(keys: Str) -> Text { squeezed(frame_after(example_library(), keys).text()) }

pub fn selection_after(keys: Str, size: (Int, Int) = usual_size) -> Text {
  squeezed(ui.highlighted_text(frame_after(example_library(), keys, size)))
}

fn squeezed(text: Str) -> Text {
  text.lines().map(line => line.words().list().join(" ")).join("\n")
}
