// Runs the view with no terminal.
import extra/term_ui as ui
import extra/tui { Frame }
import ./folder { Contents }
import ./library { Library }
import ./report
import ./shorthand
import ./view { State }

pub const up = "\x1b[A"
pub const down = "\x1b[B"
pub const right = "\x1b[C"
pub const left = "\x1b[D"
pub const escape = "\x1b"

const examples = embed "../examples/"

// Most tests give ranks and shares among the examples without the log that flips.
pub fn example_library(has_flip: Bool = false) -> Library {
  var contents = Contents {}
  for (name, bytes) in examples {
    if name == "invoices.log" and not has_flip { continue }
    contents.add_file(name, report.parse(bytes.utf8_lossy()))
  }

  Library.new(contents)
}

// Takes one file's text, in shorthand.
pub fn library_of(text: Str) -> Library {
  var contents = Contents {}
  contents.add_file("plan", report.parse(shorthand.expand(text)))
  Library.new(contents)
}

pub fn render(edit session: ui.Session, edit state: State, library: Library) -> Frame {
  session.render((edit provider) => with ui.View = edit provider { view.show(edit state, library) })
}

pub fn frame_after(library: Library, keys: Str, size: (Int, Int) = (80, 24)) -> Frame {
  var state = State.new(library), session = ui.Session.new(size)
  session.send_keys(keys, uses_alt: false)
  render(edit session, edit state, library)
}

// These two have one space wherever the screen has several.
pub fn screen_after(keys: Str) -> Text { squeezed(frame_after(example_library(), keys).text()) }

pub fn selection_after(keys: Str) -> Text {
  squeezed(ui.highlighted_text(frame_after(example_library(), keys)))
}

pub fn squeezed(text: Str) -> Text {
  text.lines().map(line => line.words().list().join(" ")).join("\n")
}
