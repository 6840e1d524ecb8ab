// Types into the built program, PROGRAM, on a terminal of its own, and checks what it draws.
import exec
import net
import settings
import tasks
import unix
import extra/tui

// Plays the program's output on `screen`, which is a terminal emulator, until that shows `text`.
fn wait_for(terminal: net.Conn, edit screen: tui.Pane, text: Str) {
  while not screen.frame(0).text().contains(text) {
    output = tasks.limit_waits(40s, () => terminal.next()) catch _ { none }
    _ = screen.push(output else panic("it didn't show {text}, but {screen.frame(0).text()}"))
  }
}

// Opens the folder "plans". Each exchange is the keys to type, and what the screen then shows.
// Returns the most memory that the program used, in bytes, or this script's if that's more.
pub fn play(exchanges: [(Str, Str)]) -> Int {
  program = settings.program("PROGRAM") else panic("PROGRAM isn't set")
  options = exec.Start {
    input: :terminal,
    output: :terminal,
    rows: 24,
    columns: 80,
    input_permit: exec.any_input(),
  }

  :started(child) = exec.start("{program} plans", options) else panic("it didn't start")
  terminal = Exec.stream(child, :input) else panic("it has no terminal")
  var screen = tui.Pane.new(80, 24, 0)
  for (keys, expected) in exchanges {
    terminal.add(keys.bytes)
    wait_for(terminal, edit screen, expected)
  }

  terminal.add("q".bytes)

  // Read to the end, since it can't end while the terminal's buffer is full.
  while tasks.limit_waits(10s, () => terminal.next()) is not none {}
  _ = Exec.wait_without_reaping(child)
  :ok(_, _, peak) = Exec.resource_usage(child) else panic("it didn't end")
  if not exec.wait_for_end(child) is :exited(0) { panic("it didn't end cleanly") }
  :ok(_, _, own_peak) = Process.resource_usage() else panic("its memory can't be measured")
  peak else own_peak
}
