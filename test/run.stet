// Types into the built program, PROGRAM, on a terminal of its own, and checks what it draws.
import exec
import io
import net
import settings
import tasks
import extra/tui

const saved_plan: [u8] = embed "../examples/revenue-lisbon.txt"
const saved_log: [u8] = embed "../examples/auto_explain.log"

// Plays the program's output on `screen`, which is a terminal emulator, until that shows `text`.
fn wait_for(terminal: net.Conn, edit screen: tui.Pane, text: Str) {
  while not screen.frame(0).text().contains(text) {
    output = tasks.limit_waits(40s, () => terminal.next()) catch _ { none }
    _ = screen.push(output else panic("it didn't show {text}, but {screen.frame(0).text()}"))
  }
}

// Opens the folder "plans". Each exchange is the keys to type, and what the screen then shows.
fn play(exchanges: [(Str, Str)]) {
  program = settings.program("PROGRAM") else panic("PROGRAM isn't set")
  options = exec.Start {
    input: :terminal,
    output: :terminal,
    rows: 24,
    columns: 80,
    input_permit: exec.any_input(),
  }

  :started(child) = exec.start("{program} plans", options) else panic("it didn't start")
  terminal = Exec.stream(child, :input) else panic("it has no terminal")
  var screen = tui.Pane.new(80, 24, 0)
  for (keys, expected) in exchanges {
    terminal.add(keys.bytes)
    wait_for(terminal, edit screen, expected)
  }

  terminal.add("q".bytes)

  // Read to the end, since it can't end while the terminal's buffer is full.
  while tasks.limit_waits(10s, () => terminal.next()) is not none {}
  if not exec.wait_for_end(child) is :exited(0) { panic("it didn't end cleanly") }
}

fn measured(actual_rows: Int) -> Text {
  "  (cost=0.00..1.00 rows=1 width=4) (actual time=0.000..1.000 rows={actual_rows} loops=1)\n"
}

// A scan of 50,000 partitions, of which the last was underestimated.
fn wide_plan() -> Text {
  var text = "Append{measured(1)}"
  for part in 1..50_000 { text.add("  ->  Seq Scan on part_{part}{measured(1)}") }
  text + "  ->  Seq Scan on last_part{measured(50)}"
}

fn deep_plan() -> Text {
  var text = ""
  for depth in 1..=3000 { text.add("Unique{measured(50)}{" ".repeat(depth)}->  ") }
  text + "Seq Scan on bottom{measured(50)}"
}

fn main() {
  io.make_folders("plans")
  io.save("plans/revenue.txt", saved_plan)
  play([("", "1 plan in 1 shape"), ("e", "The bad estimate began here.")])

  for number in 1..2000 { io.save("plans/{number}.txt", saved_plan, durable: false) }
  io.save("plans/server.log", saved_log.utf8_lossy().repeat(10_000))
  io.save("plans/wide.txt", wide_plan())
  io.save("plans/deep.txt", deep_plan())
  play([
    ("", "32,002 plans in 4 shapes"),
    ("/last_part\re", "Step 50001"),
    ("/\x15bottom\r\r", "Inherited from step 3001"),
  ])
}
