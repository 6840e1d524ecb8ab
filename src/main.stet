// slowquery FOLDER
//
// Opens a folder of saved PostgreSQL plans on the terminal.
import cli
import io
import screen_io { ScreenIo }
import system
import terminal
import extra/term_ui as ui
import ./folder
import ./library { Library }
import ./view

// Opens saved PostgreSQL plans (EXPLAIN ANALYZE, as text) step by step.
data Options {
  folder: cli.File,  // a folder of plans, or one file
}

Options is cli.Cli { folder as "FOLDER" }

// How long the program has to finish after a signal such as SIGTERM.
const time_to_stop = 5s

// Takes over the terminal, runs the view until it ends, and then puts the terminal back.
fn run_on_screen(library: Library) -> ui.Ending {
  var state = view.State.new(library)
  options = ui.Options { uses_alt: false }
  (ending, received) = terminal.full_screen(time_to_stop, screen => with ScreenIo = screen.io() {
    ui.run(edit state, options, (edit draft, edit provider) => with ui.View = edit provider {
      view.show(edit draft, library)
    })
  })

  // If a signal stopped the program, it exits by that signal once main has returned.
  if received is some(signal) { Signals.exit_with_signal(signal) }
  ending
}

fn main() -> u8 {
  options = cli.read<Options>("slowquery") catch e { return cli.report(e) }
  contents = folder.load(options.folder.path()) catch e { return io.report(1, "slowquery: {e}") }
  if contents.plans.is_empty() {
    for each in contents.skipped {
      Log.line("slowquery: {each.name}: {system.unquoted_line(each.reason)}")
    }

    return io.report(1, "slowquery: no plans in {options.folder}")
  }

  ending = run_on_screen(Library.new(contents)) catch e {
    return io.report(1, "slowquery: can't use the terminal: {e}")
  }

  match ending {
    :quit => 0
    :interrupted => 130  // as a shell reports Ctrl-C
  }
}
