// These tests run the real main on a fake terminal. Time is simulated, so waiting takes no time.
import sockets { FakeSignals }
import system { FakeDisk, FakeEnv, FakeLog, FakeStdin, FakeStdout }
import unix { FakeTerminal }
import ./shorthand { expand }

const saved_plan: [u8] = embed "../examples/refund-candidates.txt"

fn disk_with_plan() -> FakeDisk {
  var disk = FakeDisk.new()
  disk.files["plans/refunds.txt"] = copy saved_plan
  disk
}

with Env = FakeEnv { vars: Map(), arguments: ["plans"] },
  Fs, Disk, FileInfo, FileControl = disk_with_plan(),
  Log = FakeLog.new(),
  Signals = FakeSignals.new(),
  Stdin = FakeStdin { input: [], stays_open: true },
  Stdout, Console = FakeStdout.new(),
  Terminal = FakeTerminal.new()

test "q quits, and the terminal is put back" {
  // If the q were lost, the program would rightly keep running.
  run_as_written()
  Stdin.after(2s, "q")
  expect main() == 0 and Terminal.mode is :normal
  expect Stdout.out.contains("refunds.txt")
}

test "Ctrl-C isn't a success" {
  run_as_written()
  Stdin.after(1s, "\x03")
  expect main() == 130
}

test "the terminal is put back after SIGTERM" {
  run_as_written()  // If the signal were lost, the program would rightly keep running.
  Signals.after(1s, :term)
  _ = main()
  expect Terminal.mode is :normal and Signals.exit_signal == :term
}

test "it says so if there's no terminal" {
  Terminal.attached = false
  expect main() == 1 and Log.lines.any(line => line.contains("can't use the terminal"))
}

test "it says why, if there are no plans" {
  run_as_written()
  Fs.files["plans/refunds.txt"] = copy "select 1;".bytes
  expect main() == 1
  expect Log.lines == ["slowquery: refunds.txt: no plan found", "slowquery: no plans in plans"]
}

test "it says why, if its only plan has lost a step" {
  run_as_written()
  Stdin.after(1s, "q")
  Fs.files["plans/refunds.txt"] = copy expand("Sort | 1 1\n  ->  Hash | 1 1").bytes
  expect main() == 1
  expect Log.lines == [
    "slowquery: refunds.txt:2: this step lacks an input, so its plan is left out",
    "slowquery: no plans in plans",
  ]
}

test "it says so if the folder is missing" {
  run_as_written()
  Env.arguments = ["nowhere"]
  expect main() == 1 and Log.lines == [`slowquery: "nowhere": no such file or folder`]
}
