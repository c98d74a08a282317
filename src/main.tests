// These tests run the real main on a fake terminal. Time is simulated, so waiting takes no time.
import sockets { FakeSignals }
import system { FakeDisk, FakeEnv, FakeLog, FakeStdin, FakeStdout }
import unix { FakeTerminal }

with Env = FakeEnv { vars: Map(), arguments: ["summit"] },
  Fs, Disk, FileInfo, FileControl = FakeDisk.new(),
  Log = FakeLog.new(),
  Signals = FakeSignals.new(),
  Stdin = FakeStdin { input: [], stays_open: true },
  Stdout, Console = FakeStdout.new(),
  Terminal = FakeTerminal.new()

test "q quits, and the terminal is put back" {
  // If the q were lost, the program would rightly keep running.
  run_as_written()
  Stdin.after(2s, "q")
  expect main() == 0 and Terminal.mode is :normal
  expect Stdout.out.contains("meetings")
}

test "Ctrl-C isn't a success" {
  run_as_written()
  Stdin.after(1s, "\x03")
  expect main() == 130
}

test "the terminal is put back after SIGTERM" {
  run_as_written()  // If the signal were lost, the program would rightly keep running.
  Signals.after(1s, :term)
  _ = main()
  expect Terminal.mode is :normal and Signals.exit_signal == :term
}

test "it says so if there's no terminal" {
  Terminal.attached = false
  expect main() == 1 and Log.lines.any(line => line.contains("can't use the terminal"))
}

test "--sample starts a new folder with the sample conference" {
  run_as_written()
  Env.arguments = ["--sample", "summit"]
  Stdin.after(1s, "q")
  expect main() == 0 and Stdout.out.contains("Fisheries")
}

test "--sample never replaces a plan, and a file that isn't a plan is left alone" {
  run_as_written()
  (arguments, reason): (List<Text>, Str) =
    each((["--sample", "summit"], "already has a plan"), (["summit"], "isn't a valid plan"))
  Env.arguments = arguments
  Fs.files["summit/plan.json"] = copy "shopping list".bytes
  expect main() == 1 and Log.lines.any(line => line.contains(reason))
  expect Fs.files["summit/plan.json"] == "shopping list"
}

test "a plan that can't be read isn't taken for a missing one" {
  run_as_written()
  Fs.files["summit/plan.json/notes"] = []
  Stdin.after(1s, "q")
  expect main() == 1 and Log.lines.any(line => line.contains("can't read the plan"))
}
