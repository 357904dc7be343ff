// These tests run the real main on a fake terminal. Time is simulated, so waiting takes no time.
import sockets { FakeSignals }
import system { FakeEnv, FakeLog, FakeStdin, FakeStdout }
import unix { FakeTerminal }

with Env = FakeEnv { vars: Map(), arguments: ["--sea", "7"] },
  Log = FakeLog.new(),
  Signals = FakeSignals.new(),
  Stdin = FakeStdin { input: [], stays_open: true },
  Stdout, Console = FakeStdout.new(),
  Terminal = FakeTerminal.new()

test "q quits, and the terminal is put back" {
  // If the q were lost, the program would rightly keep running.
  run_as_written()
  Stdin.after(1s, "\r")
  Stdin.after(2s, "qy")
  expect main() == 0 and Terminal.mode is :normal
  expect Stdout.out.contains("Advised quota") and Stdout.out.ends_with("use --sea 7.\n")
}

test "resigning is a success, and says how to play the same sea again" {
  run_as_written()
  Env.arguments = ["--sea", "77"]
  Stdin.after(1s, "\r")
  Stdin.after(2s, "qy")
  expect main() == 0
  expect Stdout.out.ends_with("To meet the same weather and luck again, use --sea 77.\n")
}

test "Ctrl-C isn't a success" {
  run_as_written()
  Stdin.after(1s, "\x03")
  expect main() == 130
}

test "the terminal is put back after SIGTERM" {
  run_as_written()  // If the signal were lost, the program would rightly keep running.
  Signals.after(1s, :term)
  _ = main()
  expect Terminal.mode is :normal and Signals.exit_signal == :term
}

test "it says so if there's no terminal" {
  Terminal.attached = false
  expect main() == 1 and Log.lines.any(line => line.contains("can't use the terminal"))
}

test "a sea that doesn't exist is refused" {
  run_as_written()
  Env.arguments = ["--sea", each("0", "1000000", "north")]
  expect main() == 2
}

test "with no --sea, it picks one and says which" {
  run_as_written()
  Env.arguments = []
  Stdin.after(1s, "q")
  expect main() == 0 and Stdout.out.contains("use --sea ")
}
