// These tests run the real main on a fake terminal. Time is simulated, so waiting takes no time.
import sockets { FakeSignals }
import system { FakeEnv, FakeLog, FakeStdin, FakeStdout }
import unix { FakeTerminal }

with Env = FakeEnv.new(),
  Log = FakeLog.new(),
  Signals = FakeSignals.new(),
  Stdin = FakeStdin { input: [], stays_open: true },
  Stdout, Console = FakeStdout.new(),
  Terminal = FakeTerminal.new()

test "q quits, and the terminal is put back" {
  // If the q were lost, the program would rightly keep running.
  run_as_written()
  Stdin.after(2s, "qy")
  expect main() == 0 and Terminal.mode is :normal
  expect Stdout.out.contains("River")
}

test "Esc and a key that follows it quickly are read as two keys" {
  run_as_written()

  // Esc leaves the help, the market, the looking cursor or the camp box.
  Stdin.after(1s, each("", "\r\r", "\rx", "\rw"))
  Stdin.after(2s, "\x1b")
  Stdin.after(2s + each(0ms, 30ms), "qy")
  Stdin.after(9s, "\x03")  // This ends the game if those keys were lost.
  expect main() == 0
}

test "Ctrl-C isn't a success" {
  run_as_written()
  Stdin.after(1s, "\x03")
  expect main() == 130
}

test "the terminal is put back after SIGTERM" {
  run_as_written()  // If the signal were lost, the program would rightly keep running.
  Signals.after(1s, :term)
  _ = main()
  expect Terminal.mode is :normal and Signals.exit_signal == :term
}

test "it says so if there's no terminal" {
  Terminal.attached = false
  expect main() == 1 and Log.lines.any(line => line.contains("can't use the terminal"))
}

test "a valley number that's out of range is refused before the screen is taken" {
  Env.arguments = [each("-1", "4294967296", "seven")]
  expect main() == 2 and Stdout.out.is_empty()
}
