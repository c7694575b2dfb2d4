// These tests run the real main on a fake terminal. Time is simulated, so waiting takes no time.
import sockets { FakeSignals }
import system { FakeDisk, FakeEnv, FakeLog, FakeStdin, FakeStdout }
import unix { FakeTerminal }
import extra/tui

with Env = FakeEnv { vars: Map(), arguments: ["--road", "7", "--saves", "saves"] },
  Fs, Disk, FileInfo, FileControl = FakeDisk.new(),
  Log = FakeLog.new(),
  Signals = FakeSignals.new(),
  Stdin = FakeStdin { input: [], stays_open: true },
  Stdout, Console = FakeStdout.new(),
  Terminal = FakeTerminal.new()

const leave_screen = "\x1b[?1049l"

test "q quits, and the terminal is put back" {
  // If the q were lost, the program would rightly keep running.
  run_as_written()
  Stdin.after(2s, "q")
  expect main() == 0 and Terminal.mode is :normal
  expect Stdout.out.contains("Road 7,")
}

test "Ctrl-C isn't a success" {
  run_as_written()
  Stdin.after(1s, "\x03")
  expect main() == 130
}

test "the terminal is put back after SIGTERM" {
  run_as_written()  // If the signal were lost, the program would rightly keep running.
  Signals.after(1s, :term)
  _ = main()
  expect Terminal.mode is :normal and Signals.exit_signal == :term
}

test "it says so if there's no terminal" {
  Terminal.attached = false
  expect main() == 1 and Log.lines.any(line => line.contains("can't use the terminal"))
}

test "a road number can't be negative" {
  Env.arguments = ["--road", "-1"]
  expect main() == 2
}

test "--calls needs one of the timings" {
  (arguments, problem): (List<Text>, Str) =
    each((["--calls", "soon"], "usual, late"), (["--calls"], "needs a value"))
  Env.arguments = arguments
  expect main() == 2 and Stdout.out.is_empty()
  expect Log.lines.any(line => line.contains("--calls") and line.contains(problem))
}

test "on a terminal of 1 by 1, only Ctrl-C ends the game, and the terminal is put back" {
  run_as_written()
  (Terminal.columns, Terminal.rows) = (1, 1)
  Stdin.after(1s, "q")
  Stdin.after(2s, "\x1a")
  Stdin.after(3s, "\x03")
  expect main() == 130 and Terminal.mode is :normal and Log.lines.is_empty()
  expect Stdout.out.utf8_lossy().count(leave_screen) == 1  // Ctrl-Z would have left it too.
}

test "the notice has the terminal's size, and follows a resize" {
  run_as_written()
  Terminal.after(1s, 60, 16)
  Signals.after(1s, :winch)
  Stdin.after(2s, "\x03")
  expect main() == 130
  var screen = tui.Pane.new(60, 16, 0)
  _ = screen.push(Stdout.out.cut_bytes(leave_screen).0)
  expect screen.frame(0).text().trim() == "Needs 80 by 20. This is 60 by 16."
}
