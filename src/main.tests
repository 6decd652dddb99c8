// These tests run the real main on a fake terminal. Time is simulated, so waiting takes no time.
import sockets { FakeSignals }
import system { FakeEnv, FakeLog, FakeStdin, FakeStdout }
import unix { FakeTerminal }
import extra/tui

with Env = FakeEnv.new(),
  Log = FakeLog.new(),
  Signals = FakeSignals.new(),
  Stdin = FakeStdin { input: [], stays_open: true },
  Stdout, Console = FakeStdout.new(),
  Terminal = FakeTerminal.new()

// Returns what a terminal showed just before the program left its screen.
fn last_screen(columns: tui.Dimension, rows: tui.Dimension) -> Text {
  var pane = tui.Pane.new(columns, rows, 0)
  _ = pane.push(Stdout.out.cut_bytes("\x1b[?1049l").0)
  pane.frame(0).text()
}

test "q quits, and the terminal is put back" {
  // If the q were lost, the program would rightly keep running.
  run_as_written()
  Stdin.after(1s, "q")
  expect main() == 0 and Terminal.mode is :normal
  expect Stdout.out.contains("specks")
}

test "Ctrl-C isn't a success" {
  run_as_written()
  Stdin.after(1s, "\x03")
  expect main() == 130
}

test "the terminal is put back after SIGTERM" {
  run_as_written()  // If the signal were lost, the program would rightly keep running.
  Signals.after(1s, :term)
  _ = main()
  expect Terminal.mode is :normal and Signals.exit_signal == :term
}

test "it says so if there's no terminal" {
  Terminal.attached = false
  expect main() == 1 and Log.lines.any(line => line.contains("can't use the terminal"))
}

test "the dish grows when the terminal does" {
  run_as_written()
  Terminal.after(100ms, 80, 30)
  Signals.after(100ms, :winch)
  Stdin.after(200ms, "r")
  Stdin.after(300ms, "q")
  expect main() == 0 and last_screen(80, 30).contains("3,360 specks")
}

test "the help opens and closes while the garden is paused" {
  run_as_written()
  keys = each("?", "?x")
  Stdin.after(100ms, " ")
  Stdin.after(200ms, keys)
  Stdin.after(300ms, "\x03")
  expect main() == 130 and last_screen(80, 24).contains("move diagonally") == (keys == "?")
}
