// These tests run the real main on a fake terminal. Time is simulated, so waiting takes no time.
import sockets { FakeSignals }
import system { FakeDisk, FakeEnv, FakeLog, FakeStdin, FakeStdout }
import unix { FakeTerminal }
import extra/tui

with Env = FakeEnv.new(),
  Fs, Disk, FileInfo, FileControl = FakeDisk.new(),
  Log = FakeLog.new(),
  Signals = FakeSignals.new(),
  Stdin = FakeStdin { input: [], stays_open: true },
  Stdout, Console = FakeStdout.new(),
  Terminal = FakeTerminal.new()

// Returns what a terminal showed just before the program left its screen.
fn last_screen(columns: tui.Dimension, rows: tui.Dimension) -> Text {
  var pane = tui.Pane.new(columns, rows, 0)
  _ = pane.push(Stdout.out.cut_bytes("\x1b[?1049l").0)
  pane.frame(0).text()
}

test "q quits, with Shift or Alt too, and the terminal is put back" {
  // If the q were lost, the program would rightly keep running.
  run_as_written()
  Stdin.after(1s, each("q", "Q", "\x1bq"))
  expect main() == 0 and Terminal.mode is :normal
  expect Stdout.out.contains("specks")
}

test "Ctrl-C isn't a success" {
  run_as_written()
  Stdin.after(1s, "\x03")
  expect main() == 130
}

test "the terminal is put back after SIGTERM" {
  run_as_written()  // If the signal were lost, the program would rightly keep running.
  Signals.after(1s, :term)
  _ = main()
  expect Terminal.mode is :normal and Signals.exit_signal == :term
}

test "it says so if there's no terminal" {
  Terminal.attached = false
  expect main() == 1 and Log.lines.any(line => line.contains("can't use the terminal"))
}

test "the dish grows when the terminal does" {
  run_as_written()
  Terminal.after(100ms, 80, 30)
  Signals.after(100ms, :winch)
  Stdin.after(200ms, "r")
  Stdin.after(300ms, "q")
  expect main() == 0 and last_screen(80, 30).contains("3,360 specks")
}

test "the help opens and closes while the garden is paused" {
  run_as_written()
  keys = each("?", "?x")
  Stdin.after(100ms, " ")
  Stdin.after(200ms, keys)
  Stdin.after(300ms, "\x03")
  expect main() == 130 and last_screen(80, 24).contains("move diagonally") == (keys == "?")
}

fn open_at_start(path: Str, text: Str) {
  Fs.write_file(path, text)
  Env.arguments = [path]
}

test "a layout that's written by hand opens paused, and fills the window" {
  run_as_written()
  (first, specks) = each(("*", "18"), (".", "2,574"))
  open_at_start("pen.txt", "{first}.#\r\n..#.o\r\n..#")
  Stdin.after(1s, "q")
  expect main() == 0
  lines = last_screen(80, 24).lines().map(line => Text(line))
  expect lines[22].contains("PAUSED  {specks} specks, 1 flake,") and lines[1] == "    ::  ()"
  expect lines[..22].all(line => line.find_bytes("::") == 4) and lines[11].find_bytes("[]") == 40
}

test "a file that's refused is named, and the screen isn't taken over" {
  (text, why) = each(
    ("..#\n.x#\n", "the character at line 2, column 2 isn't one of . # o *"),
    ("", "it has no squares"),
    ("\n\n", "it has no squares"),
    ((".".repeat(200) + "\n").repeat(151), "the layout has over 30,000 squares"),
  )

  open_at_start("bad.txt", text)
  expect main() == 1 and Stdout.out.is_empty()
  expect Log.lines == ["slime: can't open bad.txt: {why}"]
}

test "a file that can't be read is refused" {
  if each(false, true) { io.make_folders("maze") }
  Env.arguments = ["maze"]
  expect main() == 1 and Stdout.out.is_empty()
  expect Log.lines[0].starts_with("slime: can't open maze: ")
}

test "v replaces the file that was opened, until r is pressed" {
  run_as_written()
  open_at_start("mazes/one.txt", "#")
  Stdin.after(1s, "ivrvq")
  expect main() == 0
  saved = io.read_text("mazes/one.txt")
  expect saved.size == 902 and saved.starts_with("#.") and saved.find('*') == 11 * 41 + 20
  expect io.read_text("garden-1.txt").count("o") == 8
}
