// A player for the whole garden, which keys.tests and tests/ use too, and tests of what it sees.
import system { FakeDisk }
import extra/tui { Frame }

with Fs, Disk, FileInfo, FileControl = FakeDisk.new()

// Runs the view with no terminal.
pub data Player { app: App, session: ui.Session, screen: (Int, Int) }

pub fn Player.new(screen: (Int, Int) = (80, 24)) -> Player {
  var player = Player {
    app: App.new(room_on(screen), :bare, 1),
    session: ui.Session.new(screen),
    screen,
  }

  _ = player.look()
  player
}

pub fn Player.paused(screen: (Int, Int) = (80, 24)) -> Player {
  var player = Player.new(screen)
  player.press(" ")
  player
}

pub fn Player.opening(file: Path, screen: (Int, Int) = (80, 24)) -> Player {
  var player = Player.new(screen)
  opened = storage.open(file)
  player.app = App.opened(room_on(screen), opened.items, opened.file, 1)
  player
}

pub const readme_maze = """
  ########################
  #.......#..............#
  #..*....#..............#
  #.......#..............#
  #..o....#..............#
  #.......#.......#......#
  #...............#......#
  #...............#......#
  #...............#...o..#
  #...............#......#
  ########################
  """

pub fn Player.with_maze() -> Player {
  var player = Player.paused()
  for (x, top) in [(8, 0), (16, 6), (24, 0), (32, 6)] { player.press_at(x, top, "dJJJd") }
  for (x, y) in [(3, 2), (36, 19)] { player.press_at(x, y, "o") }
  player
}

pub fn Player.press(edit self, keys: Str) {
  @session.send_keys(keys)
  _ = @look()
}

// Moves the cursor to a square, and presses these keys there.
pub fn Player.press_at(edit self, x: Int, y: Int, keys: Str) {
  (right, down) = (x - @app.cursor.x, y - @app.cursor.y)
  across = if right < 0 { "h".repeat(-right) } else { "l".repeat(right) }
  along = if down < 0 { "k".repeat(-down) } else { "j".repeat(down) }
  @press(across + along + keys)
}

pub fn Player.resize(edit self, screen: (Int, Int)) {
  @screen = screen
  @session.resize(screen)
  _ = @look()
}

pub fn Player.wait(edit self, ticks: Int) {
  for _ in 0..ticks {
    @session.advance(tick)
    _ = @look()
  }
}

pub fn Player.look(edit self) -> Frame {
  @session.render((edit provider) => with ui.View = edit provider {
    show(edit @app, @screen, palette.for_terminal(:true_color))
  })
}

pub fn Player.line(edit self, row: Int) -> Text { @look().text().lines()[row] }

pub fn Player.notice(edit self) -> Text {
  lines = @look().text().lines().map(line => Text(line))
  status = lines.find_where(line => line.contains("specks")) else panic("there's no status")
  lines[status + 1..].join(" ")
}

// Returns the rows that are inside the help's border, without their spaces.
pub fn Player.help_rows(edit self) -> List<Text> {
  var rows = List<Text>()
  for line in @look().text().replace("┃", "│").lines() {
    if line.split_text("│").get(1) is some(inside) { rows.push(inside.replace(" ", "")) }
  }

  rows
}

pub const whole_help: Text = help.replace(" ", "").replace("\n", "")

pub fn Player.salt_count(self) -> Int {
  @app.dish.ground.width() * @app.dish.ground.height() - @app.dish.ground.open_count()
}

test "the screen shows thousands of specks, and the keys" {
  var player = Player.new()
  text = player.look().text()
  expect text.contains("2,640 specks") and text.contains("q quit")
}

test "at 80 by 24 the whole footer shows, and so does the whole help" {
  var player = Player.paused()
  expect player.line(23)
    == "←↑↓→  o oat  s salt  d line  w wipe  m mood  space pause  g grow  v save  r new"
  player.press("?")
  expect player.help_rows().join("") == whole_help
  shown = player.look().text().words().list().join(" ")
  for words in [
    "i mark a start", "g grow again", "v save", "flake leaves ..", "start shows as **",
  ] {
    expect shown.contains(words)
  }
}

test "the mold grows by itself" {
  var player = Player.new()
  expect not player.look().text().contains("▀")
  player.wait(20)
  expect player.look().text().count("▀") > 200
}

test "keys show at once, with no time passing" {
  var player = Player.new()
  expect player.line(11).find_bytes("[]") == 40
  player.press("o\x1b[C\x1b[Cs\x1b[C")
  expect player.line(11).trim() == "()  ::[]" and player.line(22).contains("1 flake")
  player.press("hw")
  expect player.line(11).trim() == "()  []"
}

test "a line of salt is announced while it's being poured" {
  var player = Player.new()
  player.press("dL")
  expect player.line(11).trim() == ":".repeat(12) and player.line(22).contains("POURING")
  player.press("dl")
  expect player.line(11).trim() == ":".repeat(12) + "[]" and not player.line(22).contains("POURING")
}

test "a paused screen stands still, and keys still work" {
  var player = Player.new()
  player.wait(10)
  player.press(" ")
  paused = player.look().runs()
  player.wait(10)
  expect player.look().runs() == paused and player.line(22).contains("PAUSED")
  player.press("o")
  expect player.line(11).contains("()")
  player.press(" ")
  resumed = player.line(5)
  player.wait(10)
  expect player.line(5) != resumed and not player.line(22).contains("PAUSED")
}

test "if all of the mold is wiped out, the screen says how to start over" {
  var player = Player.new((80, 3))
  player.press("HHHHd" + "L".repeat(8) + "d")
  player.wait(2)
  expect player.line(1).contains("The mold is gone. Press g to regrow, r to start over.")
  player.press("r")
  expect player.line(1).contains("120 specks")
}
