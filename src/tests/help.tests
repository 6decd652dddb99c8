// The help opens, closes and scrolls, and all of it can be read.
import system { FakeDisk }
import ../view { Player, whole_help }

with Fs, Disk, FileInfo, FileControl = FakeDisk.new()

const up_arrow = "\x1b[A"
const down_arrow = "\x1b[B"

test "? shows the help, and any key closes it if it fits" {
  var player = Player.new()
  player.press("?")
  expect player.look().text().contains("y u b n           move diagonally")
  player.press(each("?", "x", "l", "\r"))
  expect not player.look().text().contains("move diagonally")
}

test "where the help fits, the down arrow closes it and moves the cursor" {
  var player = Player.new()
  player.press("?" + down_arrow)
  expect not player.look().text().contains("Specks follow") and player.line(12).trim() == "[]"
}

test "in a short window the help scrolls to its last line and back, and nothing else happens" {
  var player = Player.paused((80, 12))
  start = player.app.cursor
  player.press("d?" + down_arrow.repeat(20))
  expect player.line(10).contains("q                 quit")
  player.press("k".repeat(20))
  expect player.line(1).contains("Specks follow")
  player.press("?")
  expect not player.look().text().contains("Specks follow")
  expect player.app.cursor == start and player.app.is_drawing_line and player.salt_count() == 1
}

test "the help opens at its top each time, however quickly the keys come" {
  var player = Player.paused((80, 12))
  for keys in each(["?jjj", "?", "?"], ["?jjj", "??"], ["?jjj", "x?"], ["?jjj??"]) {
    player.press(keys)
  }

  expect player.line(1).contains("Specks follow")
  player.press("??j")
  expect player.line(1).contains("into veins")
}

test "every other key closes a help that doesn't fit, and does its usual job" {
  (key, right, down) = each(
    ("l", 1, 0),
    ("2", 0, 1),
    ("8", 0, -1),
    ("J", 0, 4),
    ("K", 0, -5),
    ("\x1b[1;2B", 0, 4),  // Shift and the down arrow
    ("\x1b[6~", 1, 1),    // Page Down
  )

  var player = Player.paused((80, 12))
  start = player.app.cursor
  player.press("?j" + key)
  expect player.help_rows() == [] and player.app.cursor == start.moved(right, down)
}

// Presses a key until the help stops moving, and returns each view of it on the way. The key has to
// leave the garden alone.
fn Player.scroll_help(edit self, key: Str) -> List<List<Text>> {
  before = @app
  var views: List<List<Text>> = [@help_rows()]
  loop {
    @press(key)
    expect @app.cursor == before.cursor and @app.is_drawing_line == before.is_drawing_line
    expect @app.dish.ground == before.dish.ground and @app.dish.specks == before.dish.specks
    expect @app.dish.oats == before.dish.oats and @app.is_showing_help
    if @help_rows() == views[views.size - 1] { return views }
    views.push(@help_rows())
  }
}

// Checks the open help against what the screen shows, and not against how it's laid out.
fn Player.expect_help_to_be_readable(edit self, up: Str, down: Str) {
  top = @help_rows()
  if top.join("") == whole_help {
    start = @app.cursor
    @press(down)
    expect @help_rows() == [] and @app.cursor == start.moved(0, 1)
    return
  }

  views = @scroll_help(down)
  expect (top + views[1..].map(rows => rows[rows.size - 1])).join("") == whole_help
  expect @scroll_help(up) == views.reversed()
}

test "the help starts and stops scrolling as the window is resized" {
  var player = Player.paused()
  player.press("?")
  player.resize((80, 12))
  player.expect_help_to_be_readable("k", "j")
  player.press("jj")
  player.resize((80, 24))
  expect player.help_rows().join("") == whole_help
  player.expect_help_to_be_readable("k", "j")
}

type Columns = Int where 14 <= it <= 60
type Rows = Int where 5 <= it <= 30

test "all of the help can be read in any window, and scrolling it never touches the garden" (
  screen: (Columns, Rows),
  is_drawing: Bool,
  uses_arrows: Bool,
) {
  set_time_limit(120s)
  var player = Player.paused(screen)
  player.press(if is_drawing { "d?" } else { "?" })
  (up, down) = if uses_arrows { (up_arrow, down_arrow) } else { ("k", "j") }
  player.expect_help_to_be_readable(up, down)
}

test "at every width, the help scrolls in just the windows that are too short for it" {
  set_time_limit(120s)
  columns = each(14..=60)
  var player = Player.paused((columns, 80))
  player.press("?")
  needed = player.help_rows().size + 2
  player.resize((columns, needed - each(0, 1)))
  player.expect_help_to_be_readable("k", "j")
}
