// What keys do. Most of these press them as a terminal sends them.
import io
import system { FakeDisk }
import ./grid { Spot }
import ./view { Player, whole_help }

with Fs, Disk, FileInfo, FileControl = FakeDisk.new()

test "Ctrl passes every key on, and Alt or Super leaves only q and ? their jobs" {
  for mods in Mods.all {
    keys: List<Key> = [:char('Q'), :char('?'), :char('v'), :char('o'), :left]
    commands = keys.map(key => command_for(key, mods))
    expect commands == match mods {
      :plain => [:quit, :toggle_help, :save, :act(:drop_oat), :act(:move(-1, 0))]
      :shift => [:quit, :toggle_help, :save, :act(:drop_oat), :act(:move_far(-1, 0))]
      _ if mods.has_ctrl => List.filled(5, Command.pass_on)
      else => [:quit, :toggle_help, :no_job, :no_job, :no_job]
    }
  }
}

test "q quits" {
  var player = Player.new()
  player.press("q")
  expect player.session.has_quit()
}

test "m goes through the moods, and starting over keeps the one that's chosen" {
  var player = Player.new()
  for (keys, mood) in [("", "curious"), ("m", "restless"), ("mr", "calm"), ("m", "curious")] {
    player.press(keys)
    expect player.line(22).contains(mood)
  }
}

test "a start and a flake replace each other, and salt or a wipe removes either" {
  (keys, shown, flakes) = each(
    ("i", "**", 0),
    ("oi", "**", 0),
    ("io", "()", 1),
    ("si", "::", 0),
    ("is", "::", 0),
    ("iw", "", 0),
    ("ow", "", 0),
    ("isw", "", 0),
    ("osw", "", 0),
  )

  var player = Player.paused()
  player.press(keys + "l")
  expect player.line(11).trim() == shown + "[]" and player.app.dish.flake_count() == flakes
}

test "the number pad moves the cursor, and a capital moves it far or does what its letter does" {
  io.save("dot.txt", ".")
  var player = Player.opening("dot.txt")
  for (key, x, y) in [
    ("", 20, 11),
    ("7", 19, 10),
    ("9", 20, 9),
    ("3", 21, 10),
    ("1", 20, 11),
    ("\x1b[H", 19, 10),  // Home
    ("\x1b[5~", 20, 9),  // Page Up
    ("\x1b[F", 19, 10),  // End
    ("Y", 14, 5),
  ] {
    player.press(key)
    expect player.app.cursor == Spot { x, y }
  }

  player.press("p")
  expect not player.app.is_paused
  player.press("P")
  expect player.app.is_paused
}

test "with Alt, ? opens the help, and the keys that change or save the garden do nothing" {
  var player = Player.paused()
  screen = player.look().runs()
  before = player.app
  for letter in ["o", "v", "l", "r"] {
    player.press("\x1b" + letter)
    expect player.look().runs() == screen and player.app.dish.specks == before.dish.specks
    expect Fs.files.is_empty()
  }

  player.press("\x1b?")
  expect player.help_rows().join("") == whole_help
  player.press("V")
  expect player.help_rows() == [] and io.list_names(".") == ["garden-1.txt"]
}

test "a key with no job closes the help and clears the notice, apart from Ctrl and the pad's 5" {
  (key, closes_help, clears_notice) = each(
    ("\x01", false, true),       // Ctrl-A
    ("\x1b[1;5C", false, true),  // Ctrl and the right arrow
    ("\x1b[E", false, false),    // the number pad's 5, with Num Lock off
    ("\x1bx", true, true),       // Alt-x
    ("\x1b[15~", true, true),    // F5
  )

  var player = Player.paused()
  start = player.app.cursor
  player.press("v")
  player.press(key)
  expect player.line(23).contains("Saved to") != clears_notice
  player.press("?")
  player.press(key)
  expect player.help_rows().is_empty() == closes_help and player.app.cursor == start
}
