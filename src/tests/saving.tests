// Where v saves, what it leaves alone, and what the screen says of that.
import file_details
import io
import system { FakeDisk }
import ../grid { Spot }
import ../view { Player, readme_maze }

with Fs, Disk, FileInfo, FileControl = FakeDisk.new()

test "v takes an unused name, and then replaces that file until r is pressed" {
  io.save("garden-1.txt", "mine")
  var player = Player.with_maze()
  player.press_at(4, 5, "iv")
  first = io.read_text("garden-2.txt")
  expect player.line(23) == "Saved to ./garden-2.txt"
  expect first.size == 902 and first.lines().map(line => line.size) == List.filled(22, 40)
  expect first.lines()[2] == "...o....#...............#..............."
  expect first.lines()[5] == "....*...#...............#..............."

  player.press_at(3, 2, "iv")
  second = first.replace("...o....#", "...*....#")
  expect io.read_text("garden-2.txt") == second and second != first

  player.press("rv")
  expect player.line(23) == "Saved to ./garden-3.txt"
    and io.read_text("garden-3.txt").count("o") == 8
  expect io.read_text("garden-1.txt") == "mine" and io.read_text("garden-2.txt") == second
}

test "a saved maze opens whole in a smaller window, and r goes on to the scattered oats" {
  var author = Player.with_maze()
  author.press_at(4, 5, "iv")
  saved = io.read("garden-1.txt")

  var player = Player.opening("garden-1.txt", (40, 12))
  player.press("gv")
  expect player.app.cursor == Spot { x: 20, y: 11 } and player.line(11).contains("Saved")
  expect io.read("garden-1.txt") == saved and Fs.files.size == 1
  player.press("r")
  expect player.app.arrangement is :scatter
}

test "the screen says where it saved until the next key, and saving doesn't end a line" {
  var player = Player.new()
  player.press("dv")
  player.wait(3)
  expect player.line(23) == "Saved to ./garden-1.txt" and player.line(22).contains("POURING")
  player.press(each("l", "x", "?", "\x01"))
  expect not player.look().text().contains("Saved")
}

test "the screen says why it couldn't save, however long the file's name is" {
  folder: Path = "./{"gone".repeat(each(1, 30))}"
  io.make_folders(folder)
  io.save("{folder}/maze.txt", "*")
  var player = Player.opening("{folder}/maze.txt")
  io.remove_tree(folder)
  player.press("v")
  shown = player.look().text().words().list().join(" ")
  expect shown.contains("Couldn't save") and shown.contains("maze.txt: no such file or folder")
}

test "a save fails while the folder is gone, and uses the same name once it's back" {
  Fs.write_file("mazes/one.txt", "*")
  var player = Player.opening("mazes/one.txt")
  io.remove_tree("mazes")
  player.press(" v")
  player.wait(5)
  expect player.line(23) == "Couldn't save /here/mazes/one.txt: no such file or folder"
  expect player.app.dish.specks.size > 27  // It began with that many.

  io.make_folders("mazes")
  player.press("v")
  expect player.line(23) == "Saved to /here/mazes/one.txt" and io.read("mazes/one.txt").size == 902
}

test "the screen says when a layout is too large to save" {
  var player = Player.paused()
  player.resize((400, 153))
  player.press("v")
  expect player.line(152) == "Couldn't save: the layout has over 30,000 squares"
  expect Fs.files.is_empty()
}

test "the longest line that grows to fill the window can't be saved, and a longer one can" {
  set_time_limit(120s)
  (length, specks, notice) = each(
    (3613, "238,458", "Couldn't save: the layout has over 30,000 squares"),
    (3614, "10,842", "Saved to /here/line.txt"),
  )

  io.save("line.txt", ".".repeat(length))
  var player = Player.opening("line.txt")
  player.press("v")
  expect player.line(22).contains("PAUSED  {specks} specks") and player.line(23) == notice
}

test "v replaces the opened file or puts it back, until an editor changes it" {
  io.save("maze.txt", readme_maze)
  var player = Player.opening("maze.txt")
  for keys in ["v", "ov"] {
    player.press(keys)
    expect player.notice() == "Saved to /here/maze.txt" and io.list_names(".") == ["maze.txt"]
  }

  saved = io.read_text("maze.txt")
  expect saved.count("o") == 3
  io.remove("maze.txt")
  player.press("v")
  expect io.read_text("maze.txt") == saved

  edited = saved.replace("*.", "*#")
  io.save("maze.txt", edited)
  player.press("v")
  expect io.read_text("maze.txt") == edited and io.read_text("garden-1.txt") == saved
}

test "v leaves alone another garden's file that has taken its name, and keeps to the new one" {
  var first = Player.paused(), second = Player.paused()
  first.press("v")
  io.rename("garden-1.txt", "mine.txt")
  second.press("rrrv")
  (mine, maze) = (io.read("mine.txt"), io.read("garden-1.txt"))

  first.press("ov")
  expect io.read("mine.txt") == mine and io.read("garden-1.txt") == maze
  expect first.notice() == "Saved to ./garden-2.txt. Left ./garden-1.txt alone, as it has changed"
  expect io.read_text("garden-2.txt").count("o") == 1

  first.press("sv")
  expect first.notice() == "Saved to ./garden-2.txt" and io.list_names(".").size == 3
  expect io.read_text("garden-2.txt").count("#") == 1
}

test "v leaves alone a link that has taken its file's name, and whatever that leads to" {
  io.save("maze.txt", readme_maze)
  var player = Player.opening("maze.txt")
  io.remove("maze.txt")
  file_details.make_symlink("diary", "maze.txt")
  diary: Str? = each("Dear diary", readme_maze, none)
  if diary is some(text) { io.save("diary", text) }
  names = io.list_names(".")

  player.press("v")
  expect io.list_names(".") == (names + ["garden-1.txt"]).sorted()
  expect file_details.link_target("maze.txt") == "diary".bytes
  if diary is some(text) { expect io.read_text("diary") == text }
}
