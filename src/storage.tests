import file_details
import system { FakeDisk }
import tasks
import ./grid
import ./layout { Item }

with Fs, Disk, FileInfo, FileControl = FakeDisk.new()

const salted = grid.filled(2, 2, Item.salt)

test "a new file takes the first name that nothing has" {
  io.save("garden-1.txt", "one")
  io.make_folders("garden-2.txt")
  io.save("garden-4.txt", "four")
  expect save(salted, none).file.path.display() == "./garden-3.txt"
  expect io.read_text("garden-3.txt") == "##\n##\n" and io.list_names(".").size == 4
  expect io.read_text("garden-1.txt") == "one" and io.read_text("garden-4.txt") == "four"
}

test "gardens that save at the same time each get a file of their own" {
  paths = tasks.map(Item.all, item => save(grid.filled(1, 1, item), none).file.path)
  expect paths.map(path => io.read_text(path)) == [".\n", "#\n", "o\n", "*\n"]
}

test "a layout of over 30,000 squares isn't saved" {
  file = save(grid.filled(200, 150, Item.nothing), none).file
  expect save(grid.filled(30_001, 1, Item.salt), file) fails :too_large
  expect save(grid.filled(200, 151, Item.salt), none) fails :too_large
  expect io.read(file.path).size == 201 * 150 and io.list_names(".").size == 1
}

test "a full disk leaves the old file whole, and no new one" {
  io.save("maze.txt", "o*\n")
  file = open("maze.txt").file
  Fs.free_bytes = each(0, 3)
  expect save(salted, file) fails io.Error { reason: :full, .. }
  expect save(salted, none) fails io.Error { reason: :full, .. }
  expect io.read_text("maze.txt") == "o*\n" and io.list_names(".").size == 1
}

test "a failing disk or a power cut leaves no half of a layout, and harms no other file" {
  io.save("maze.txt", "o*\n")
  io.save("garden-1.txt", "one")
  file = if each(false, true) { open("maze.txt").file } else { none }
  (change, is_power_cut) = (each(0..10), each(false, true))
  if is_power_cut { Disk.power_loss_after = change } else { Fs.failing_changes = [change] }
  saved: Path? = save(salted, file).file.path catch _ { none }
  Fs.failing_changes = []
  if is_power_cut { Disk.restart(each(0..10)) }

  if saved is some(path) { expect io.read_text(path) == "##\n##\n" }
  maze = io.read_text("maze.txt")
  expect maze == "o*\n" or (maze == "##\n##\n" and file is not none)
  expect io.read_text("garden-1.txt") == "one"
  if io.exists("garden-2.txt") { expect io.read_text("garden-2.txt") == "##\n##\n" }
}

test "of the gardens that save one file at the same time, just one replaces it" {
  io.save("maze.txt", "o*\n")
  file = open("maze.txt").file
  saves = tasks.map(Item.all, item => save(grid.filled(1, 1, item), file))
  expect saves.map(saved => io.read_text(saved.file.path)) == [".\n", "#\n", "o\n", "*\n"]
  expect saves.count(saved => saved.left_alone is none) == 1
}

test "the longest text that opens is still known when it's saved" {
  io.save("maze.txt", ".\r\n".repeat(30_000))
  expect save(salted, open("maze.txt").file).left_alone is none
  expect io.read_text("maze.txt") == "##\n##\n"
}

test "a link that was opened is followed" {
  io.save("maze.txt", "o*\n")
  file_details.make_symlink("maze.txt", "best.txt")
  expect save(salted, open("best.txt").file).left_alone is none
  expect io.read_text("maze.txt") == "##\n##\n"
  expect file_details.link_target("best.txt") == "maze.txt".bytes
}

test "a file that can't be read is left alone, and one that can't be written says so" {
  io.save("maze.txt", "o*\n")
  file = open("maze.txt").file
  file_details.chmod("maze.txt", 0o200)
  expect save(salted, file).file.path.display() == "./garden-1.txt"
  file_details.chmod("maze.txt", 0o400)
  expect save(salted, file) fails io.Error { reason: :denied, .. }
  expect io.read_text("maze.txt") == "o*\n"
}
