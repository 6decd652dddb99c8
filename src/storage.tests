import system { FakeDisk }
import tasks
import ./grid
import ./layout { Item }

with Fs, Disk, FileInfo, FileControl = FakeDisk.new()

const salted = grid.filled(2, 2, Item.salt)

test "a new file takes the first name that nothing has" {
  io.save("garden-1.txt", "one")
  io.make_folders("garden-2.txt")
  io.save("garden-4.txt", "four")
  expect save(salted, none).display() == "./garden-3.txt"
  expect io.read_text("garden-3.txt") == "##\n##\n" and io.list_names(".").size == 4
  expect io.read_text("garden-1.txt") == "one" and io.read_text("garden-4.txt") == "four"
}

test "gardens that save at the same time each get a file of their own" {
  paths = tasks.map(Item.all, item => save(grid.filled(1, 1, item), none))
  expect paths.map(path => io.read_text(path)) == [".\n", "#\n", "o\n", "*\n"]
}

test "a layout of over 30,000 squares isn't saved" {
  path = save(grid.filled(200, 150, Item.nothing), none)
  expect save(grid.filled(30_001, 1, Item.salt), path) fails :too_large
  expect save(grid.filled(200, 151, Item.salt), none) fails :too_large
  expect io.read(path).size == 201 * 150 and io.list_names(".").size == 1
}

test "a full disk leaves the old file whole, and no new one" {
  io.save("maze.txt", "o*\n")
  Fs.free_bytes = each(0, 3)
  expect save(salted, "maze.txt") fails io.Error { reason: :full, .. }
  expect save(salted, none) fails io.Error { reason: :full, .. }
  expect io.read_text("maze.txt") == "o*\n" and io.list_names(".").size == 1
}

test "a failing disk or a power cut leaves no half of a layout, and harms no other file" {
  io.save("maze.txt", "o*\n")
  io.save("garden-1.txt", "one")
  (change, is_power_cut) = (each(0..10), each(false, true))
  if is_power_cut { Disk.power_loss_after = change } else { Fs.failing_changes = [change] }
  file: Path? = if each(false, true) { "maze.txt" } else { none }
  saved: Path? = save(salted, file) catch _ { none }
  Fs.failing_changes = []
  if is_power_cut { Disk.restart(each(0..10)) }

  if saved is some(path) { expect io.read_text(path) == "##\n##\n" }
  maze = io.read_text("maze.txt")
  expect maze == "o*\n" or (maze == "##\n##\n" and file is not none)
  expect io.read_text("garden-1.txt") == "one"
  if io.exists("garden-2.txt") { expect io.read_text("garden-2.txt") == "##\n##\n" }
}
