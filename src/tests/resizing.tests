// The dish grows with its window, and loses nothing in a smaller one.
import system { FakeDisk }
import ../grid { Spot }
import ../pens { Pens }
import ../view { Player }

with Fs, Disk, FileInfo, FileControl = FakeDisk.new()

const enlarged = (160, 48)

fn Player.pen_sizes(self) -> List<Size> { Pens(@app.dish.ground).sizes }

test "in a larger window, the dish grows and keeps what's in it" {
  var player = Player.new()
  player.press("oLs" + "J".repeat(9))
  player.resize((100, 30))
  player.press("J".repeat(9) + "L".repeat(9))
  expect player.line(11).trim() == "()        ::" and player.line(27).find_bytes("[]") == 98
}

test "a larger window keeps the starts and the flakes, and adds none" {
  var player = Player.paused((4, 3))
  player.press("iho")
  player.resize((6, 4))
  expect player.app.dish.layout.rows == [[:flake, :start, :nothing], [:nothing, :nothing, :nothing]]
}

test "lone grains on the rim stay as they are in a larger window" {
  var player = Player.paused()
  for (x, y) in [(39, 21), (39, 5), (10, 21)] { player.press_at(x, y, "s") }
  player.resize(enlarged)
  expect player.salt_count() == 3
}

test "a border stays as it is in a larger window, and keeps the mold in until it's wiped" {
  set_time_limit(120s)
  var player = Player.paused()
  player.press_at(0, 0, "d" + "L".repeat(8) + "J".repeat(5) + "H".repeat(8) + "K".repeat(5) + "d")
  player.resize(enlarged)
  expect player.salt_count() == 120

  player.press(" ")
  player.wait(20)
  expect player.look().text().lines()[22..46].all(line => line.is_blank())
  expect player.app.dish.specks.all(speck => speck.at.square().x < 39)

  player.press_at(39, 11, "w")
  player.wait(100)
  expect player.app.dish.specks.any(speck => speck.at.square().x > 39)
}

test "a wall runs on to the new rim, whether the window grows at once or bit by bit" {
  set_time_limit(120s)
  var player = Player.paused()
  player.press_at(20, 0, "dJJJJJd")
  if each(false, true) {
    for i in 1..=80 { player.resize((80 + i, min(24 + i, 48))) }
  }

  player.resize(enlarged)
  expect player.salt_count() == 46
  for y in 0..46 { expect not player.app.dish.ground.is_open(Spot { x: 20, y }) }
}

test "a wall that turns along the rim runs on as one line" {
  var player = Player.paused()
  player.press_at(20, 0, "dJJJJJLLd")
  player.resize(enlarged)
  expect player.salt_count() == 56 and player.pen_sizes().size == 2
}

test "a diagonal into the corner runs on as one line, and only if both rims move" {
  (screen, salt_count) = each((enlarged, 46), ((160, 24), 22))
  var player = Player.paused()
  player.press_at(18, 0, "dNNNNNd")
  player.resize(screen)
  expect player.salt_count() == salt_count and player.pen_sizes().size == 2
}

test "a corner square that's sealed off gets a line on each side" {
  var player = Player.paused()
  for (x, y) in [(39, 20), (38, 21)] { player.press_at(x, y, "s") }
  player.resize(enlarged)
  expect player.salt_count() == 66 and player.pen_sizes() == [80 * 46 - 66 - 41 * 25, 41 * 25]
}

test "the maze's walls that rise from the bottom run on to the new rim" {
  var player = Player.paused()
  player.press("rrr")
  expect player.salt_count() == 42
  player.resize(enlarged)
  expect player.salt_count() == 90
}

test "a smaller window follows the cursor and loses nothing, and the next dish fits it" {
  var player = Player.new()
  player.press("o")
  player.resize((20, 8))
  player.press("LLLLJJJ")
  expect player.line(5).find_bytes("[]") == 18 and not player.look().text().contains("()")
  player.resize((80, 24))
  expect player.line(11).find_bytes("()") == 40
  player.resize((20, 8))
  player.press("r")
  expect player.app.dish.ground.width() == 10 and player.app.dish.ground.height() == 6
}

type Cramped = Int where 0 <= it <= 12

test "any keys work in any window, however small" (
  first: (Cramped, Cramped),
  steps: List<((Cramped, Cramped), u8)>,
) {
  var player = Player.new(first)
  keys = "hjklHJKLyubnoisdwmgvr ?"
  for (screen, choice) in steps.first_items(30) {
    player.resize(screen)
    player.press("{Char(keys[choice % keys.size])}")
    player.wait(1)
    expect player.app.dish.ground.has(player.app.cursor)
  }
}
