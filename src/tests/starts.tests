// Where the mold is put down, by g or by opening a layout.
import io
import system { FakeDisk }
import ../grid { Spot }
import ../view { Player, readme_maze }
import ./squares { block }

with Fs, Disk, FileInfo, FileControl = FakeDisk.new()

// Checks that there are none anywhere else, too.
fn Player.expect_three_specks_on(self, squares: [Spot]) {
  var counts = Map<Spot, Int>()
  for speck in @app.dish.specks { counts.increment(speck.at.square()) }
  expect counts == Map.of(squares, square => (square, 3))
}

test "g clears the trail, and keeps the layout, the mood and the pause" {
  (keys, flakes) = each(("", "2 flakes"), ("w", "1 flake"))
  var player = Player.with_maze()
  player.press(" ")
  player.wait(10)
  player.press_at(3, 2, " " + keys + "mg")
  expect player.salt_count() == 64 and not player.look().text().contains("▀")
  expect player.line(22).contains("PAUSED  2,448 specks, {flakes}, restless")
}

test "g ends a line, and keeps the cursor and the whole dish in a smaller window" {
  var player = Player.with_maze()
  player.resize((20, 8))
  player.press("ld")
  before = player.app
  player.press("g")
  expect player.app.dish.layout == before.dish.layout
  expect player.app.cursor == before.cursor and not player.app.is_drawing_line
}

test "g puts the mold around the start, or everywhere once that's salted" {
  var player = Player.with_maze()
  player.press_at(4, 5, "i")
  player.press_at(8, 0, "i")
  expect player.look().text().count("**") == 1 and player.line(22).contains("2,448 specks")
  player.press("g")
  player.expect_three_specks_on(block((2, 3), (6, 7)))
  player.press_at(4, 5, "sg")
  expect player.line(22).contains("2,445 specks")
  expect Set.of(player.app.dish.specks.map(speck => speck.at.square())).size == 815
}

test "a dish that's all salt has no mold until a wipe has made room for g to put some" {
  io.save("salt.txt", ("#".repeat(40) + "\n").repeat(22))
  var player = Player.opening("salt.txt")
  for keys in ["", "g", "w"] {
    player.press(keys)
    expect player.line(22).contains("The mold is gone. Press g to regrow, r to start over.")
  }

  player.press("g")
  expect player.line(22).contains("PAUSED  27 specks")
}

test "a start adds no mold until g, and then its patch fills the dish within a minute" {
  set_time_limit(240s)
  var player = Player.paused()
  player.press_at(20, 11, "i")
  expect player.line(22).contains("2,640 specks")
  player.press("gl")
  expect player.line(22).contains("75 specks")
  player.expect_three_specks_on(block((18, 9), (22, 13)))
  expect player.app.dish.trail.levels.rows.all(row => row.all(level => level == 0))
  expect player.look().text().count("**") == 1 and player.line(11).find_bytes("**") == 40

  player.press(" ")
  for _ in 0..60 * 20 {
    if player.app.dish.specks.size < 2640 { player.app.tick() }
  }

  expect player.line(22).contains("2,640 specks")
}

test "the maze in README.md opens paused, with a patch inside its walls" {
  io.save("maze.txt", readme_maze)
  var player = Player.opening("maze.txt")
  expect player.line(22).contains("PAUSED  60 specks")
  player.expect_three_specks_on(block((1, 1), (5, 4)))
}

test "a patch is cut off at the rim" {
  (x, y, specks, squares) =
    each((0, 0, 27, block((0, 0), (2, 2))), (39, 10, 45, block((37, 8), (39, 12))))

  var player = Player.paused()
  player.press_at(x, y, "ig")
  expect player.line(22).contains("PAUSED  {specks} specks")
  player.expect_three_specks_on(squares)
}

test "a square that's in two patches gets its specks once, however often g is pressed" {
  var player = Player.paused()
  starts = [(10, 10), (12, 11)]
  for (x, y) in starts { player.press_at(x, y, "i") }
  for _ in 0..2 {
    player.press("g")
    expect player.line(22).contains("114 specks")
    player.expect_three_specks_on(block((8, 8), (12, 12)) + block((10, 9), (14, 13)))
  }

  for (x, y) in starts { player.press_at(x, y, "w") }
  player.press("g")
  expect player.line(22).contains("2,640 specks")
}

test "a patch covers a flake but not salt, and isn't saved" {
  (flake, grain) = (Spot { x: 21, y: 11 }, Spot { x: 18, y: 9 })
  var player = Player.paused()
  player.press_at(20, 11, "i")
  player.press_at(flake.x, flake.y, "o")
  player.press_at(grain.x, grain.y, "sv")
  before = io.read_text("garden-1.txt")
  io.remove("garden-1.txt")
  player.press("gv")
  expect player.line(22).contains("72 specks") and player.app.dish.oats.at(flake) == 120_000
  player.expect_three_specks_on(block((18, 9), (22, 13)).filter(square => square != grain))
  expect io.read_text("garden-1.txt") == before and before.count("*") == 1
}

test "a patch stops at a wall, unless there's a way around it inside the patch" {
  (by_wall, middle) = (Spot { x: 11, y: 2 }, Spot { x: 20, y: 11 })
  (starts, salt, specks) = each(
    (Set.of([by_wall]), block((12, 0), (12, 17)), 45),
    (Set.of([by_wall, Spot { x: 38, y: 20 }]), block((12, 0), (12, 21)), 93),
    (Set.of([middle]), block((21, 10), (21, 12)), 66),
    (Set.of([middle]), block((21, 9), (21, 13)), 45),
    (Set.of([middle]), copy middle.sides()[..], 3),
  )

  var player = Player.paused()
  for grain in salt { player.press_at(grain.x, grain.y, "s") }
  for start in starts { player.press_at(start.x, start.y, "i") }
  player.press("g")
  expect player.line(22).contains("PAUSED  {specks} specks")
}

test "a patch goes around a wall but never over it, even if the far side has a start" {
  (text, squares) = each(
    ("*#....\n.#....", block((0, 0), (0, 1))),
    ("*#....\n#.....", block((0, 0), (0, 0))),
    ("*#....\n......", block((0, 0), (2, 1)).filter(it => it != Spot { x: 1, y: 0 })),
    ("*#...*\n.#....", block((0, 0), (0, 1)) + block((3, 0), (5, 1))),
  )

  io.save("wall.txt", text)
  var player = Player.opening("wall.txt", (12, 4))
  player.expect_three_specks_on(squares)
  player.press("g")
  player.expect_three_specks_on(squares)
}

test "a sealed part with no start stays dark, and its flake stays whole" {
  set_time_limit(120s)
  io.save("pen.txt", "*.#\r\n..#.o\r\n..#")
  var player = Player.opening("pen.txt")
  before = player.app.dish
  player.press(" ")
  for _ in 0..200 {
    player.app.tick()
    expect player.app.dish.specks.size <= 132
  }

  expect player.app.dish.specks.size == 132 and player.app.dish.oats == before.oats
  expect player.app.dish.trail.levels.rows.all(row => row[8..].all(level => level == 0))
}
