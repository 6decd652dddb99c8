import file_details
import system { FakeDisk }
import extra/tui { Frame }
import ./grid { Spot }
import ./pens { Pens }
import ./tests/squares { block }

with Fs, Disk, FileInfo, FileControl = FakeDisk.new()

// Runs the view with no terminal.
type Player { app: App, session: ui.Session, screen: (Int, Int) }

fn Player.new(screen: (Int, Int) = (80, 24)) -> Player {
  var player = Player {
    app: App.new(room_on(screen), :bare, 1),
    session: ui.Session.new(screen),
    screen,
  }

  _ = player.look()
  player
}

fn Player.look(edit self) -> Frame {
  @session.render((edit provider) => with ui.View = edit provider {
    show(edit @app, @screen, palette.for_terminal(:true_color))
  })
}

fn Player.press(edit self, keys: Str) {
  @session.send_keys(keys)
  _ = @look()
}

fn Player.resize(edit self, screen: (Int, Int)) {
  @screen = screen
  @session.resize(screen)
  _ = @look()
}

fn Player.wait(edit self, ticks: Int) {
  for _ in 0..ticks {
    @session.advance(tick)
    _ = @look()
  }
}

test "the screen shows thousands of specks, and the keys" {
  var player = Player.new()
  text = player.look().text()
  expect text.contains("2,640 specks") and text.contains("q quit")
}

test "the mold grows by itself" {
  var player = Player.new()
  expect not player.look().text().contains("▀")
  player.wait(20)
  expect player.look().text().count("▀") > 200
}

test "q quits" {
  var player = Player.new()
  player.press("q")
  expect player.session.has_quit()
}

fn Player.line(edit self, row: Int) -> Text { @look().text().lines()[row] }

test "keys show at once, with no time passing" {
  var player = Player.new()
  expect player.line(11).find_bytes("[]") == 40
  player.press("o\x1b[C\x1b[Cs\x1b[C")
  expect player.line(11).trim() == "()  ::[]" and player.line(22).contains("1 flake")
  player.press("hw")
  expect player.line(11).trim() == "()  []"
}

test "a line of salt is announced while it's being poured" {
  var player = Player.new()
  player.press("dL")
  expect player.line(11).trim() == ":".repeat(12) and player.line(22).contains("POURING")
  player.press("dl")
  expect player.line(11).trim() == ":".repeat(12) + "[]" and not player.line(22).contains("POURING")
}

test "a paused screen stands still, and keys still work" {
  var player = Player.new()
  player.wait(10)
  player.press(" ")
  paused = player.look().runs()
  player.wait(10)
  expect player.look().runs() == paused and player.line(22).contains("PAUSED")
  player.press("o")
  expect player.line(11).contains("()")
  player.press(" ")
  resumed = player.line(5)
  player.wait(10)
  expect player.line(5) != resumed and not player.line(22).contains("PAUSED")
}

test "? shows the help, and any key closes it if it fits" {
  var player = Player.new()
  player.press("?")
  expect player.look().text().contains("y u b n           move diagonally")
  player.press(each("?", "x", "l", "\r"))
  expect not player.look().text().contains("move diagonally")
}

const up_arrow = "\x1b[A"
const down_arrow = "\x1b[B"

test "in a short window the help scrolls to its last line and back, and nothing else happens" {
  var player = Player.paused((80, 12))
  start = player.app.cursor
  player.press("d?" + down_arrow.repeat(20))
  expect player.line(10).contains("q                 quit")
  player.press("k".repeat(20))
  expect player.line(1).contains("Specks follow")
  player.press("?")
  expect not player.look().text().contains("Specks follow")
  expect player.app.cursor == start and player.app.is_drawing_line and player.salt_count() == 1
}

test "the help opens at its top each time, however quickly the keys come" {
  var player = Player.paused((80, 12))
  for keys in each(["?jjj", "?", "?"], ["?jjj", "??"], ["?jjj", "x?"], ["?jjj??"]) {
    player.press(keys)
  }

  expect player.line(1).contains("Specks follow")
  player.press("??j")
  expect player.line(1).contains("into veins")
}

test "every other key closes a help that doesn't fit, and does its usual job" {
  (key, right, down) = each(
    ("l", 1, 0),
    ("2", 0, 1),
    ("8", 0, -1),
    ("J", 0, 4),
    ("K", 0, -5),
    ("\x1b[1;2B", 0, 4),  // Shift and the down arrow
    ("\x1b[6~", 1, 1),    // Page Down
  )

  var player = Player.paused((80, 12))
  start = player.app.cursor
  player.press("?j" + key)
  expect player.help_rows() == [] and player.app.cursor == start.moved(right, down)
}

test "the help starts and stops scrolling as the window is resized" {
  var player = Player.paused()
  player.press("?")
  player.resize((80, 12))
  player.expect_help_to_be_readable("k", "j")
  player.press("jj")
  player.resize((80, 24))
  expect player.help_rows().join("") == whole_help
  player.expect_help_to_be_readable("k", "j")
}

test "where the help fits, the down arrow closes it and moves the cursor" {
  var player = Player.new()
  player.press("?" + down_arrow)
  expect not player.look().text().contains("Specks follow") and player.line(12).trim() == "[]"
}

// Returns the rows that are inside the help's border, without their spaces.
fn Player.help_rows(edit self) -> List<Text> {
  var rows = List<Text>()
  for line in @look().text().replace("┃", "│").lines() {
    if line.split_text("│").get(1) is some(inside) { rows.push(inside.replace(" ", "")) }
  }

  rows
}

const whole_help: Text = help.replace(" ", "").replace("\n", "")

// Presses a key until the help stops moving, and returns each view of it on the way. The key has to
// leave the garden alone.
fn Player.scroll_help(edit self, key: Str) -> List<List<Text>> {
  before = @app
  var views: List<List<Text>> = [@help_rows()]
  loop {
    @press(key)
    expect @app.cursor == before.cursor and @app.is_drawing_line == before.is_drawing_line
    expect @app.dish.ground == before.dish.ground and @app.dish.specks == before.dish.specks
    expect @app.dish.oats == before.dish.oats and @app.is_showing_help
    if @help_rows() == views[views.size - 1] { return views }
    views.push(@help_rows())
  }
}

// Checks the open help against what the screen shows, and not against how it's laid out.
fn Player.expect_help_to_be_readable(edit self, up: Str, down: Str) {
  top = @help_rows()
  if top.join("") == whole_help {
    start = @app.cursor
    @press(down)
    expect @help_rows() == [] and @app.cursor == start.moved(0, 1)
    return
  }

  views = @scroll_help(down)
  expect (top + views[1..].map(rows => rows[rows.size - 1])).join("") == whole_help
  expect @scroll_help(up) == views.reversed()
}

type Columns = Int where 14 <= it <= 60
type Rows = Int where 5 <= it <= 30

test "all of the help can be read in any window, and scrolling it never touches the garden" (
  screen: (Columns, Rows),
  is_drawing: Bool,
  uses_arrows: Bool,
) {
  set_time_limit(120s)
  var player = Player.paused(screen)
  player.press(if is_drawing { "d?" } else { "?" })
  (up, down) = if uses_arrows { (up_arrow, down_arrow) } else { ("k", "j") }
  player.expect_help_to_be_readable(up, down)
}

test "at every width, the help scrolls in just the windows that are too short for it" {
  set_time_limit(120s)
  columns = each(14..=60)
  var player = Player.paused((columns, 80))
  player.press("?")
  needed = player.help_rows().size + 2
  player.resize((columns, needed - each(0, 1)))
  player.expect_help_to_be_readable("k", "j")
}

test "if all of the mold is wiped out, the screen says how to start over" {
  var player = Player.new((80, 3))
  player.press("HHHHd" + "L".repeat(8) + "d")
  player.wait(2)
  expect player.line(1).contains("The mold is gone. Press g to regrow, r to start over.")
  player.press("r")
  expect player.line(1).contains("120 specks")
}

test "m goes through the moods, and starting over keeps the one that's chosen" {
  var player = Player.new()
  for (keys, mood) in [("", "curious"), ("m", "restless"), ("mr", "calm"), ("m", "curious")] {
    player.press(keys)
    expect player.line(22).contains(mood)
  }
}

test "in a larger window, the dish grows and keeps what's in it" {
  var player = Player.new()
  player.press("oLs" + "J".repeat(9))
  player.resize((100, 30))
  player.press("J".repeat(9) + "L".repeat(9))
  expect player.line(11).trim() == "()        ::" and player.line(27).find_bytes("[]") == 98
}

const enlarged = (160, 48)

fn Player.paused(screen: (Int, Int) = (80, 24)) -> Player {
  var player = Player.new(screen)
  player.press(" ")
  player
}

// Moves the cursor to a square, and presses these keys there.
fn Player.press_at(edit self, x: Int, y: Int, keys: Str) {
  (right, down) = (x - @app.cursor.x, y - @app.cursor.y)
  across = if right < 0 { "h".repeat(-right) } else { "l".repeat(right) }
  along = if down < 0 { "k".repeat(-down) } else { "j".repeat(down) }
  @press(across + along + keys)
}

fn Player.salt_count(self) -> Int {
  @app.dish.ground.width() * @app.dish.ground.height() - @app.dish.ground.open_count()
}

fn Player.pen_sizes(self) -> List<Size> { Pens(@app.dish.ground).sizes }

test "lone grains on the rim stay as they are in a larger window" {
  var player = Player.paused()
  for (x, y) in [(39, 21), (39, 5), (10, 21)] { player.press_at(x, y, "s") }
  player.resize(enlarged)
  expect player.salt_count() == 3
}

test "a border stays as it is in a larger window, and keeps the mold in until it's wiped" {
  set_time_limit(120s)
  var player = Player.paused()
  player.press_at(0, 0, "d" + "L".repeat(8) + "J".repeat(5) + "H".repeat(8) + "K".repeat(5) + "d")
  player.resize(enlarged)
  expect player.salt_count() == 120

  player.press(" ")
  player.wait(20)
  expect player.look().text().lines()[22..46].all(line => line.is_blank())
  expect player.app.dish.specks.all(speck => speck.at.square().x < 39)

  player.press_at(39, 11, "w")
  player.wait(100)
  expect player.app.dish.specks.any(speck => speck.at.square().x > 39)
}

test "a wall runs on to the new rim, whether the window grows at once or bit by bit" {
  set_time_limit(120s)
  var player = Player.paused()
  player.press_at(20, 0, "dJJJJJd")
  if each(false, true) {
    for i in 1..=80 { player.resize((80 + i, min(24 + i, 48))) }
  }

  player.resize(enlarged)
  expect player.salt_count() == 46
  for y in 0..46 { expect not player.app.dish.ground.is_open(Spot { x: 20, y }) }
}

test "a wall that turns along the rim runs on as one line" {
  var player = Player.paused()
  player.press_at(20, 0, "dJJJJJLLd")
  player.resize(enlarged)
  expect player.salt_count() == 56 and player.pen_sizes().size == 2
}

test "a diagonal into the corner runs on as one line, and only if both rims move" {
  (screen, salt_count) = each((enlarged, 46), ((160, 24), 22))
  var player = Player.paused()
  player.press_at(18, 0, "dNNNNNd")
  player.resize(screen)
  expect player.salt_count() == salt_count and player.pen_sizes().size == 2
}

test "a corner square that's sealed off gets a line on each side" {
  var player = Player.paused()
  for (x, y) in [(39, 20), (38, 21)] { player.press_at(x, y, "s") }
  player.resize(enlarged)
  expect player.salt_count() == 66 and player.pen_sizes() == [80 * 46 - 66 - 41 * 25, 41 * 25]
}

test "the maze's walls that rise from the bottom run on to the new rim" {
  var player = Player.paused()
  player.press("rrr")
  expect player.salt_count() == 42
  player.resize(enlarged)
  expect player.salt_count() == 90
}

test "a smaller window follows the cursor and loses nothing, and the next dish fits it" {
  var player = Player.new()
  player.press("o")
  player.resize((20, 8))
  player.press("LLLLJJJ")
  expect player.line(5).find_bytes("[]") == 18 and not player.look().text().contains("()")
  player.resize((80, 24))
  expect player.line(11).find_bytes("()") == 40
  player.resize((20, 8))
  player.press("r")
  expect player.app.dish.ground.width() == 10 and player.app.dish.ground.height() == 6
}

type Cramped = Int where 0 <= it <= 12

test "any keys work in any window, however small" (
  first: (Cramped, Cramped),
  steps: List<((Cramped, Cramped), u8)>,
) {
  var player = Player.new(first)
  keys = "hjklHJKLyubnoisdwmgvr ?"
  for (screen, choice) in steps.first_items(30) {
    player.resize(screen)
    player.press("{Char(keys[choice % keys.size])}")
    player.wait(1)
    expect player.app.dish.ground.has(player.app.cursor)
  }
}

test "a start and a flake replace each other, and salt or a wipe removes either" {
  (keys, shown, flakes) = each(
    ("i", "**", 0),
    ("oi", "**", 0),
    ("io", "()", 1),
    ("si", "::", 0),
    ("is", "::", 0),
    ("iw", "", 0),
    ("ow", "", 0),
    ("isw", "", 0),
    ("osw", "", 0),
  )

  var player = Player.paused()
  player.press(keys + "l")
  expect player.line(11).trim() == shown + "[]" and player.app.dish.flake_count() == flakes
}

test "a larger window keeps the starts and the flakes, and adds none" {
  var player = Player.paused((4, 3))
  player.press("iho")
  player.resize((6, 4))
  expect player.app.dish.layout().rows
    == [[:flake, :start, :nothing], [:nothing, :nothing, :nothing]]
}

fn Player.with_maze() -> Player {
  var player = Player.paused()
  for (x, top) in [(8, 0), (16, 6), (24, 0), (32, 6)] { player.press_at(x, top, "dJJJd") }
  for (x, y) in [(3, 2), (36, 19)] { player.press_at(x, y, "o") }
  player
}

test "g clears the trail, and keeps the layout, the mood and the pause" {
  (keys, flakes) = each(("", "2 flakes"), ("w", "1 flake"))
  var player = Player.with_maze()
  player.press(" ")
  player.wait(10)
  player.press_at(3, 2, " " + keys + "mg")
  expect player.salt_count() == 64 and not player.look().text().contains("▀")
  expect player.line(22).contains("PAUSED  2,448 specks, {flakes}, restless")
}

// Checks that there are none anywhere else, too.
fn Player.expect_three_specks_on(self, squares: [Spot]) {
  var counts = Map<Spot, Int>()
  for speck in @app.dish.specks { counts.increment(speck.at.square()) }
  expect counts == Map.of(squares, square => (square, 3))
}

test "g puts the mold around the start, or everywhere once that's salted" {
  var player = Player.with_maze()
  player.press_at(4, 5, "i")
  player.press_at(8, 0, "i")
  expect player.look().text().count("**") == 1 and player.line(22).contains("2,448 specks")
  player.press("g")
  player.expect_three_specks_on(block((2, 3), (6, 7)))
  player.press_at(4, 5, "sg")
  expect player.line(22).contains("2,445 specks")
  expect Set.of(player.app.dish.specks.map(speck => speck.at.square())).size == 815
}

test "a start adds no mold until g, and then its patch fills the dish within a minute" {
  set_time_limit(240s)
  var player = Player.paused()
  player.press_at(20, 11, "i")
  expect player.line(22).contains("2,640 specks")
  player.press("gl")
  expect player.line(22).contains("75 specks")
  player.expect_three_specks_on(block((18, 9), (22, 13)))
  expect player.app.dish.trail.levels.rows.all(row => row.all(level => level == 0))
  expect player.look().text().count("**") == 1 and player.line(11).find_bytes("**") == 40

  player.press(" ")
  for _ in 0..60 * 20 {
    if player.app.dish.specks.size < 2640 { player.app.tick() }
  }

  expect player.line(22).contains("2,640 specks")
}

test "a patch is cut off at the rim" {
  (x, y, specks, squares) =
    each((0, 0, 27, block((0, 0), (2, 2))), (39, 10, 45, block((37, 8), (39, 12))))

  var player = Player.paused()
  player.press_at(x, y, "ig")
  expect player.line(22).contains("PAUSED  {specks} specks")
  player.expect_three_specks_on(squares)
}

test "a square that's in two patches gets its specks once, however often g is pressed" {
  var player = Player.paused()
  starts = [(10, 10), (12, 11)]
  for (x, y) in starts { player.press_at(x, y, "i") }
  for _ in 0..2 {
    player.press("g")
    expect player.line(22).contains("114 specks")
    player.expect_three_specks_on(block((8, 8), (12, 12)) + block((10, 9), (14, 13)))
  }

  for (x, y) in starts { player.press_at(x, y, "w") }
  player.press("g")
  expect player.line(22).contains("2,640 specks")
}

test "a patch covers a flake but not salt, and isn't saved" {
  (flake, grain) = (Spot { x: 21, y: 11 }, Spot { x: 18, y: 9 })
  var player = Player.paused()
  player.press_at(20, 11, "i")
  player.press_at(flake.x, flake.y, "o")
  player.press_at(grain.x, grain.y, "sv")
  before = io.read_text("garden-1.txt")
  io.remove("garden-1.txt")
  player.press("gv")
  expect player.line(22).contains("72 specks") and player.app.dish.oats.at(flake) == 120_000
  player.expect_three_specks_on(block((18, 9), (22, 13)).filter(square => square != grain))
  expect io.read_text("garden-1.txt") == before and before.count("*") == 1
}

test "g ends a line, and keeps the cursor and the whole dish in a smaller window" {
  var player = Player.with_maze()
  player.resize((20, 8))
  player.press("ld")
  before = player.app
  player.press("g")
  expect player.app.dish.layout() == before.dish.layout()
  expect player.app.cursor == before.cursor and not player.app.is_drawing_line
}

test "v takes an unused name, and then replaces that file until r is pressed" {
  io.save("garden-1.txt", "mine")
  var player = Player.with_maze()
  player.press_at(4, 5, "iv")
  first = io.read_text("garden-2.txt")
  expect player.line(23) == "Saved to ./garden-2.txt"
  expect first.size == 902 and first.lines().map(line => line.size) == List.filled(22, 40)
  expect first.lines()[2] == "...o....#...............#..............."
  expect first.lines()[5] == "....*...#...............#..............."

  player.press_at(3, 2, "iv")
  second = first.replace("...o....#", "...*....#")
  expect io.read_text("garden-2.txt") == second and second != first

  player.press("rv")
  expect player.line(23) == "Saved to ./garden-3.txt"
    and io.read_text("garden-3.txt").count("o") == 8
  expect io.read_text("garden-1.txt") == "mine" and io.read_text("garden-2.txt") == second
}

test "the screen says where it saved until the next key, and saving doesn't end a line" {
  var player = Player.new()
  player.press("dv")
  player.wait(3)
  expect player.line(23) == "Saved to ./garden-1.txt" and player.line(22).contains("POURING")
  player.press(each("l", "x", "?", "\x01"))
  expect not player.look().text().contains("Saved")
}

test "the screen says why it couldn't save, however long the file's name is" {
  folder: Path = "./{"gone".repeat(each(1, 30))}"
  io.make_folders(folder)
  io.save("{folder}/maze.txt", "*")
  var player = Player.opening("{folder}/maze.txt")
  io.remove_tree(folder)
  player.press("v")
  shown = player.look().text().words().list().join(" ")
  expect shown.contains("Couldn't save") and shown.contains("maze.txt: no such file or folder")
}

test "the screen says when a layout is too large to save" {
  var player = Player.paused()
  player.resize((400, 153))
  player.press("v")
  expect player.line(152) == "Couldn't save: the layout has over 30,000 squares"
  expect Fs.files.is_empty()
}

test "at 80 by 24 the whole footer shows, and so does the whole help" {
  var player = Player.paused()
  expect player.line(23)
    == "←↑↓→  o oat  s salt  d line  w wipe  m mood  space pause  g grow  v save  r new"
  player.press("?")
  expect player.help_rows().join("") == whole_help
  shown = player.look().text().words().list().join(" ")
  for words in [
    "i mark a start", "g grow again", "v save", "flake leaves ..", "start shows as **",
  ] {
    expect shown.contains(words)
  }
}

fn Player.opening(file: Path, screen: (Int, Int) = (80, 24)) -> Player {
  var player = Player.new(screen)
  opened = storage.open(file)
  player.app = App.opened(room_on(screen), opened.items, opened.file, 1)
  player
}

test "a saved maze opens whole in a smaller window, and r goes on to the scattered oats" {
  var author = Player.with_maze()
  author.press_at(4, 5, "iv")
  saved = io.read("garden-1.txt")

  var player = Player.opening("garden-1.txt", (40, 12))
  player.press("gv")
  expect player.app.cursor == Spot { x: 20, y: 11 } and player.line(11).contains("Saved")
  expect io.read("garden-1.txt") == saved and Fs.files.size == 1
  player.press("r")
  expect player.app.arrangement is :scatter
}

const readme_maze = """
  ########################
  #.......#..............#
  #..*....#..............#
  #.......#..............#
  #..o....#..............#
  #.......#.......#......#
  #...............#......#
  #...............#......#
  #...............#...o..#
  #...............#......#
  ########################
  """

test "the maze in README.md opens paused, with a patch inside its walls" {
  io.save("maze.txt", readme_maze)
  var player = Player.opening("maze.txt")
  expect player.line(22).contains("PAUSED  60 specks")
  player.expect_three_specks_on(block((1, 1), (5, 4)))
}

test "a patch stops at a wall, unless there's a way around it inside the patch" {
  (by_wall, middle) = (Spot { x: 11, y: 2 }, Spot { x: 20, y: 11 })
  (starts, salt, specks) = each(
    (Set.of([by_wall]), block((12, 0), (12, 17)), 45),
    (Set.of([by_wall, Spot { x: 38, y: 20 }]), block((12, 0), (12, 21)), 93),
    (Set.of([middle]), block((21, 10), (21, 12)), 66),
    (Set.of([middle]), block((21, 9), (21, 13)), 45),
    (Set.of([middle]), copy middle.sides()[..], 3),
  )

  var player = Player.paused()
  for grain in salt { player.press_at(grain.x, grain.y, "s") }
  for start in starts { player.press_at(start.x, start.y, "i") }
  player.press("g")
  expect player.line(22).contains("PAUSED  {specks} specks")
}

test "a patch goes around a wall but never over it, even if the far side has a start" {
  (text, squares) = each(
    ("*#....\n.#....", block((0, 0), (0, 1))),
    ("*#....\n#.....", block((0, 0), (0, 0))),
    ("*#....\n......", block((0, 0), (2, 1)).filter(it => it != Spot { x: 1, y: 0 })),
    ("*#...*\n.#....", block((0, 0), (0, 1)) + block((3, 0), (5, 1))),
  )

  io.save("wall.txt", text)
  var player = Player.opening("wall.txt", (12, 4))
  player.expect_three_specks_on(squares)
  player.press("g")
  player.expect_three_specks_on(squares)
}

test "a sealed part with no start stays dark, and its flake stays whole" {
  set_time_limit(120s)
  io.save("pen.txt", "*.#\r\n..#.o\r\n..#")
  var player = Player.opening("pen.txt")
  before = player.app.dish
  player.press(" ")
  for _ in 0..200 {
    player.app.tick()
    expect player.app.dish.specks.size <= 132
  }

  expect player.app.dish.specks.size == 132 and player.app.dish.oats == before.oats
  expect player.app.dish.trail.levels.rows.all(row => row[8..].all(level => level == 0))
}

test "a save fails while the folder is gone, and uses the same name once it's back" {
  Fs.write_file("mazes/one.txt", "*")
  var player = Player.opening("mazes/one.txt")
  io.remove_tree("mazes")
  player.press(" v")
  player.wait(5)
  expect player.line(23) == "Couldn't save /here/mazes/one.txt: no such file or folder"
  expect player.app.dish.specks.size > 27  // It began with that many.

  io.make_folders("mazes")
  player.press("v")
  expect player.line(23) == "Saved to /here/mazes/one.txt" and io.read("mazes/one.txt").size == 902
}

fn Player.notice(edit self) -> Text {
  lines = @look().text().lines().map(line => Text(line))
  status = lines.find_where(line => line.contains("specks")) else panic("there's no status")
  lines[status + 1..].join(" ")
}

test "v leaves alone another garden's file that has taken its name, and keeps to the new one" {
  var first = Player.paused(), second = Player.paused()
  first.press("v")
  io.rename("garden-1.txt", "mine.txt")
  second.press("rrrv")
  (mine, maze) = (io.read("mine.txt"), io.read("garden-1.txt"))

  first.press("ov")
  expect io.read("mine.txt") == mine and io.read("garden-1.txt") == maze
  expect first.notice() == "Saved to ./garden-2.txt. Left ./garden-1.txt alone, as it has changed"
  expect io.read_text("garden-2.txt").count("o") == 1

  first.press("sv")
  expect first.notice() == "Saved to ./garden-2.txt" and io.list_names(".").size == 3
  expect io.read_text("garden-2.txt").count("#") == 1
}

test "v replaces the opened file or puts it back, until an editor changes it" {
  io.save("maze.txt", readme_maze)
  var player = Player.opening("maze.txt")
  for keys in ["v", "ov"] {
    player.press(keys)
    expect player.notice() == "Saved to /here/maze.txt" and io.list_names(".") == ["maze.txt"]
  }

  saved = io.read_text("maze.txt")
  expect saved.count("o") == 3
  io.remove("maze.txt")
  player.press("v")
  expect io.read_text("maze.txt") == saved

  edited = saved.replace("*.", "*#")
  io.save("maze.txt", edited)
  player.press("v")
  expect io.read_text("maze.txt") == edited and io.read_text("garden-1.txt") == saved
}

test "v leaves alone a link that has taken its file's name, and whatever that leads to" {
  io.save("maze.txt", readme_maze)
  var player = Player.opening("maze.txt")
  io.remove("maze.txt")
  file_details.make_symlink("diary", "maze.txt")
  diary: Str? = each("Dear diary", readme_maze, none)
  if diary is some(text) { io.save("diary", text) }
  names = io.list_names(".")

  player.press("v")
  expect io.list_names(".") == (names + ["garden-1.txt"]).sorted()
  expect file_details.link_target("maze.txt") == "diary".bytes
  if diary is some(text) { expect io.read_text("diary") == text }
}

type Entry = file(Text) | link(List<u8>) | other

// Returns all that's in the current folder, without following links.
fn entries() -> Map<Text, Entry> {
  var found = Map<Text, Entry>()
  for name in io.list_names(".") {
    path: Path = "./{name}"
    found[name] = match io.stat_no_follow(path)?.kind {
      some(:file) => :file(io.read_text(path))
      some(:link) => :link(file_details.link_target(path))
      else => :other
    }
  }

  found
}

type Name = maze | first | second

fn Name.path(self) -> Path {
  match self {
    :maze => "maze.txt"
    :first => "garden-1.txt"
    :second => "garden-2.txt"
  }
}

// What someone else may put under a name.
type Intruder = nothing | longer | edited | copy_of(Name) | link_to(Name) | folder | pipe

fn intrude(name: Name, intruder: Intruder) {
  path = name.path()
  source = if intruder is :copy_of(other) { other.path() } else { path }
  is_file = io.stat_no_follow(source)?.kind is some(:file)
  text: Text = if is_file { io.read_text(source) } else { "diary" }
  io.remove(path)
  match intruder {
    :nothing => {}
    :longer => io.save(path, text + "\n")
    :edited => io.save(path, "x" + text[1..])
    :copy_of(_) => io.save(path, text)
    :link_to(other) => file_details.make_symlink(other.path(), path)
    :folder => io.make_folders(path)
    :pipe => file_details.make_pipe(path, 0o600)
  }
}

type Garden = Int where 0 <= it <= 1
type Happening = save(Garden) | draw(Garden) | start_over(Garden) | intrude(Name, Intruder)

test "whatever happens in the folder, v replaces only what that garden last read or wrote" (
  happenings: List<Happening>,
) {
  set_time_limit(120s)
  for name in io.list_names(".") { io.remove("./{name}") }
  io.save("maze.txt", "*.\r\n.o")
  var players = [Player.opening("maze.txt", (8, 4)), Player.opening("maze.txt", (8, 4))]
  var owned: List<(Text, Text)?> = List.filled(2, ("maze.txt", "*.\r\n.o"))
  for happening in happenings.first_items(20) + [:save(0), :save(1)] {
    match happening {
      :draw(garden) => players[garden].press("sl")
      :intrude(name, intruder) => intrude(name, intruder)
      :start_over(garden) => {
        players[garden].press("r")
        owned[garden] = none
      }
      :save(garden) => {
        var expected = entries(), number = 1
        while expected.has("garden-{number}.txt") { number += 1 }
        name = match owned[garden] {
          some((own, text)) if not expected.has(own) or expected[own] == :file(text) => own
          else => "garden-{number}.txt"
        }

        text = layout.encode(players[garden].app.dish.layout()).utf8_lossy()
        expected[name] = :file(text)
        owned[garden] = (name, text)
        players[garden].press("v")
        expect entries() == expected
      }
    }
  }
}

test "the number pad moves the cursor, and a capital moves it far or does what its letter does" {
  io.save("dot.txt", ".")
  var player = Player.opening("dot.txt")
  for (key, x, y) in [
    ("", 20, 11),
    ("7", 19, 10),
    ("9", 20, 9),
    ("3", 21, 10),
    ("1", 20, 11),
    ("\x1b[H", 19, 10),  // Home
    ("\x1b[5~", 20, 9),  // Page Up
    ("\x1b[F", 19, 10),  // End
    ("Y", 14, 5),
  ] {
    player.press(key)
    expect player.app.cursor == Spot { x, y }
  }

  player.press("p")
  expect not player.app.is_paused
  player.press("P")
  expect player.app.is_paused
}

test "with Alt, ? opens the help, and the keys that change or save the garden do nothing" {
  var player = Player.paused()
  screen = player.look().runs()
  before = player.app
  for letter in ["o", "v", "l", "r"] {
    player.press("\x1b" + letter)
    expect player.look().runs() == screen and player.app.dish.specks == before.dish.specks
    expect Fs.files.is_empty()
  }

  player.press("\x1b?")
  expect player.help_rows().join("") == whole_help
  player.press("V")
  expect player.help_rows() == [] and io.list_names(".") == ["garden-1.txt"]
}

test "a key with no job closes the help and clears the notice, apart from Ctrl and the pad's 5" {
  (key, closes_help, clears_notice) = each(
    ("\x01", false, true),       // Ctrl-A
    ("\x1b[1;5C", false, true),  // Ctrl and the right arrow
    ("\x1b[E", false, false),    // the number pad's 5, with Num Lock off
    ("\x1bx", true, true),       // Alt-x
    ("\x1b[15~", true, true),    // F5
  )

  var player = Player.paused()
  start = player.app.cursor
  player.press("v")
  player.press(key)
  expect player.line(23).contains("Saved to") != clears_notice
  player.press("?")
  player.press(key)
  expect player.help_rows().is_empty() == closes_help and player.app.cursor == start
}

test "the longest line that grows to fill the window can't be saved, and a longer one can" {
  set_time_limit(120s)
  (length, specks, notice) = each(
    (3613, "238,458", "Couldn't save: the layout has over 30,000 squares"),
    (3614, "10,842", "Saved to /here/line.txt"),
  )

  io.save("line.txt", ".".repeat(length))
  var player = Player.opening("line.txt")
  player.press("v")
  expect player.line(22).contains("PAUSED  {specks} specks") and player.line(23) == notice
}

test "a dish that's all salt has no mold until a wipe has made room for g to put some" {
  io.save("salt.txt", ("#".repeat(40) + "\n").repeat(22))
  var player = Player.opening("salt.txt")
  for keys in ["", "g", "w"] {
    player.press(keys)
    expect player.line(22).contains("The mold is gone. Press g to regrow, r to start over.")
  }

  player.press("g")
  expect player.line(22).contains("PAUSED  27 specks")
}
