import ./field
import ./ground { Ground }
import ./pens { Pens }
import ./tests/squares { open_squares_of, squares_of }

const small = Room { width: 9, height: 7 }

fn after(actions: [Action]) -> App {
  var app = App.new(small, :bare, 1)
  for action in actions { app.apply(action) }
  app
}

fn App.salt_map(self) -> List<Text> {
  @dish.ground.salt.rows.map(
    row => row.map(is_salted => if is_salted { "#" } else { "." }).join("")
  )
}

test "the cursor starts in the middle, and stops at the rim" {
  expect after([]).cursor == Spot { x: 4, y: 3 }
  expect after([:move(1, -1)]).cursor == Spot { x: 5, y: 2 }
  expect after([:move_far(-1, 0), :move_far(0, 1)]).cursor == Spot { x: 0, y: 6 }
}

test "a line of salt follows the cursor with no gaps, until it's turned off" {
  app = after([
    :toggle_line,
    :move_far(-1, -1),
    :move_far(1, 0),
    :toggle_line,
    :move_far(0, 1),
    :pour_salt,
  ])
  expect app.salt_map() == [
    ".######..",
    "..#......",
    "...#.....",
    "....#....",
    ".........",
    "......#..",
    ".........",
  ]
}

test "wiping clears three squares by three, and ends a line" {
  app = after([:move_far(-1, 0), :toggle_line, :move_far(1, 0), :move(-1, 0), :move(-1, 0), :wipe])
  expect app.salt_map()[3] == "##...#..." and not app.is_drawing_line
  expect app.dish.specks.size == 3 * (9 * 7 - 6 - 6)
}

test "pausing stops the mold until it's resumed" {
  var app = after([:toggle_pause])
  before = app.dish.specks
  app.tick()
  expect app.dish.specks == before
  app.apply(:toggle_pause)
  app.tick()
  expect app.dish.specks != before
}

test "starting over gives a fresh dish that isn't a replay" {
  app = after([:toggle_line, :move(1, 0), :start_over])
  expect app.dish.ground == after([]).dish.ground and not app.is_drawing_line
  expect app.dish.specks.size == 3 * 9 * 7 and app.dish.specks != after([]).dish.specks
}

test "starting over goes through the arrangements in turn" {
  var app = after([]), seen = List<(Arrangement, Int)>()
  for _ in 0..5 {
    app.apply(:start_over)
    seen.push((app.arrangement, app.dish.flake_count()))
  }

  expect seen == [(:scatter, 1), (:ring, 4), (:maze, 1), (:bare, 0), (:scatter, 1)]
}

test "a paused dish changes only around the cursor" (actions: List<Action>) {
  var app = after([])
  for _ in 0..3 { app.tick() }
  app.apply(:toggle_pause)
  for action in actions {
    if action is :toggle_pause | :grow_again | :start_over { continue }
    (before, from) = (app.dish, app.cursor)
    app.apply(action)
    app.tick()
    for square in squares_of(before.ground) {
      if is_between(square.x, from.x, app.cursor.x) and is_between(square.y, from.y, app.cursor.y) {
        continue
      }

      cell = field.first_cell_of(square)
      expect app.dish.ground.is_open(square) == before.ground.is_open(square)
      expect app.dish.oats.at(square) == before.oats.at(square)
      expect app.dish.trail.at(cell) == before.trail.at(cell)
    }
  }
}

// Allows a square to either side, for a wipe.
fn is_between(at: Int, a: Int, b: Int) -> Bool { min(a, b) - 1 <= at <= max(a, b) + 1 }

type Little = Int where 1 <= it <= 6

test "any actions work in any dish, however small" (
  width: Little,
  height: Little,
  actions: List<Action>,
) {
  var app = App.new(Room { width, height }, :scatter, 1)
  for action in actions {
    app.apply(action)
    app.tick()
    expect app.dish.specks.all(speck => app.dish.ground.is_open(speck.at.square()))
  }
}

type Event = act(Action) | resize(Extra, Extra)
type Extra = Int where -3 <= it <= 4

test "no key but a wipe or starting over, and no resizing, joins the two sides of a line" (
  events: List<Event>,
) {
  // The line runs from the right rim to the bottom one, which are those that move.
  var app = after([:move_far(1, 0), :toggle_line, :move_far(-1, 1), :toggle_line])
  sides = open_squares_of(app.dish.ground).map(square => (square, square.x + square.y > 11))
  for event in events.first_items(20) {
    match event {
      :act(:wipe | :start_over) => continue
      :act(action) => app.apply(action)
      :resize(right, down) => app.fit(Room { width: 9 + right, height: 7 + down })
    }

    app.tick()
    pens = Pens(app.dish.ground)
    var side_of_pen = Map<Int, Bool>()
    for (square, is_below) in sides {
      if not app.dish.ground.is_open(square) { continue }
      expect side_of_pen.get_or_insert(pens.number_at(square), is_below) == is_below
    }
  }
}

test "growing again keeps the layout, and puts specks around the starts or else everywhere" (
  actions: List<Action>,
) {
  var app = after(actions)
  before = app.dish.layout
  app.tick()
  app.apply(:grow_again)
  expect app.dish.layout == before

  starts = open_squares_of(app.dish.ground).filter(square => before.at(square) is :start)
  var seeded = if starts.is_empty() {
    Set.of(open_squares_of(app.dish.ground))
  } else {
    Set<Spot>()
  }

  for start in starts {
    // A patch is the pen that its start would be in, if all that's farther off were salt.
    fenced = Ground.with_salt(grid.made_by(small.width, small.height, it => {
      before.at(it) is :salt or (it.x - start.x).abs() > 2 or (it.y - start.y).abs() > 2
    }))

    pens = Pens(fenced)
    seeded.extend(open_squares_of(app.dish.ground).filter(it => {
      fenced.is_open(it) and pens.number_at(it) == pens.number_at(start)
    }))
  }

  expect app.dish.specks.size == 3 * seeded.size
  for square in seeded {
    expect app.dish.specks.count(speck => speck.at.square() == square) == 3
  }
}

test "growing again isn't a replay" {
  expect after([:mark_start, :grow_again]).dish.specks
    != after([:mark_start, :grow_again, :grow_again]).dish.specks
}

test "a long, thin layout grows to fill the window, unless that would make keys wait" {
  set_time_limit(120s)
  (given, expected) = each(
    ((2000, 1), (2000, 22)),
    ((1, 1000), (40, 1000)),
    ((30_000, 1), (30_000, 1)),
    ((1, 30_000), (1, 30_000)),
  )

  items = grid.filled(given.0, given.1, layout.Item.nothing)
  var app = App.opened(Room { width: 39, height: 21 }, items, none, 1)
  app.fit(Room { width: 40, height: 22 })
  expect (app.dish.ground.width(), app.dish.ground.height()) == expected
}

test "a long, thin dish grows no further when its window is dragged a row at a time" {
  set_time_limit(120s)
  items = grid.filled(30_000, 1, layout.Item.nothing)
  var app = App.opened(Room { width: 40, height: 22 }, items, none, 1)
  for height in 3..=22 {
    app.fit(Room { width: 40, height })
    expect app.dish.ground.height() <= 3
  }

  app.apply(:grow_again)
  expect app.dish.specks.size == 270_000
}
