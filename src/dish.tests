import ./arrangement { Arrangement }
import ./tests/measures {
  busiest, is_dark, is_linked, links_for_a_minute, run, specks_where, traffic_over, trail_on,
  veins_of,
}
import ./tests/squares { column, open_squares_of, squares_of }

test "the haze gathers into veins within moments" {
  var dish = Dish.new(40, 22, 1)
  expect dish.specks.size == 2640
  run(edit dish, 15)
  expect veins_of(dish).size < 10
  run(edit dish, 105)
  expect veins_of(dish).size > 80
}

test "each side of a diagonal line keeps its own specks" {
  slope = each(1, -1)
  var dish = Dish.new(9, 9, 1)
  for x in 0..9 { dish.pour_salt(Spot { x, y: 4 + slope * (x - 4) }) }
  above = dish.specks.filter(speck => speck.at.square().y < 4 + slope * (speck.at.square().x - 4))
  expect above.size == 36 * 3 and dish.specks.size == 72 * 3
  for _ in 0..300 {
    dish.step()
    expect specks_where(dish, square => square.y < 4 + slope * (square.x - 4)) == above.size
  }
}

type Inner = Int where 1 <= it <= 8
type Bend = Int where -1 <= it <= 1

// Returns a dish with a crooked line of salt from top to bottom, and the line's column in each row.
fn divided(seed: Int, first: Inner, bends: [Bend; 7]) -> (Dish, List<Int>) {
  var dish = Dish.new(10, 8, seed), line: List<Int> = [first]
  for y, bend in bends { line.push((line[y] + bend).clamp(1, 8)) }
  for y, x in line { dish.pour_salt(Spot { x, y }) }
  (dish, line)
}

test "with mold and oats on both sides of a crooked line, no speck changes sides" (
  seed: u32,
  mood: Temperament,
  first: Inner,
  bends: [Bend; 7],
) {
  (start, line) = divided(seed, first, bends)
  var dish = start
  dish.temperament = mood
  flakes = [Spot { x: line[1] - 1, y: 1 }, Spot { x: line[6] + 1, y: 6 }]
  for flake in flakes { dish.drop_oat(flake) }
  sides = dish.specks.map(speck => speck.at.square().x < line[speck.at.square().y])
  for _ in 0..60 {
    dish.step()
    expect dish.specks.map(speck => speck.at.square().x < line[speck.at.square().y]) == sides
  }

  expect flakes.all(flake => dish.oats.at(flake) < bites_per_flake)
}

test "a flake across a crooked line adds nothing to the smell of one on this side" (
  seed: u32,
  first: Inner,
  bends: [Bend; 7],
) {
  (start, line) = divided(seed, first, bends)
  var alone = start
  alone.drop_oat(Spot { x: line[1] - 1, y: 1 })
  var paired = copy alone
  paired.drop_oat(Spot { x: line[4] + 1, y: 4 })
  run(edit alone, 40)
  run(edit paired, 40)
  expect alone.smell != paired.smell
  for y, row in alone.smell.levels.rows {
    end = line[y / field.square_size] * field.square_size
    expect row[..end] == paired.smell.levels.rows[y][..end]
  }
}

test "the squares beside a line of salt get less than half their share of specks" (seed: u32) {
  var total = 0
  for mood in Temperament.all {
    var dish = Dish.new(21, 14, seed)
    dish.temperament = mood
    for y in 0..14 { dish.pour_salt(Spot { x: 10, y }) }
    run(edit dish, 40)
    for _ in 0..20 {
      run(edit dish, 10)
      total += specks_where(dish, it => it.x == 9 or it.x == 11)
    }
  }

  expect total / (20 * Temperament.all.size) < 3 * 28 / 2
}

// Runs the dish, and looks at it every 400 steps.
fn Dish.expect_to_stay_lively(edit self, looks: Int) {
  open = open_squares_of(@ground)
  area = open.size
  for _ in 0..looks {
    (before, places) = (veins_of(self), @specks.map(speck => speck.at.square()))
    run(edit self, 400)
    veins = veins_of(self)

    // It hasn't washed out, since at least half of the dish is dark.
    expect open.count(square => is_dark(self, square)) >= area / 2

    // It hasn't shrunk, since there are veins, and no patch of 5 by 5 has a third of the specks.
    expect veins.size >= area / 20
    expect squares_of(@ground).all(middle => {
      in_patch =
        specks_where(self, it => (it.x - middle.x).abs() <= 2 and (it.y - middle.y).abs() <= 2)
      in_patch < @specks.size / 3
    })

    // It hasn't frozen, since most specks have traveled and a tenth of the veins are new. Routes
    // between flakes are meant to settle, so they needn't be new.
    var traveled = 0
    for i, place in places {
      now = @specks[i].at.square()
      if max((now.x - place.x).abs(), (now.y - place.y).abs()) > 2 { traveled += 1 }
    }

    expect traveled > places.size / 2
    if @flake_count() < 2 { expect veins.difference(before).size >= veins.size / 10 }
  }
}

test "with nothing in it, the dish stays lively" {
  set_time_limit(240s)
  var dish = Dish.new(40, 22, 1)
  dish.temperament = each(Temperament.all)
  dish.expect_to_stay_lively(10)
}

test "with just one flake, the mold doesn't huddle on it" {
  set_time_limit(120s)
  var dish = with_flakes([Spot { x: 20, y: 11 }])
  dish.expect_to_stay_lively(4)
}

test "the dish stays lively after its last flake is eaten" {
  set_time_limit(120s)
  var dish = Dish.new(40, 22, 1)
  for (x, y) in [(8, 5), (30, 7), (18, 16)] { dish.oats.set(Spot { x, y }, 2000) }
  run(edit dish, 800)
  expect dish.flake_count() == 0
  dish.expect_to_stay_lively(3)
}

// Returns a dish in this mood. Each mood has its own shape of dish and its own seed.
fn shaped_for(mood: Temperament, first_seed: Int) -> Dish {
  (width, height) = match mood {
    :curious => (56, 16)
    :restless => (26, 32)
    :calm => (44, 24)
  }

  var dish = Dish.new(width, height, first_seed + Int(mood))
  dish.temperament = mood
  dish
}

fn expect_layout_to_stay_lively(layout: Arrangement, seed: Int) {
  var dish = shaped_for(each(Temperament.all), seed), rng = random.new(seed)
  layout.lay_out(edit dish, edit rng)
  dish.expect_to_stay_lively(4)
}

test "scattered oats stay lively, in every mood" {
  set_time_limit(120s)
  expect_layout_to_stay_lively(:scatter, 10)
}

test "the ring stays lively, in every mood" {
  set_time_limit(120s)
  expect_layout_to_stay_lively(:ring, 20)
}

test "the maze stays lively, in every mood" {
  set_time_limit(120s)
  expect_layout_to_stay_lively(:maze, 30)
}

test "a dish that's split by a diagonal line and strewn with salt stays lively, in every mood" {
  set_time_limit(120s)
  var dish = shaped_for(each(Temperament.all), 40), rng = random.new(40)
  (width, height) = (dish.ground.width(), dish.ground.height())
  run(edit dish, 100)
  for square in squares_of(dish.ground) {
    if square.x - width / 2 == square.y - height / 2 or rng.below(30) == 0 {
      dish.pour_salt(square)
    }
  }

  dish.expect_to_stay_lively(4)
}

test "a cup of salt around the only flake doesn't trap the mold, in any mood" {
  set_time_limit(120s)
  var dish = shaped_for(each(Temperament.all), 50)
  flake = Spot { x: 12, y: 8 }
  dish.drop_oat(flake)
  for i in -3..=3 {
    for (right, down) in [(-3, i), (i, -3), (i, 3)] { dish.pour_salt(flake.moved(right, down)) }
  }

  dish.expect_to_stay_lively(4)
}

fn with_flakes(flakes: [Spot]) -> Dish {
  var dish = Dish.new(40, 22, 1)
  for flake in flakes { dish.drop_oat(flake) }
  dish
}

test "an artery grows between two flakes, wherever they are, and the rest stays thin" {
  set_time_limit(120s)
  (fed, idle) = each((5, 16), (16, 5))
  (west, east) = (Spot { x: 11, y: fed }, Spot { x: 28, y: fed })
  var dish = with_flakes([west, east])
  run(edit dish, 400)
  traffic = traffic_over(edit dish, 400)
  expect is_linked(dish, traffic, west, east)
  expect busiest(traffic, column(20, fed - 3, fed + 3))
    > 2 * busiest(traffic, column(20, idle - 3, idle + 3))
}

// Returns the traffic past either end of the next test's line of salt.
fn detour(traffic: Grid<Int>) -> Int {
  max(busiest(traffic, column(20, 0, 5)), busiest(traffic, column(20, 17, 21)))
}

test "an artery that's cut by salt finds a way around" {
  set_time_limit(120s)
  (west, east) = (Spot { x: 10, y: 11 }, Spot { x: 29, y: 11 })
  var dish = with_flakes([west, east])
  run(edit dish, 800)  // Until about now, rival routes are still competing.
  before = traffic_over(edit dish, 400)
  expect is_linked(dish, before, west, east)
    and busiest(before, column(20, 6, 16)) > 2 * detour(before)

  for y in 6..=16 { dish.pour_salt(Spot { x: 20, y }) }
  run(edit dish, 400)
  after = traffic_over(edit dish, 400)
  expect is_linked(dish, after, west, east) and detour(after) > 2 * detour(before)
}

// Returns the square that's this far along a dish's longer side from its middle, and this far
// across.
fn Dish.from_middle(self, along: Int, across: Int) -> Spot {
  middle = Spot { x: @ground.width() / 2, y: @ground.height() / 2 }
  if @ground.width() > @ground.height() {
    middle.moved(along, across)
  } else {
    middle.moved(across, along)
  }
}

// Returns a stretch of the line that goes across the dish's middle.
fn Dish.across_middle(self, first: Int, last: Int) -> List<Spot> {
  List.filled_by(last - first + 1, i => @from_middle(0, first + i))
}

test "in every mood, an artery finds a way around a diagonal cut" {
  set_time_limit(120s)
  var dish = shaped_for(each(Temperament.all), 60)
  (start, end) = (dish.from_middle(-9, 0), dish.from_middle(9, 0))
  for flake in [start, end] { dish.drop_oat(flake) }
  run(edit dish, 800)
  before = traffic_over(edit dish, 400)
  expect is_linked(dish, before, start, end)

  for i in -4..=4 { dish.pour_salt(dish.from_middle(i, i)) }
  run(edit dish, 600)
  after = traffic_over(edit dish, 400)
  expect is_linked(dish, after, start, end)
}

test "in every mood, an artery that's walled off finds a gap of four squares" {
  set_time_limit(120s)
  var dish = shaped_for(each(Temperament.all), 90)
  (start, end) = (dish.from_middle(-9, 0), dish.from_middle(9, 0))
  for flake in [start, end] { dish.drop_oat(flake) }
  run(edit dish, 400)

  for across in -13..=13 {
    square = dish.from_middle(0, across)
    if dish.ground.has(square) and across is not 3..=6 { dish.pour_salt(square) }
  }

  run(edit dish, 1200)
  after = traffic_over(edit dish, 400)
  expect is_linked(dish, after, start, end)
}

test "in every mood, the artery follows the food, and its old route fades" {
  set_time_limit(120s)
  var dish = shaped_for(each(Temperament.all), 70)
  for side in [-1, 1] {
    (start, end) = (dish.from_middle(-8, 5 * side), dish.from_middle(8, 5 * side))
    for flake in [start, end] { dish.drop_oat(flake) }
    run(edit dish, 800)
    traffic = traffic_over(edit dish, 400)
    fed = busiest(traffic, dish.across_middle(5 * side - 2, 5 * side + 2))
    idle = busiest(traffic, dish.across_middle(-5 * side - 2, -5 * side + 2))
    expect is_linked(dish, traffic, start, end) and fed > 2 * idle
    for flake in [start, end] { dish.wipe(flake) }
  }
}

test "in every mood, veins wind through the maze to link all of its flakes" {
  set_time_limit(120s)
  var dish = shaped_for(each(Temperament.all), 80), rng = random.new(80)
  Arrangement.maze.lay_out(edit dish, edit rng)
  flakes = squares_of(dish.ground).filter(square => dish.oats.at(square) > 0)
  run(edit dish, 800)
  traffic = traffic_over(edit dish, 400)
  expect flakes.all(flake => is_linked(dish, traffic, flakes[0], flake))
}

test "a flake is eaten away, unless a ring of salt protects it" {
  var dish = Dish.new(12, 12, 1)
  (bare, ringed) = (Spot { x: 8, y: 8 }, Spot { x: 2, y: 2 })
  dish.wipe(ringed)
  for (x, y) in [(1, 2), (2, 1), (3, 2), (2, 3)] { dish.pour_salt(Spot { x, y }) }
  for flake in [bare, ringed] { dish.oats.set(flake, 500) }
  run(edit dish, 300)
  expect dish.oats.at(bare) == 0 and dish.oats.at(ringed) == 500
  expect trail_on(dish, ringed) == 0
}

test "salt buries a flake, but a flake can't break a line of salt" {
  square = Spot { x: 1, y: 1 }
  var dish = with_flakes([square])
  dish.pour_salt(square)
  dish.drop_oat(square)
  expect dish.oats.at(square) == 0 and not dish.ground.is_open(square)
}

test "wiping a square leaves nothing on it" {
  (flake, grain) = (Spot { x: 2, y: 2 }, Spot { x: 0, y: 0 })
  var dish = Dish.new(5, 5, 1)
  dish.drop_oat(flake)
  dish.pour_salt(grain)
  run(edit dish, 50)
  expect trail_on(dish, flake) > 0 and specks_where(dish, it => it == flake) > 0
  dish.wipe(flake)
  dish.wipe(grain)
  expect trail_on(dish, flake) == 0 and specks_where(dish, it => it == flake) == 0
  expect dish.oats.at(flake) == 0 and dish.smell.at(field.first_cell_of(flake)) == 0
  expect dish.ground.is_open(grain)
}

test "wiped mold grows back, but only through a gap in the salt" {
  var dish = Dish.new(13, 13, 1)
  for square in squares_of(dish.ground) {
    if square.x == square.y { dish.pour_salt(square) }
    if square.x > square.y { dish.wipe(square) }
  }

  run(edit dish, 400)
  expect dish.specks.size == 3 * 13 * 12 / 2 and specks_where(dish, it => it.x > it.y) == 0
  expect squares_of(dish.ground).all(it => it.x < it.y or trail_on(dish, it) == 0)

  dish.wipe(Spot { x: 6, y: 6 })
  run(edit dish, 400)
  expect specks_where(dish, it => it.x > it.y) > 20 and dish.specks.size == 3 * (13 * 12 + 1)
}

// Returns a dish whose top left 10 by 10 squares are penned in.
fn with_corner_pen() -> Dish {
  var dish = Dish.new(20, 14, 1)
  for i in 0..10 {
    dish.pour_salt(Spot { x: 10, y: i })
    dish.pour_salt(Spot { x: i, y: 10 })
  }

  dish
}

fn is_in_corner(square: Spot) -> Bool { square.x < 10 and square.y < 10 }

test "a pen doesn't wash out when there's room for more mold outside it" {
  set_time_limit(120s)
  var dish = with_corner_pen()
  is_rest_wiped = each(false, true)
  for square in squares_of(dish.ground) {
    if is_rest_wiped and dish.ground.is_open(square) and not is_in_corner(square) {
      dish.wipe(square)
    }
  }

  dish.grow_to(40, 22)
  run(edit dish, 600)
  expect squares_of(dish.ground).count(it => is_in_corner(it) and is_dark(dish, it)) >= 50
  expect specks_where(dish, it => is_in_corner(it)) == 300
  expect dish.specks.size == if is_rest_wiped { 300 } else { 3 * (40 * 22 - 20) }
}

test "specks grow back on the side of the line that lost them" {
  var dish = with_corner_pen()
  first = each(2, 12)
  for i in 0..25 { dish.wipe(Spot { x: first + i % 5, y: 2 + i / 5 }) }
  run(edit dish, 100)
  expect specks_where(dish, it => is_in_corner(it)) == 300
    and dish.specks.size == 3 * (20 * 14 - 20)
}

// A vein may carry any number of specks into a box for a while, so these tests count births.
fn Dish.step_and_count_births(edit self, is_counted: fn(Spot) -> Bool) -> Int {
  before = @specks.size
  @step()
  @specks[before..].count(speck => is_counted(speck.at.square()))
}

test "a box doesn't fill up solid when a gap opens it onto bare ground" {
  set_time_limit(120s)
  var dish = with_corner_pen()
  for square in squares_of(dish.ground) {
    if dish.ground.is_open(square) and not is_in_corner(square) { dish.wipe(square) }
  }

  dish.grow_to(40, 22)
  for y in 0..each(1, 3) { dish.wipe(Spot { x: 10, y: 4 + y }) }
  var born_inside = 0
  for _ in 0..6 {
    for _ in 0..400 {
      born_inside += dish.step_and_count_births(it => is_in_corner(it))
    }

    expect born_inside <= 300  // It started with that many.
    expect squares_of(dish.ground).count(it => is_in_corner(it) and is_dark(dish, it)) >= 40
  }

  expect dish.specks.size == 3 * dish.ground.open_count()
}

test "the old part of a dish doesn't wash out when the window grows" {
  set_time_limit(120s)
  var dish = Dish.new(20, 14, 1)
  old_part = squares_of(dish.ground)
  run(edit dish, 200)
  dish.grow_to(60, 40)
  for _ in 0..3 {
    run(edit dish, 400)
    expect old_part.count(it => is_dark(dish, it)) >= old_part.size / 2
  }

  expect dish.specks.size == 3 * 60 * 40
}

type BoxSide = Int where 6 <= it <= 11
type Gap = Int where 0 <= it <= 3
type Loss = wiped | grown | wiped_and_grown

test "regrowth never overcrowds a box, whatever its gap and however room is made outside it" (
  seed: u32,
  mood: Temperament,
  size: (BoxSide, BoxSide),
  corner: (Inner, Inner),
  gap: Gap,
  loss: Loss,
) {
  set_time_limit(120s)
  (left, top) = corner
  (right, bottom) = (left + size.0, top + size.1)
  (width, height) = (30, 22)
  var dish = Dish.new(width, height, seed)
  if loss is not :wiped { dish = Dish.new(right + 2, bottom + 2, seed) }
  dish.temperament = mood
  box = Set.of(squares_of(dish.ground).filter(it => left <= it.x < right and top <= it.y < bottom))
  for square in squares_of(dish.ground) {
    if box.has(square) { continue }
    if left - 1 <= square.x <= right and top - 1 <= square.y <= bottom {
      dish.pour_salt(square)
    } else if loss is not :grown {
      dish.wipe(square)
    }
  }

  for y in top + 2..top + 2 + gap { dish.wipe(Spot { x: right, y }) }
  dish.grow_to(width, height)
  for _ in 0..500 {
    // It starts with 3 for each square. At 9, a box is solid but for its edges.
    if dish.step_and_count_births(it => box.has(it)) > 0 {
      expect specks_where(dish, it => box.has(it)) < 9 * box.size
    }
  }
}

test "when the food is moved, the artery moves too" {
  set_time_limit(120s)
  old_flakes = [Spot { x: 11, y: 5 }, Spot { x: 28, y: 5 }]
  (west, east) = (Spot { x: 11, y: 16 }, Spot { x: 28, y: 16 })
  var dish = with_flakes(old_flakes)
  run(edit dish, 800)
  before = traffic_over(edit dish, 200)

  for flake in old_flakes { dish.wipe(flake) }
  for flake in [west, east] { dish.drop_oat(flake) }
  run(edit dish, 800)
  after = traffic_over(edit dish, 400)
  expect is_linked(dish, after, west, east)
  expect busiest(after, column(20, 13, 19)) > 2 * busiest(before, column(20, 13, 19))
  expect busiest(after, column(20, 2, 8)) < busiest(before, column(20, 2, 8)) / 2
}

test "a line that the rim closed stays unbroken when the dish grows" {
  var dish = Dish.new(6, 6, 1)
  end = each(3, 5)  // It meets the right rim, or the corner.
  for square in squares_of(dish.ground) {
    if square.y == square.x + end - 5 { dish.pour_salt(square) }
    if square.y < square.x + end - 5 { dish.wipe(square) }
  }

  dish.grow_to(10, 10)
  run(edit dish, 400)
  expect specks_where(dish, it => it.y < min(it.x + end - 5, end)) == 0
  expect specks_where(dish, it => it.y >= 6) > 0
}

test "the mold can't sense a start or an eaten flake" (seed: u32, x: Inner, y: Inner) {
  var bare = Dish.new(10, 10, seed), marked = Dish.new(10, 10, seed)
  marked.mark_start(Spot { x, y })
  marked.drop_oat(Spot { x: 9 - x, y })
  marked.oats.set(Spot { x: 9 - x, y }, 0)
  run(edit bare, 30)
  run(edit marked, 30)
  expect marked.specks == bare.specks and marked.trail == bare.trail and marked.smell == bare.smell
}

const maze_flakes = [Spot { x: 3, y: 2 }, Spot { x: 36, y: 19 }]

fn drawn_maze() -> Dish {
  var dish = with_flakes(maze_flakes)
  for (x, top) in [(8, 0), (16, 6), (24, 0), (32, 6)] {
    for y in top..top + 16 { dish.pour_salt(Spot { x, y }) }
  }

  dish
}

test "growing again makes eaten flakes whole, and clears the trail and the smell" {
  set_time_limit(120s)
  var dish = drawn_maze()
  for flake in maze_flakes { dish.oats.set(flake, 200) }  // Whole ones would last for minutes.
  run(edit dish, 200)
  expect dish.flake_count() == 0 and dish.layout() == drawn_maze().layout()
  dish.grow_again()
  expect dish.oats == drawn_maze().oats and dish.specks.size == 2448
  expect dish.trail == drawn_maze().trail and dish.smell == drawn_maze().smell
}

test "from a start at its entrance, the mold fills a maze and reaches the far flake in a minute" {
  set_time_limit(240s)
  var dish = drawn_maze(), has_arrived = false
  dish.temperament = each(Temperament.all)
  dish.mark_start(Spot { x: 4, y: 5 })
  dish.grow_again()
  for _ in 0..60 {
    run(edit dish, 40)
    if veins_of(dish).has(maze_flakes[1]) { has_arrived = true }
  }

  expect dish.specks.size == 2448 and has_arrived
}

test "in every mood, a cut artery is rebuilt through a gap that's far from it, and lasts" {
  set_time_limit(240s)
  (west, east) = (Spot { x: 10, y: 18 }, Spot { x: 29, y: 18 })
  var dish = with_flakes([west, east])
  dish.temperament = each(Temperament.all)
  run(edit dish, 800)
  for y in 4..22 { dish.pour_salt(Spot { x: 20, y }) }
  run(edit dish, 1600)
  for _ in 0..2 {
    traffic = traffic_over(edit dish, 400)
    expect is_linked(dish, traffic, west, east)
  }
}

// Returns how often two flakes are linked after a wall parts them. Its gap of four squares is at
// any side of the dish, and up to 16 squares from the line between them.
fn times_linked_through_any_gap(mood: Temperament, edit rng: Rng) -> Int {
  (width, height) = if rng.below(2) == 0 { (40, 22) } else { (22, 40) }
  var dish = Dish.new(width, height, rng.below(1000))
  dish.temperament = mood
  (along, across) = (rng.between(7, 10), rng.between(3, 7) * (2 * rng.below(2) - 1))
  (start, end) = (dish.from_middle(-along, across), dish.from_middle(along, across))
  for flake in [start, end] { dish.drop_oat(flake) }
  run(edit dish, 400)

  first = if across > 0 { -7 } else { -11 }
  for i in first..first + 18 { dish.pour_salt(dish.from_middle(0, i)) }
  links_for_a_minute(edit dish, start, end).count(is_up => is_up)
}

test "in every mood, an artery goes through a gap at any side of the dish, most of the time" {
  set_time_limit(400s)
  mood = each(Temperament.all)
  var rng = random.new(100 + Int(mood)), total = 0
  for _ in 0..3 { total += times_linked_through_any_gap(mood, edit rng) }
  expect total >= 12  // of 18
}

// How many specks some squares hold, and how many of those squares are lit, summed over time.
data Presence { specks: Int = 0, lit: Int = 0 }

// Lets the mold settle, and then adds what's on the given half of the dish, less what's on the
// other.
fn Dish.compare_halves(edit self, half: Set<Spot>, edit excess: Presence) {
  run(edit self, 2000)
  for _ in 0..20 {
    run(edit self, 40)
    excess.specks += 2 * specks_where(self, it => half.has(it)) - @specks.size
    for square in squares_of(@ground) {
      if not is_dark(self, square) {
        excess.lit += if half.has(square) { 1 } else { -1 }
      }
    }
  }
}

test "in every mood, a half that has rows of grains is dimmer, and holds fewer specks" {
  set_time_limit(240s)
  var dish = Dish.new(40, 22, 1), excess = Presence {}
  dish.temperament = each(Temperament.all)
  half = Set.of(squares_of(dish.ground).filter(square => square.x >= 20))
  for square in half {
    if square.x % 3 == 0 and square.y % 3 == 0 { dish.pour_salt(square) }
  }

  dish.compare_halves(half, edit excess)
  expect excess.specks < 0 and excess.lit < 0
}

test "in every mood, the mold favors the clean half, wherever and however thickly grains are strewn" {
  set_time_limit(400s)
  mood = each(Temperament.all)
  var rng = random.new(110 + Int(mood)), excess = Presence {}
  for side in (Spot { x: 0, y: 0 }).sides() {
    var dish = Dish.new(40, 22, rng.below(1000))
    dish.temperament = mood
    var half =
      squares_of(dish.ground).filter(it => side.x * (2 * it.x - 39) + side.y * (2 * it.y - 21) > 0)
    rng.shuffle(edit half)
    for grain in half[..rng.between(20, 60)] { dish.pour_salt(grain) }
    dish.compare_halves(Set.of(half), edit excess)
  }

  expect excess.specks < 0 and excess.lit < 0
}

test "in every mood, a flake among grains is linked to one outside them" {
  set_time_limit(240s)
  var dish = Dish.new(40, 22, 1)
  dish.temperament = each(Temperament.all)
  for square in squares_of(dish.ground) {
    if square.x >= 20 and square.x % 3 == 0 and square.y % 3 == 0 { dish.pour_salt(square) }
  }

  run(edit dish, 800)
  (outside, among) = (Spot { x: 10, y: 10 }, Spot { x: 31, y: 10 })
  for flake in [outside, among] { dish.drop_oat(flake) }
  run(edit dish, 1200)
  traffic = traffic_over(edit dish, 400)
  expect is_linked(dish, traffic, outside, among)
}
