// Veins link the flakes, follow them when they're moved, and find a way around salt.
import random { Rng }
import ../arrangement { Arrangement }
import ../dish { Dish }
import ../grid { Grid, Spot }
import ../speck { Temperament }
import ./dishes { drawn_maze, maze_flakes, shaped_for, with_flakes }
import ./measures { busiest, is_linked, links_for_a_minute, run, traffic_over, veins_of }
import ./squares { column, squares_of }

// Returns the square that's this far along a dish's longer side from its middle, and this far
// across.
fn Dish.from_middle(self, along: Int, across: Int) -> Spot {
  middle = Spot { x: @ground.width() / 2, y: @ground.height() / 2 }
  if @ground.width() > @ground.height() {
    middle.moved(along, across)
  } else {
    middle.moved(across, along)
  }
}

// Returns a stretch of the line that goes across the dish's middle.
fn Dish.across_middle(self, first: Int, last: Int) -> List<Spot> {
  List.filled_by(last - first + 1, i => @from_middle(0, first + i))
}

test "an artery grows between two flakes, wherever they are, and the rest stays thin" {
  set_time_limit(120s)
  (fed, idle) = each((5, 16), (16, 5))
  (west, east) = (Spot { x: 11, y: fed }, Spot { x: 28, y: fed })
  var dish = with_flakes([west, east])
  run(edit dish, 400)
  traffic = traffic_over(edit dish, 400)
  expect is_linked(dish, traffic, west, east)
  expect busiest(traffic, column(20, fed - 3, fed + 3))
    > 2 * busiest(traffic, column(20, idle - 3, idle + 3))
}

test "when the food is moved, the artery moves too" {
  set_time_limit(120s)
  old_flakes = [Spot { x: 11, y: 5 }, Spot { x: 28, y: 5 }]
  (west, east) = (Spot { x: 11, y: 16 }, Spot { x: 28, y: 16 })
  var dish = with_flakes(old_flakes)
  run(edit dish, 800)
  before = traffic_over(edit dish, 200)

  for flake in old_flakes { dish.wipe(flake) }
  for flake in [west, east] { dish.drop_oat(flake) }
  run(edit dish, 800)
  after = traffic_over(edit dish, 400)
  expect is_linked(dish, after, west, east)
  expect busiest(after, column(20, 13, 19)) > 2 * busiest(before, column(20, 13, 19))
  expect busiest(after, column(20, 2, 8)) < busiest(before, column(20, 2, 8)) / 2
}

test "in every mood, the artery follows the food, and its old route fades" {
  set_time_limit(120s)
  var dish = shaped_for(each(Temperament.all), 70)
  for side in [-1, 1] {
    (start, end) = (dish.from_middle(-8, 5 * side), dish.from_middle(8, 5 * side))
    for flake in [start, end] { dish.drop_oat(flake) }
    run(edit dish, 800)
    traffic = traffic_over(edit dish, 400)
    fed = busiest(traffic, dish.across_middle(5 * side - 2, 5 * side + 2))
    idle = busiest(traffic, dish.across_middle(-5 * side - 2, -5 * side + 2))
    expect is_linked(dish, traffic, start, end) and fed > 2 * idle
    for flake in [start, end] { dish.wipe(flake) }
  }
}

// Returns the traffic past either end of the next test's line of salt.
fn detour(traffic: Grid<Int>) -> Int {
  max(busiest(traffic, column(20, 0, 5)), busiest(traffic, column(20, 17, 21)))
}

test "an artery that's cut by salt finds a way around" {
  set_time_limit(120s)
  (west, east) = (Spot { x: 10, y: 11 }, Spot { x: 29, y: 11 })
  var dish = with_flakes([west, east])
  run(edit dish, 800)  // Until about now, rival routes are still competing.
  before = traffic_over(edit dish, 400)
  expect is_linked(dish, before, west, east)
    and busiest(before, column(20, 6, 16)) > 2 * detour(before)

  for y in 6..=16 { dish.pour_salt(Spot { x: 20, y }) }
  run(edit dish, 400)
  after = traffic_over(edit dish, 400)
  expect is_linked(dish, after, west, east) and detour(after) > 2 * detour(before)
}

test "in every mood, an artery finds a way around a diagonal cut" {
  set_time_limit(120s)
  var dish = shaped_for(each(Temperament.all), 60)
  (start, end) = (dish.from_middle(-9, 0), dish.from_middle(9, 0))
  for flake in [start, end] { dish.drop_oat(flake) }
  run(edit dish, 800)
  before = traffic_over(edit dish, 400)
  expect is_linked(dish, before, start, end)

  for i in -4..=4 { dish.pour_salt(dish.from_middle(i, i)) }
  run(edit dish, 600)
  after = traffic_over(edit dish, 400)
  expect is_linked(dish, after, start, end)
}

test "in every mood, an artery that's walled off finds a gap of four squares" {
  set_time_limit(120s)
  var dish = shaped_for(each(Temperament.all), 90)
  (start, end) = (dish.from_middle(-9, 0), dish.from_middle(9, 0))
  for flake in [start, end] { dish.drop_oat(flake) }
  run(edit dish, 400)

  for across in -13..=13 {
    square = dish.from_middle(0, across)
    if dish.ground.has(square) and across is not 3..=6 { dish.pour_salt(square) }
  }

  run(edit dish, 1200)
  after = traffic_over(edit dish, 400)
  expect is_linked(dish, after, start, end)
}

test "in every mood, a cut artery is rebuilt through a gap that's far from it, and lasts" {
  set_time_limit(240s)
  (west, east) = (Spot { x: 10, y: 18 }, Spot { x: 29, y: 18 })
  var dish = with_flakes([west, east])
  dish.temperament = each(Temperament.all)
  run(edit dish, 800)
  for y in 4..22 { dish.pour_salt(Spot { x: 20, y }) }
  run(edit dish, 1600)
  for _ in 0..2 {
    traffic = traffic_over(edit dish, 400)
    expect is_linked(dish, traffic, west, east)
  }
}

// Returns how often two flakes are linked after a wall parts them. Its gap of four squares is at
// any side of the dish, and up to 16 squares from the line between them.
fn times_linked_through_any_gap(mood: Temperament, edit rng: Rng) -> Int {
  (width, height) = if rng.below(2) == 0 { (40, 22) } else { (22, 40) }
  var dish = Dish.new(width, height, rng.below(1000))
  dish.temperament = mood
  (along, across) = (rng.between(7, 10), rng.between(3, 7) * (2 * rng.below(2) - 1))
  (start, end) = (dish.from_middle(-along, across), dish.from_middle(along, across))
  for flake in [start, end] { dish.drop_oat(flake) }
  run(edit dish, 400)

  first = if across > 0 { -7 } else { -11 }
  for i in first..first + 18 { dish.pour_salt(dish.from_middle(0, i)) }
  links_for_a_minute(edit dish, start, end).count(is_up => is_up)
}

test "in every mood, an artery goes through a gap at any side of the dish, most of the time" {
  set_time_limit(400s)
  mood = each(Temperament.all)
  var rng = random.new(100 + Int(mood)), total = 0
  for _ in 0..3 { total += times_linked_through_any_gap(mood, edit rng) }
  expect total >= 12  // of 18
}

test "in every mood, veins wind through the maze to link all of its flakes" {
  set_time_limit(120s)
  var dish = shaped_for(each(Temperament.all), 80), rng = random.new(80)
  Arrangement.maze.lay_out(edit dish, edit rng)
  flakes = squares_of(dish.ground).filter(square => dish.oats.at(square) > 0)
  run(edit dish, 800)
  traffic = traffic_over(edit dish, 400)
  expect flakes.all(flake => is_linked(dish, traffic, flakes[0], flake))
}

test "from a start at its entrance, the mold fills a maze and reaches the far flake in a minute" {
  set_time_limit(240s)
  var dish = drawn_maze(), has_arrived = false
  dish.temperament = each(Temperament.all)
  dish.mark_start(Spot { x: 4, y: 5 })
  dish.grow_again()
  for _ in 0..60 {
    run(edit dish, 40)
    if veins_of(dish).has(maze_flakes[1]) { has_arrived = true }
  }

  expect dish.specks.size == 2448 and has_arrived
}
