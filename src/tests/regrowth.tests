// Lost specks grow back, but only where there's room for them.
import ../dish { Dish }
import ../grid { Spot }
import ../speck { Temperament }
import ./dishes { Inner }
import ./measures { is_dark, run, specks_where, trail_on }
import ./squares { squares_of }

test "wiped mold grows back, but only through a gap in the salt" {
  var dish = Dish.new(13, 13, 1)
  for square in squares_of(dish.ground) {
    if square.x == square.y { dish.pour_salt(square) }
    if square.x > square.y { dish.wipe(square) }
  }

  run(edit dish, 400)
  expect dish.specks.size == 3 * 13 * 12 / 2 and specks_where(dish, it => it.x > it.y) == 0
  expect squares_of(dish.ground).all(it => it.x < it.y or trail_on(dish, it) == 0)

  dish.wipe(Spot { x: 6, y: 6 })
  run(edit dish, 400)
  expect specks_where(dish, it => it.x > it.y) > 20 and dish.specks.size == 3 * (13 * 12 + 1)
}

test "the old part of a dish doesn't wash out when the window grows" {
  set_time_limit(120s)
  var dish = Dish.new(20, 14, 1)
  old_part = squares_of(dish.ground)
  run(edit dish, 200)
  dish.grow_to(60, 40)
  for _ in 0..3 {
    run(edit dish, 400)
    expect old_part.count(it => is_dark(dish, it)) >= old_part.size / 2
  }

  expect dish.specks.size == 3 * 60 * 40
}

// Returns a dish whose top left 10 by 10 squares are penned in.
fn with_corner_pen() -> Dish {
  var dish = Dish.new(20, 14, 1)
  for i in 0..10 {
    dish.pour_salt(Spot { x: 10, y: i })
    dish.pour_salt(Spot { x: i, y: 10 })
  }

  dish
}

fn is_in_corner(square: Spot) -> Bool { square.x < 10 and square.y < 10 }

test "a pen doesn't wash out when there's room for more mold outside it" {
  set_time_limit(120s)
  var dish = with_corner_pen()
  is_rest_wiped = each(false, true)
  for square in squares_of(dish.ground) {
    if is_rest_wiped and dish.ground.is_open(square) and not is_in_corner(square) {
      dish.wipe(square)
    }
  }

  dish.grow_to(40, 22)
  run(edit dish, 600)
  expect squares_of(dish.ground).count(it => is_in_corner(it) and is_dark(dish, it)) >= 50
  expect specks_where(dish, it => is_in_corner(it)) == 300
  expect dish.specks.size == if is_rest_wiped { 300 } else { 3 * (40 * 22 - 20) }
}

test "specks grow back on the side of the line that lost them" {
  var dish = with_corner_pen()
  first = each(2, 12)
  for i in 0..25 { dish.wipe(Spot { x: first + i % 5, y: 2 + i / 5 }) }
  run(edit dish, 100)
  expect specks_where(dish, it => is_in_corner(it)) == 300
    and dish.specks.size == 3 * (20 * 14 - 20)
}

// A vein may carry any number of specks into a box for a while, so these tests count births.
fn Dish.step_and_count_births(edit self, is_counted: fn(Spot) -> Bool) -> Int {
  before = @specks.size
  @step()
  @specks[before..].count(speck => is_counted(speck.at.square()))
}

test "a box doesn't fill up solid when a gap opens it onto bare ground" {
  set_time_limit(120s)
  var dish = with_corner_pen()
  for square in squares_of(dish.ground) {
    if dish.ground.is_open(square) and not is_in_corner(square) { dish.wipe(square) }
  }

  dish.grow_to(40, 22)
  for y in 0..each(1, 3) { dish.wipe(Spot { x: 10, y: 4 + y }) }
  var born_inside = 0
  for _ in 0..6 {
    for _ in 0..400 {
      born_inside += dish.step_and_count_births(it => is_in_corner(it))
    }

    expect born_inside <= 300  // It started with that many.
    expect squares_of(dish.ground).count(it => is_in_corner(it) and is_dark(dish, it)) >= 40
  }

  expect dish.specks.size == 3 * dish.ground.open_count()
}

type BoxSide = Int where 6 <= it <= 11
type Gap = Int where 0 <= it <= 3
type Loss = wiped | grown | wiped_and_grown

test "regrowth never overcrowds a box, whatever its gap and however room is made outside it" (
  seed: u32,
  mood: Temperament,
  size: (BoxSide, BoxSide),
  corner: (Inner, Inner),
  gap: Gap,
  loss: Loss,
) {
  set_time_limit(120s)
  (left, top) = corner
  (right, bottom) = (left + size.0, top + size.1)
  (width, height) = (30, 22)
  var dish = Dish.new(width, height, seed)
  if loss is not :wiped { dish = Dish.new(right + 2, bottom + 2, seed) }
  dish.temperament = mood
  box = Set.of(squares_of(dish.ground).filter(it => left <= it.x < right and top <= it.y < bottom))
  for square in squares_of(dish.ground) {
    if box.has(square) { continue }
    if left - 1 <= square.x <= right and top - 1 <= square.y <= bottom {
      dish.pour_salt(square)
    } else if loss is not :grown {
      dish.wipe(square)
    }
  }

  for y in top + 2..top + 2 + gap { dish.wipe(Spot { x: right, y }) }
  dish.grow_to(width, height)
  for _ in 0..500 {
    // It starts with 3 for each square. At 9, a box is solid but for its edges.
    if dish.step_and_count_births(it => box.has(it)) > 0 {
      expect specks_where(dish, it => box.has(it)) < 9 * box.size
    }
  }
}
