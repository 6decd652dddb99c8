// What can be put on a square, and taken off it. The tests of how the mold behaves are in tests/.
import ./tests/dishes { Inner, drawn_maze, maze_flakes, with_flakes }
import ./tests/measures { run, specks_where, trail_on }

// Drops a flake that has only this much left, since a whole one would last for minutes.
pub fn drop_crumb(edit dish: Dish, square: Spot, bites: Bites) {
  dish.drop_oat(square)
  dish.oats.set(square, bites)
}

pub fn smell_of(dish: Dish) -> Field { dish.smell }

test "a flake is eaten away, unless a ring of salt protects it" {
  var dish = Dish.new(12, 12, 1)
  (bare, ringed) = (Spot { x: 8, y: 8 }, Spot { x: 2, y: 2 })
  dish.wipe(ringed)
  for (x, y) in [(1, 2), (2, 1), (3, 2), (2, 3)] { dish.pour_salt(Spot { x, y }) }
  for flake in [bare, ringed] { drop_crumb(edit dish, flake, 500) }
  run(edit dish, 300)
  expect dish.oats.at(bare) == 0 and dish.oats.at(ringed) == 500
  expect trail_on(dish, ringed) == 0
}

test "salt buries a flake, but a flake can't break a line of salt" {
  square = Spot { x: 1, y: 1 }
  var dish = with_flakes([square])
  dish.pour_salt(square)
  dish.drop_oat(square)
  expect dish.oats.at(square) == 0 and not dish.ground.is_open(square)
}

test "wiping a square leaves nothing on it" {
  (flake, grain) = (Spot { x: 2, y: 2 }, Spot { x: 0, y: 0 })
  var dish = Dish.new(5, 5, 1)
  dish.drop_oat(flake)
  dish.pour_salt(grain)
  run(edit dish, 50)
  expect trail_on(dish, flake) > 0 and specks_where(dish, it => it == flake) > 0
  dish.wipe(flake)
  dish.wipe(grain)
  expect trail_on(dish, flake) == 0 and specks_where(dish, it => it == flake) == 0
  expect dish.oats.at(flake) == 0 and dish.smell.at(field.first_cell_of(flake)) == 0
  expect dish.ground.is_open(grain)
}

test "the mold can't sense a start or an eaten flake" (seed: u32, x: Inner, y: Inner) {
  var bare = Dish.new(10, 10, seed), marked = Dish.new(10, 10, seed)
  marked.mark_start(Spot { x, y })
  drop_crumb(edit marked, Spot { x: 9 - x, y }, 0)
  run(edit bare, 30)
  run(edit marked, 30)
  expect marked.specks == bare.specks and marked.trail == bare.trail and marked.smell == bare.smell
}

test "growing again makes eaten flakes whole, and clears the trail and the smell" {
  set_time_limit(120s)
  var dish = drawn_maze()
  for flake in maze_flakes { drop_crumb(edit dish, flake, 200) }
  run(edit dish, 200)
  expect dish.flake_count() == 0 and dish.layout == drawn_maze().layout
  dish.grow_again()
  expect dish.oats == drawn_maze().oats and dish.specks.size == 2448
  expect dish.trail == drawn_maze().trail and dish.smell == drawn_maze().smell
}
