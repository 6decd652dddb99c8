// Left alone, the mold gathers into veins, and then neither washes out, shrinks nor freezes.
import random
import ../arrangement { Arrangement }
import ../dish { Dish, drop_crumb }
import ../grid { Spot }
import ../speck { Temperament }
import ./dishes { shaped_for, with_flakes }
import ./measures { is_dark, run, specks_where, veins_of }
import ./squares { open_squares_of, squares_of }

test "the haze gathers into veins within moments" {
  var dish = Dish.new(40, 22, 1)
  expect dish.specks.size == 2640
  run(edit dish, 15)
  expect veins_of(dish).size < 10
  run(edit dish, 105)
  expect veins_of(dish).size > 80
}

// Runs the dish, and looks at it every 400 steps.
fn Dish.expect_to_stay_lively(edit self, looks: Int) {
  open = open_squares_of(@ground)
  area = open.size
  for _ in 0..looks {
    (before, places) = (veins_of(self), @specks.map(speck => speck.at.square()))
    run(edit self, 400)
    veins = veins_of(self)

    // It hasn't washed out, since at least half of the dish is dark.
    expect open.count(square => is_dark(self, square)) >= area / 2

    // It hasn't shrunk, since there are veins, and no patch of 5 by 5 has a third of the specks.
    expect veins.size >= area / 20
    expect squares_of(@ground).all(middle => {
      in_patch =
        specks_where(self, it => (it.x - middle.x).abs() <= 2 and (it.y - middle.y).abs() <= 2)
      in_patch < @specks.size / 3
    })

    // It hasn't frozen, since most specks have traveled and a tenth of the veins are new. Routes
    // between flakes are meant to settle, so they needn't be new.
    var traveled = 0
    for i, place in places {
      now = @specks[i].at.square()
      if max((now.x - place.x).abs(), (now.y - place.y).abs()) > 2 { traveled += 1 }
    }

    expect traveled > places.size / 2
    if @flake_count() < 2 { expect veins.difference(before).size >= veins.size / 10 }
  }
}

test "with nothing in it, the dish stays lively" {
  set_time_limit(240s)
  var dish = Dish.new(40, 22, 1)
  dish.temperament = each(Temperament.all)
  dish.expect_to_stay_lively(10)
}

test "with just one flake, the mold doesn't huddle on it" {
  set_time_limit(120s)
  var dish = with_flakes([Spot { x: 20, y: 11 }])
  dish.expect_to_stay_lively(4)
}

test "the dish stays lively after its last flake is eaten" {
  set_time_limit(120s)
  var dish = Dish.new(40, 22, 1)
  for (x, y) in [(8, 5), (30, 7), (18, 16)] { drop_crumb(edit dish, Spot { x, y }, 2000) }
  run(edit dish, 800)
  expect dish.flake_count() == 0
  dish.expect_to_stay_lively(3)
}

fn expect_arrangement_to_stay_lively(arrangement: Arrangement, seed: Int) {
  var dish = shaped_for(each(Temperament.all), seed), rng = random.new(seed)
  arrangement.lay_out(edit dish, edit rng)
  dish.expect_to_stay_lively(4)
}

test "scattered oats stay lively, in every mood" {
  set_time_limit(120s)
  expect_arrangement_to_stay_lively(:scatter, 10)
}

test "the ring stays lively, in every mood" {
  set_time_limit(120s)
  expect_arrangement_to_stay_lively(:ring, 20)
}

test "the maze stays lively, in every mood" {
  set_time_limit(120s)
  expect_arrangement_to_stay_lively(:maze, 30)
}

test "a dish that's split by a diagonal line and strewn with salt stays lively, in every mood" {
  set_time_limit(120s)
  var dish = shaped_for(each(Temperament.all), 40), rng = random.new(40)
  (width, height) = (dish.ground.width(), dish.ground.height())
  run(edit dish, 100)
  for square in squares_of(dish.ground) {
    if square.x - width / 2 == square.y - height / 2 or rng.below(30) == 0 {
      dish.pour_salt(square)
    }
  }

  dish.expect_to_stay_lively(4)
}

test "a cup of salt around the only flake doesn't trap the mold, in any mood" {
  set_time_limit(120s)
  var dish = shaped_for(each(Temperament.all), 50)
  flake = Spot { x: 12, y: 8 }
  dish.drop_oat(flake)
  for i in -3..=3 {
    for (right, down) in [(-3, i), (i, -3), (i, 3)] { dish.pour_salt(flake.moved(right, down)) }
  }

  dish.expect_to_stay_lively(4)
}
