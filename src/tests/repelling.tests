// The mold keeps back from salt, whether that's in a line or in scattered grains.
import random
import ../dish { Dish }
import ../grid { Spot }
import ../speck { Temperament }
import ./measures { is_dark, is_linked, run, specks_where, traffic_over }
import ./squares { squares_of }

test "the squares beside a line of salt get less than half their share of specks" (seed: u32) {
  var total = 0
  for mood in Temperament.all {
    var dish = Dish.new(21, 14, seed)
    dish.temperament = mood
    for y in 0..14 { dish.pour_salt(Spot { x: 10, y }) }
    run(edit dish, 40)
    for _ in 0..20 {
      run(edit dish, 10)
      total += specks_where(dish, it => it.x == 9 or it.x == 11)
    }
  }

  expect total / (20 * Temperament.all.size) < 3 * 28 / 2
}

// How many specks some squares hold, and how many of those squares are lit, summed over time.
data Presence { specks: Int = 0, lit: Int = 0 }

// Lets the mold settle, and then adds what's on the given half of the dish, less what's on the
// other.
fn Dish.compare_halves(edit self, half: Set<Spot>, edit excess: Presence) {
  run(edit self, 2000)
  for _ in 0..20 {
    run(edit self, 40)
    excess.specks += 2 * specks_where(self, it => half.has(it)) - @specks.size
    for square in squares_of(@ground) {
      if not is_dark(self, square) {
        excess.lit += if half.has(square) { 1 } else { -1 }
      }
    }
  }
}

test "in every mood, a half that has rows of grains is dimmer, and holds fewer specks" {
  set_time_limit(240s)
  var dish = Dish.new(40, 22, 1), excess = Presence {}
  dish.temperament = each(Temperament.all)
  half = Set.of(squares_of(dish.ground).filter(square => square.x >= 20))
  for square in half {
    if square.x % 3 == 0 and square.y % 3 == 0 { dish.pour_salt(square) }
  }

  dish.compare_halves(half, edit excess)
  expect excess.specks < 0 and excess.lit < 0
}

test "in every mood, the mold favors the clean half, wherever and however thickly grains are strewn" {
  set_time_limit(400s)
  mood = each(Temperament.all)
  var rng = random.new(110 + Int(mood)), excess = Presence {}
  for side in (Spot { x: 0, y: 0 }).sides() {
    var dish = Dish.new(40, 22, rng.below(1000))
    dish.temperament = mood
    var half =
      squares_of(dish.ground).filter(it => side.x * (2 * it.x - 39) + side.y * (2 * it.y - 21) > 0)
    rng.shuffle(edit half)
    for grain in half[..rng.between(20, 60)] { dish.pour_salt(grain) }
    dish.compare_halves(Set.of(half), edit excess)
  }

  expect excess.specks < 0 and excess.lit < 0
}

test "in every mood, a flake among grains is linked to one outside them" {
  set_time_limit(240s)
  var dish = Dish.new(40, 22, 1)
  dish.temperament = each(Temperament.all)
  for square in squares_of(dish.ground) {
    if square.x >= 20 and square.x % 3 == 0 and square.y % 3 == 0 { dish.pour_salt(square) }
  }

  run(edit dish, 800)
  (outside, among) = (Spot { x: 10, y: 10 }, Spot { x: 31, y: 10 })
  for flake in [outside, among] { dish.drop_oat(flake) }
  run(edit dish, 1200)
  traffic = traffic_over(edit dish, 400)
  expect is_linked(dish, traffic, outside, among)
}
