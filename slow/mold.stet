// Counts what the mold does over more runs than the tests have time for.
//
//     stet build slow/mold.stet -o tmp/mold && tmp/mold
import cores
import random
import /src/dish { Dish }
import /src/grid { Spot }
import /src/speck { Temperament }
import /src/tests/measures { links_for_a_minute, run, trail_on }
import /src/tests/squares { squares_of }

const steps_per_second = 40
const seeds: List<Int> = List.filled_by(10, seed => seed)

fn bare_dish(mood: Temperament, seed: Int) -> Dish {
  var dish = Dish.new(40, 22, seed)
  dish.temperament = mood
  dish
}

// Returns whether the flakes were linked in each ten seconds of the minute after a cut.
fn links_through_far_gap(mood: Temperament, is_upside_down: Bool, seed: Int) -> List<Bool> {
  (row, wall_top) = if is_upside_down { (3, 0) } else { (18, 4) }
  (west, east) = (Spot { x: 10, y: row }, Spot { x: 29, y: row })
  var dish = bare_dish(mood, seed)
  for flake in [west, east] { dish.drop_oat(flake) }
  run(edit dish, 20 * steps_per_second)
  for y in wall_top..wall_top + 18 { dish.pour_salt(Spot { x: 20, y }) }
  links_for_a_minute(edit dish, west, east)
}

fn finds_far_gap(mood: Temperament, is_upside_down: Bool) -> Bool {
  runs = cores.map(seeds, seed => links_through_far_gap(mood, is_upside_down, seed))
  linked = runs.count(links => links.has(true))
  lasted = runs.count(links => links[5])
  side = if is_upside_down { "bottom" } else { "top" }
  Console.print(
    "{mood.name}, gap at the {side}: linked in {linked} of 10, and at the end in {lasted}"
  )
  linked >= 8 and lasted >= 7
}

// What each half had, summed over time. The left is first.
data Halves { specks: [Int; 2], brightness: [Int; 2] }

// Salts the right half, in rows or at random, and watches the second minute.
fn halves_with_grains(mood: Temperament, is_in_rows: Bool, seed: Int) -> Halves {
  var dish = bare_dish(mood, seed), rng = random.new(seed)
  squares = squares_of(dish.ground)
  var right = squares.filter(it => it.x >= 20)
  rng.shuffle(edit right)
  if is_in_rows { right.retain(it => it.x % 3 == 0 and it.y % 3 == 0) } else { right.truncate(20) }
  for grain in right { dish.pour_salt(grain) }

  run(edit dish, 60 * steps_per_second)
  var halves = Halves { specks: [0, 0], brightness: [0, 0] }
  for _ in 0..60 {
    run(edit dish, steps_per_second)
    for speck in dish.specks { halves.specks[speck.at.square().x / 20] += 1 }
    for square in squares {
      // The screen's scale flattens like this.
      trail = trail_on(dish, square)
      halves.brightness[square.x / 20] += 100 * trail / (trail + 1600)
    }
  }

  halves
}

fn favors_clean_half(mood: Temperament, is_in_rows: Bool) -> Bool {
  runs = cores.map(seeds, seed => halves_with_grains(mood, is_in_rows, seed))
  specks = 100 * runs.sum(it => it.specks[1]) / runs.sum(it => it.specks.sum())
  light = 100 * runs.sum(it => it.brightness[1]) / runs.sum(it => it.brightness.sum())
  grains = if is_in_rows { "rows of grains" } else { "20 grains" }
  Console.print(
    "{mood.name}, {grains}: that half has {specks}% of the specks, {light}% of the light"
  )
  specks < 50 and light < 50
}

fn main() -> u8 {
  var results = List<Bool>()
  for mood in Temperament.all {
    for is_upside_down in [false, true] { results.push(finds_far_gap(mood, is_upside_down)) }
    for is_in_rows in [true, false] { results.push(favors_clean_half(mood, is_in_rows)) }
  }

  if results.has(false) { 1 } else { 0 }
}
