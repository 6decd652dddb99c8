// Counts what the mold does over more runs than the tests have time for.
//
//     stet build slow/mold.stet -o tmp/mold && tmp/mold
import cores
import /src/dish { Dish }
import /src/field
import /src/grid { Grid, Spot }
import /src/speck { Temperament }

const steps_per_second = 40
const seeds: List<Int> = List.filled_by(10, seed => seed)

fn run(edit dish: Dish, steps: Int) {
  for _ in 0..steps { dish.step() }
}

fn bare_dish(mood: Temperament, seed: Int) -> Dish {
  var dish = Dish.new(40, 22, seed)
  dish.temperament = mood
  dish
}

fn trail_on(dish: Dish, square: Spot) -> Int {
  corner = field.first_cell_of(square)
  var total = 0
  for i in 0..16 { total += dish.trail.at(corner.moved(i % 4, i / 4)) }
  total / 16
}

// Runs for ten seconds, and returns whether a vein joined two squares, as src/dish.tests measures
// it.
fn stays_linked(edit dish: Dish, from: Spot, to: Spot) -> Bool {
  var totals: Grid<Int> = grid.filled(40, 22, 0)
  for _ in 0..20 {
    run(edit dish, steps_per_second / 2)
    totals = grid.made_by(40, 22, it => totals.at(it) + trail_on(dish, it))
  }

  var seen = Set.of([from]), waiting: List<Spot> = [from]
  while waiting.pop() is some(square) {
    for i in 0..9 {
      next = square.moved(i % 3 - 1, i / 3 - 1)
      if dish.ground.can_pass(square, next) and totals.at(next) / 20 > 900 and not seen.has(next) {
        seen.add(next)
        waiting.push(next)
      }
    }
  }

  seen.has(to)
}

// Returns whether the flakes were linked in each ten seconds of the minute after a cut.
fn links_through_far_gap(mood: Temperament, is_upside_down: Bool, seed: Int) -> List<Bool> {
  (row, wall_top) = if is_upside_down { (3, 0) } else { (18, 4) }
  (west, east) = (Spot { x: 10, y: row }, Spot { x: 29, y: row })
  var dish = bare_dish(mood, seed)
  for flake in [west, east] { dish.drop_oat(flake) }
  run(edit dish, 20 * steps_per_second)
  for y in wall_top..wall_top + 18 { dish.pour_salt(Spot { x: 20, y }) }
  List.filled_by(6, _ => stays_linked(edit dish, west, east))
}

fn finds_far_gap(mood: Temperament, is_upside_down: Bool) -> Bool {
  runs = cores.map(seeds, seed => links_through_far_gap(mood, is_upside_down, seed))
  linked = runs.count(links => links.has(true))
  lasted = runs.count(links => links[5])
  side = if is_upside_down { "bottom" } else { "top" }
  Console.print(
    "{mood.name}, gap at the {side}: linked in {linked} of 10, and at the end in {lasted}"
  )
  linked >= 8 and lasted >= 7
}

fn main() -> u8 {
  var results = List<Bool>()
  for mood in Temperament.all {
    for is_upside_down in [false, true] { results.push(finds_far_gap(mood, is_upside_down)) }
  }

  if results.has(false) { 1 } else { 0 }
}
