// How the tests and slow/mold.stet run a dish, and measure what its mold does.
import ../dish { Dish }
import ../field
import ../grid { Grid, Spot }
import ./squares { squares_of }

// A square with less trail than this looks dark. It's about what hungry specks would leave if they
// were spread evenly.
const lit_trail = 450

// A vein has over twice that.
const vein_trail = 900

pub fn run(edit dish: Dish, steps: Int) {
  for _ in 0..steps { dish.step() }
}

pub fn specks_where(dish: Dish, is_counted: fn(Spot) -> Bool) -> Int {
  dish.specks.count(speck => is_counted(speck.at.square()))
}

// Returns the average trail on a square.
pub fn trail_on(dish: Dish, square: Spot) -> Int {
  corner = field.first_cell_of(square)
  var total = 0
  for i in 0..16 { total += dish.trail.at(corner.moved(i % 4, i / 4)) }
  total / 16
}

pub fn is_dark(dish: Dish, square: Spot) -> Bool { trail_on(dish, square) < lit_trail }

pub fn veins_of(dish: Dish) -> Set<Spot> {
  Set.of(squares_of(dish.ground).filter(square => trail_on(dish, square) > vein_trail))
}

// Returns the trail on each square, averaged over this many more steps, so that only routes that
// last stand out.
pub fn traffic_over(edit dish: Dish, steps: Int) -> Grid<Int> {
  var totals = grid.filled(dish.ground.width(), dish.ground.height(), 0)
  for _ in 0..20 {
    run(edit dish, steps / 20)
    totals = grid.made_by(totals.width, totals.height(), it => totals.at(it) + trail_on(dish, it))
  }

  grid.made_by(totals.width, totals.height(), it => totals.at(it) / 20)
}

// Returns the traffic on the busiest of these squares.
pub fn busiest(traffic: Grid<Int>, squares: [Spot]) -> Int {
  squares.map(square => traffic.at(square)).max() else panic("there are squares")
}

// Returns whether an unbroken vein joins two squares, without slipping through a diagonal line.
pub fn is_linked(dish: Dish, traffic: Grid<Int>, from: Spot, to: Spot) -> Bool {
  var seen = Set.of([from]), waiting: List<Spot> = [from]
  while waiting.pop() is some(square) {
    for i in 0..9 {
      next = square.moved(i % 3 - 1, i / 3 - 1)
      if dish.ground.can_pass(square, next)
          and traffic.at(next) > vein_trail
          and not seen.has(next) {
        seen.add(next)
        waiting.push(next)
      }
    }
  }

  seen.has(to)
}

// Runs the dish for a minute, and returns whether two squares were linked in each ten seconds.
pub fn links_for_a_minute(edit dish: Dish, from: Spot, to: Spot) -> List<Bool> {
  List.filled_by(6, _ => {
    traffic = traffic_over(edit dish, 400)
    is_linked(dish, traffic, from, to)
  })
}
