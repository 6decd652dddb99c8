// Where the mold has room for another speck.
import ./grid { Grid, Spot }
import ./ground { Ground }
import ./pens { Pens }
import ./speck { Speck }

pub const specks_per_square = 3

// A speck's neighborhood reaches this many squares, which takes in a vein and the dark beside it.
const neighborhood_steps = 6

// A count of the specks on each square and in each pen.
pub type Crowding { pens: Pens, on_square: Grid<Int>, in_pen: List<Int> }

pub fn Crowding.new(ground: Ground, specks: [Speck]) -> Crowding {
  pens = Pens(ground)
  in_pen = List.filled(pens.sizes.size, 0)
  var crowding = Crowding {
    pens,
    on_square: grid.filled(ground.width(), ground.height(), 0),
    in_pen,
  }

  for speck in specks { crowding.add(speck.at.square()) }
  crowding
}

// Counts one more speck on a square.
pub fn Crowding.add(edit self, square: Spot) {
  @on_square.set(square, @on_square.at(square) + 1)
  @in_pen[@pens.number_at(square)] += 1
}

// Returns whether both the square's pen and its neighborhood have less than their share of specks.
// Room at the far end of a pen isn't enough, since specks split much faster than they spread.
pub fn Crowding.has_room_at(self, ground: Ground, square: Spot) -> Bool {
  pen = @pens.number_at(square)
  if @in_pen[pen] >= specks_per_square * @pens.sizes[pen] { return false }
  near = neighborhood(ground, square)
  near.sum(it => @on_square.at(it)) < specks_per_square * near.size
}

// Returns the squares that are a short walk from `start`, without going over salt.
fn neighborhood(ground: Ground, start: Spot) -> List<Spot> {
  var found = Set.of([start]), edge: List<Spot> = [start]
  for _ in 0..neighborhood_steps {
    for square in replace(edit edge, []) {
      for next in square.sides() {
        if ground.is_open(next) and not found.has(next) {
          found.add(next)
          edge.push(next)
        }
      }
    }
  }

  found.keys()
}
