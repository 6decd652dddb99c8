// A rectangle of values, for anything that's spread over the dish.

// A place in a grid, counted from the top left.
pub data Spot { x: Int, y: Int }

pub fn Spot.moved(self, right: Int, down: Int) -> Spot { Spot { x: @x + right, y: @y + down } }

// Returns the four spots that share a side with this one.
pub fn Spot.sides(self) -> [Spot; 4] { [@moved(-1, 0), @moved(1, 0), @moved(0, -1), @moved(0, 1)] }

pub spec fn Spot.is_within(self, distance: Int, other: Spot) -> Bool {
  (@x - other.x).abs() <= distance and (@y - other.y).abs() <= distance
}

pub type Grid<T> { pub readonly width: Size, pub readonly rows: List<List<T>> }
  claim every row in @rows { row.size == @width }

pub fn filled<T: Plain>(width: Size, height: Size, value: T) -> Grid<T> {
  Grid { width, rows: List.filled(height, List.filled(width, value)) }
}

pub fn made_by<T: Plain>(width: Size, height: Size, value: fn(Spot) -> T) -> Grid<T> {
  claim result.width == width and result.height() == height
  claim every spot: Spot {
    if result.has(spot) { identical(result.at(spot), value(spot)) }
  }

  Grid {
    width,
    rows: List.filled_by(height, y => List.filled_by(width, x => value(Spot { x, y }))),
  }
}

pub fn Grid.height(self) -> Size { @rows.size }

pub fn Grid.has(self, spot: Spot) -> Bool { 0 <= spot.x < @width and 0 <= spot.y < @rows.size }

pub fn Grid.at<T: Plain>(self, spot: Spot) -> T { @rows[spot.y][spot.x] }

pub fn Grid.set<T: Plain>(edit self, spot: Spot, value: T) { @rows[spot.y][spot.x] = value }

// Returns the spots whose values pass a test, in reading order.
pub fn Grid.spots_where<T: Plain>(self, is_wanted: fn(T) -> Bool) -> List<Spot> {
  claim every spot: Spot { result.has(spot) == (@has(spot) and is_wanted(@at(spot))) }

  var spots = List<Spot>()
  for y, row in @rows {
    for x, value in row {
      if is_wanted(value) { spots.push(Spot { x, y }) }
    }
  }

  spots
}

// Returns whether both have the same value at this spot, or neither has the spot.
pub spec fn Grid.matches_at<T: Plain>(self, other: Grid<T>, spot: Spot) -> Bool {
  @has(spot) == other.has(spot) and if @has(spot) { identical(@at(spot), other.at(spot)) }
}

// Returns a grid of this size, with the same values at its top left and `value` elsewhere.
pub fn Grid.padded<T: Plain>(self, width: Size, height: Size, value: T) -> Grid<T> {
  made_by(width, height, spot => if @has(spot) { @at(spot) } else { value })
}

test "a grid changes only where it's set" {
  var grid = filled(3, 2, 0)
  grid.set(Spot { x: 2, y: 0 }, 7)
  expect grid.rows == [[0, 0, 7], [0, 0, 0]]
  expect grid.has(Spot { x: 2, y: 1 }) and not grid.has(Spot { x: 1, y: 2 })
}
