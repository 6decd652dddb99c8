// Lists of squares, in reading order, for the tests and for slow/mold.stet.
import ../grid { Spot }
import ../ground { Ground }

// Returns the squares from one corner to the other, both included.
pub fn block(first: (Int, Int), last: (Int, Int)) -> List<Spot> {
  var squares = List<Spot>()
  for y in first.1..=last.1 {
    for x in first.0..=last.0 { squares.push(Spot { x, y }) }
  }

  squares
}

pub fn column(x: Int, top: Int, bottom: Int) -> List<Spot> { block((x, top), (x, bottom)) }

pub fn squares_of(ground: Ground) -> List<Spot> {
  block((0, 0), (ground.width() - 1, ground.height() - 1))
}

pub fn open_squares_of(ground: Ground) -> List<Spot> {
  squares_of(ground).filter(square => ground.is_open(square))
}
