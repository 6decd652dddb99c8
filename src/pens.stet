// The separate parts that lines of salt divide the ground into.
import ./grid { Grid, Spot }
import ./ground { Ground }

// Pens are numbered from 0, and `sizes` has the number of squares in each.
pub type Pens { numbers: Grid<Size?>, pub readonly sizes: List<Size> }

pub fn Pens.new(ground: Ground) -> Pens {
  var pens = Pens { numbers: grid.filled<Size?>(ground.width(), ground.height(), none), sizes: [] }
  for y in 0..ground.height() {
    for x in 0..ground.width() {
      if pens.lacks(ground, Spot { x, y }) { pens.add(ground, Spot { x, y }) }
    }
  }

  pens
}

pub fn Pens.number_at(self, square: Spot) -> Size {
  @numbers.at(square) else panic("every open square is in a pen")
}

fn Pens.lacks(self, ground: Ground, square: Spot) -> Bool {
  ground.is_open(square) and @numbers.at(square) is none
}

// Adds the pen that `start` is in. Only sides count, since a corner could be across a line.
fn Pens.add(edit self, ground: Ground, start: Spot) {
  var waiting: List<Spot> = [start], size = 0
  @numbers.set(start, @sizes.size)
  while waiting.pop() is some(square) {
    size += 1
    for next in square.sides() {
      if @lacks(ground, next) {
        @numbers.set(next, @sizes.size)
        waiting.push(next)
      }
    }
  }

  @sizes.push(size)
}
