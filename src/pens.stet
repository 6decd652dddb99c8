// The separate parts that lines of salt divide the ground into.
import ./grid { Grid, Spot }
import ./ground { Ground }

// Pens are numbered from 0, and `sizes` has the number of squares in each.
pub type Pens { numbers: Grid<Size?>, pub readonly sizes: List<Size> }

// Returns whether each number has a size, and its squares are all on the same side of every line.
pub spec fn Pens.keeps_apart(self, ground: Ground) -> Bool {
  (every square: Spot, number: Int {
    if @has_number(square, number) { number < @sizes.size }
  })
    and every pen: Set<Spot>, a: Spot, b: Spot, number: Int {
      if ground.is_pen(pen) and @has_number(a, number) and @has_number(b, number) {
        pen.has(a) == pen.has(b)
      }
    }
}

pub spec fn Pens.has_number(self, square: Spot, number: Int) -> Bool {
  @numbers.has(square) and @numbers.at(square) is some(it) and it == number
}

pub fn Pens.new(ground: Ground) -> Pens {
  claim result.keeps_apart(ground)

  var pens = Pens { numbers: grid.filled<Size?>(ground.width(), ground.height(), none), sizes: [] }
  for y in 0..ground.height() {
    for x in 0..ground.width() {
      if pens.lacks(ground, Spot { x, y }) { pens.add(ground, Spot { x, y }) }
    }
  }

  pens
}

pub fn Pens.number_at(self, square: Spot) -> Size {
  claim @has_number(square, result)

  @numbers.at(square) else panic("every open square is in a pen")
}

fn Pens.lacks(self, ground: Ground, square: Spot) -> Bool {
  ground.is_open(square) and @numbers.at(square) is none
}

// Adds the pen that `start` is in. Only sides count, since a corner could be across a line.
fn Pens.add(edit self, ground: Ground, start: Spot) {
  proved require @keeps_apart(ground) and ground.is_open(start)
  claim @keeps_apart(ground)

  prove every other: Spot { not @has_number(other, @sizes.size) }
  var waiting: List<Spot> = [start], size = 0
  @numbers.set(start, @sizes.size)
  prove every other: Spot {
    if @has_number(other, @sizes.size) { other == start }
  }

  while waiting.pop() is some(square) {
    invariant every other: Spot, number: Int {
      if @has_number(other, number) {
        (old self).has_number(other, number) or number == @sizes.size
      }
    }

    invariant every other in waiting { @has_number(other, @sizes.size) }
    invariant every other: Spot, pen: Set<Spot> {
      if ground.is_pen(pen) and @has_number(other, @sizes.size) {
        ground.is_open(other) and pen.has(other) == pen.has(start)
      }
    }

    size += 1
    for next in square.sides() {
      if @lacks(ground, next) {
        @numbers.set(next, @sizes.size)
        waiting.push(next)
      }
    }
  }

  @sizes.push(size)
}
