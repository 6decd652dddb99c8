// The floor of the dish: a grid of squares, each of which is open or covered in salt. This module
// decides what can pass from one square to another.
import ./grid { Grid, Spot }

pub type Ground { pub readonly salt: Grid<Bool> }

pub fn Ground.new(width: Size, height: Size) -> Ground {
  Ground { salt: grid.filled(width, height, false) }
}

pub fn Ground.width(self) -> Size { @salt.width }
pub fn Ground.height(self) -> Size { @salt.height() }

// Returns whether the square is inside the rim.
pub fn Ground.has(self, square: Spot) -> Bool { @salt.has(square) }

// Returns whether the square is inside the rim and free of salt.
pub fn Ground.is_open(self, square: Spot) -> Bool { @has(square) and not @salt.at(square) }

pub spec fn Ground.is_salted(self, square: Spot) -> Bool { @has(square) and @salt.at(square) }

pub fn Ground.open_count(self) -> Int {
  @salt.rows.sum(row => row.count(is_salted => not is_salted))
}

pub fn Ground.set_salt(edit self, square: Spot, is_salted: Bool) { @salt.set(square, is_salted) }

// Returns the ground with its right and bottom rim moved out to at least this size. Salt that
// touched the old rim runs on to the new one, so that a line which the rim closed stays unbroken.
pub fn Ground.grown(self, width: Size, height: Size) -> Ground {
  claim every square: Spot {
    if @is_open(square) { result.is_open(square) }
  }

  claim result.keeps_lines_of(self)
  claim result.adds_only_thin_lines_to(self)
  claim result.width() == max(width, @width()) and result.height() == max(height, @height())

  salt = grid.made_by(max(width, @width()), max(height, @height()), square => {
    @salt.at(Spot { x: min(square.x, @width() - 1), y: min(square.y, @height() - 1) })
  })

  Ground { salt }
}

// Returns whether all salt beyond the rim of `before` is in lines that go straight out from salt on
// that rim, down or to the right, with none beside them.
pub spec fn Ground.adds_only_thin_lines_to(self, before: Ground) -> Bool {
  every square: Spot {
    if @is_salted(square) and not before.has(square) {
      (left, right) = (@is_salted(square.moved(-1, 0)), @is_salted(square.moved(1, 0)))
      (above, below) = (@is_salted(square.moved(0, -1)), @is_salted(square.moved(0, 1)))
      (square.x < before.width() and above and not left and not right)
        or (square.y < before.height() and left and not above and not below)
    }
  }
}

// A pen is everything on one side of an unbroken line: a set of open squares with salt or the rim
// along each outer side. Nothing is asked of the squares at its corners, so a line whose grains
// only touch diagonally makes a pen too. The other side of the line is another pen.
pub spec fn Ground.is_pen(self, pen: Set<Spot>) -> Bool {
  every inside in pen {
    @is_open(inside) and every next: Spot {
      if (next.x - inside.x).abs() + (next.y - inside.y).abs() == 1 and @is_open(next) {
        pen.has(next)
      }
    }
  }
}

// This shows that a pen is what it's meant to be, for the thinnest line that there is.
pub proof fn a_diagonal_line_makes_a_pen(ground: Ground, above: Set<Spot>) {
  require every square: Spot {
    if square.x == square.y { not ground.is_open(square) }
  }

  require every square: Spot {
    above.has(square) == (ground.is_open(square) and square.x > square.y)
  }

  claim ground.is_pen(above)
}

// Returns the square itself if it's inside the right and bottom rim, and otherwise the nearest.
spec fn Ground.nearest(self, square: Spot) -> Spot {
  Spot { x: min(square.x, @width() - 1), y: min(square.y, @height() - 1) }
}

// Returns whether all the salt of `before` is still there, and runs on to the rim if that has
// moved.
pub spec fn Ground.keeps_lines_of(self, before: Ground) -> Bool {
  @width() >= before.width() and @height() >= before.height() and every square: Spot {
    if @is_open(square) { before.is_open(before.nearest(square)) }
  }
}

// This shows that `keeps_lines_of` is enough. A pen is still sealed, with less room in it where
// salt was poured, and more where the rim has moved out.
pub proof fn a_pen_stays_sealed(before: Ground, after: Ground, pen: Set<Spot>, now: Set<Spot>) {
  require before.is_pen(pen) and after.keeps_lines_of(before)
  require every square: Spot {
    now.has(square) == (after.is_open(square) and pen.has(before.nearest(square)))
  }

  claim after.is_pen(now)
}

// Returns whether something on the square `from` can go straight to `to`, in one short move.
pub fn Ground.can_pass(self, from: Spot, to: Spot) -> Bool {
  // No move leaves a pen or enters one.
  claim every pen: Set<Spot> {
    if result and @is_pen(pen) and @is_open(from) { pen.has(to) == pen.has(from) }
  }

  claim if result { @is_open(to) }

  if (to.x - from.x).abs() > 1 or (to.y - from.y).abs() > 1 or not @is_open(to) { return false }
  if to.x == from.x or to.y == from.y { return true }

  // A diagonal move has to go around the corner, on one side or the other.
  @is_open(Spot { x: from.x, y: to.y }) or @is_open(Spot { x: to.x, y: from.y })
}

// Returns whether the two have the same salt and rim this close to a square.
pub spec fn Ground.matches_near(self, other: Ground, distance: Int, middle: Spot) -> Bool {
  every square: Spot {
    if square.is_within(distance, middle) { @salt.matches_at(other.salt, square) }
  }
}

pub proof fn passing_ignores_what_is_far(a: Ground, b: Ground, from: Spot, to: Spot) {
  require a.matches_near(b, 1, from)
  claim if a.can_pass(from, to) returns in_a and b.can_pass(from, to) returns in_b { in_a == in_b }

  if to.is_within(1, from) {
    prove a.salt.matches_at(b.salt, Spot { x: from.x, y: to.y })
    prove a.salt.matches_at(b.salt, Spot { x: to.x, y: from.y })
  }
}
