// The floor of the dish: a grid of squares, each of which is open or covered in salt. This module
// decides what can pass from one square to another.
part proofs/ground

import ./grid { Grid, Spot }
import ./rim { Rim }

pub type Ground { pub readonly salt: Grid<Bool> }

pub fn Ground.new(width: Size, height: Size) -> Ground {
  Ground { salt: grid.filled(width, height, false) }
}

pub fn Ground.with_salt(take salt: Grid<Bool>) -> Ground { Ground { salt } }

pub fn Ground.width(self) -> Size { @salt.width }
pub fn Ground.height(self) -> Size { @salt.height() }

// Returns whether the square is inside the rim.
pub fn Ground.has(self, square: Spot) -> Bool { @salt.has(square) }

// Returns whether the square is inside the rim and free of salt.
pub fn Ground.is_open(self, square: Spot) -> Bool { @has(square) and not @salt.at(square) }

pub spec fn Ground.is_salted(self, square: Spot) -> Bool { @has(square) and @salt.at(square) }

pub fn Ground.open_count(self) -> Int {
  @salt.rows.sum(row => row.count(is_salted => not is_salted))
}

pub fn Ground.set_salt(edit self, square: Spot, is_salted: Bool) { @salt.set(square, is_salted) }

// Returns the part of the rim that has to move to reach this size.
fn Ground.rim_for(self, width: Size, height: Size) -> Rim {
  Rim { salt: @salt, moves_right: width > @width(), moves_down: height > @height() }
}

// Returns the ground with its right and bottom rim moved out to at least this size. The end of each
// wall runs on to the new rim, so that a line which the old one closed stays unbroken.
pub fn Ground.grown(self, width: Size, height: Size) -> Ground {
  claim every square: Spot {
    if @is_open(square) { result.is_open(square) }
  }

  claim result.keeps_lines_of(self)
  claim result.adds_only_thin_lines_to(self)
  claim result.width() == max(width, @width()) and result.height() == max(height, @height())

  edge = @rim_for(width, height)
  salt = grid.made_by(max(width, @width()), max(height, @height()), square => {
    if @has(square) { return @salt.at(square) }
    edge.is_straight_out(square) and edge.starts_line(edge.place_of(square))
  })

  proof lines_divide_the_pens(self, Ground { salt })
  Ground { salt }
}

// Returns whether all salt beyond the rim of `before` is in lines that go straight out from salt on
// that rim, down or to the right, with none beside them.
pub spec fn Ground.adds_only_thin_lines_to(self, before: Ground) -> Bool {
  every square: Spot {
    if @is_salted(square) and not before.has(square) {
      (left, right) = (@is_salted(square.moved(-1, 0)), @is_salted(square.moved(1, 0)))
      (above, below) = (@is_salted(square.moved(0, -1)), @is_salted(square.moved(0, 1)))
      (square.x < before.width() and above and not left and not right)
        or (square.y < before.height() and left and not above and not below)
    }
  }
}

// A pen is everything on one side of an unbroken line: a set of open squares with salt or the rim
// along each outer side. Nothing is asked of the squares at its corners, so a line whose grains
// only touch diagonally makes a pen too. The other side of the line is another pen.
pub spec fn Ground.is_pen(self, pen: Set<Spot>) -> Bool {
  every inside in pen {
    @is_open(inside) and every next: Spot {
      if (next.x - inside.x).abs() + (next.y - inside.y).abs() == 1 and @is_open(next) {
        pen.has(next)
      }
    }
  }
}

// This shows that a pen is what it's meant to be, for the thinnest line that there is.
pub proof fn a_diagonal_line_makes_a_pen(ground: Ground, above: Set<Spot>) {
  require every square: Spot {
    if square.x == square.y { not ground.is_open(square) }
  }

  require every square: Spot {
    above.has(square) == (ground.is_open(square) and square.x > square.y)
  }

  claim ground.is_pen(above)
}

// Returns whether salt runs all of the way out from a place on an older rim.
spec fn Ground.has_line_from(self, edge: Rim, place: Int) -> Bool {
  every square: Spot {
    if @is_open(square) and not edge.salt.has(square) and edge.is_straight_out(square) {
      edge.place_of(square) != place
    }
  }
}

// Returns whether all the salt of `before` is still there, and wherever a rim that has moved went
// into a pen or out of one, a line runs on to the new rim.
pub spec fn Ground.keeps_lines_of(self, before: Ground) -> Bool {
  edge = before.rim_for(@width(), @height())
  @width() >= before.width()
    and @height() >= before.height()
    and (every square: Spot {
      if before.is_salted(square) { @is_salted(square) }
    })
    and every pen: Set<Spot>, a: Int, b: Int {
      if a < b and edge.is_open(a) and edge.is_open(b) and before.is_pen(pen) {
        pen.has(edge.square_at(a)) == pen.has(edge.square_at(b))
          or any place in a + 1..b { @has_line_from(edge, place) }
      }
    }
}

// New ground that's level with a line, but not on it, is right of the corner. So it comes after.
spec fn Ground.has_no_line_between(self, edge: Rim, a: Int, b: Int) -> Bool {
  every place: Int {
    if @has_line_from(edge, place) { (place <= a) == (place <= b) }
  }
}

// Returns whether a square of new ground is between the same two lines as some of the pen's rim.
spec fn Ground.is_beyond(self, edge: Rim, pen: Set<Spot>, square: Spot) -> Bool {
  any entrance: Int {
    edge.is_open(entrance)
      and pen.has(edge.square_at(entrance))
      and @has_no_line_between(edge, entrance, edge.place_of(square))
  }
}

// This shows that `keeps_lines_of` is enough. A pen is still sealed, with less room in it where
// salt was poured, and more where the rim has moved out. It gains none of the old ground.
pub proof fn a_pen_stays_sealed(before: Ground, after: Ground, pen: Set<Spot>, now: Set<Spot>) {
  require before.is_pen(pen) and after.keeps_lines_of(before)
  require every square: Spot {
    edge = before.rim_for(after.width(), after.height())
    now.has(square)
      == (after.is_open(square)
        and if before.has(square) { pen.has(square) } else { after.is_beyond(edge, pen, square) })
  }

  claim after.is_pen(now)

  prove every inside: Spot, next: Spot {
    if now.has(inside) and is_beside(inside, next) and after.is_open(next) { now.has(next) }
  } by {
    a_step_stays_inside(before, after, pen, inside, next)
  }
}

// Returns whether something on the square `from` can go straight to `to`, in one short move.
pub fn Ground.can_pass(self, from: Spot, to: Spot) -> Bool {
  // No move leaves a pen or enters one.
  claim every pen: Set<Spot> {
    if result and @is_pen(pen) and @is_open(from) { pen.has(to) == pen.has(from) }
  }

  claim if result { @is_open(to) }

  if (to.x - from.x).abs() > 1 or (to.y - from.y).abs() > 1 or not @is_open(to) { return false }
  if to.x == from.x or to.y == from.y { return true }

  // A diagonal move has to go around the corner, on one side or the other.
  @is_open(Spot { x: from.x, y: to.y }) or @is_open(Spot { x: to.x, y: from.y })
}

// Returns whether the two have the same salt and rim this close to a square.
pub spec fn Ground.matches_near(self, other: Ground, distance: Int, middle: Spot) -> Bool {
  every square: Spot {
    if square.is_within(distance, middle) { @salt.matches_at(other.salt, square) }
  }
}

pub proof fn passing_ignores_what_is_far(a: Ground, b: Ground, from: Spot, to: Spot) {
  require a.matches_near(b, 1, from)
  claim if a.can_pass(from, to) returns in_a and b.can_pass(from, to) returns in_b { in_a == in_b }

  if to.is_within(1, from) {
    prove a.salt.matches_at(b.salt, Spot { x: from.x, y: to.y })
    prove a.salt.matches_at(b.salt, Spot { x: to.x, y: from.y })
  }
}
