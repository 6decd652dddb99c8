// How a speck finds its way: it holds out three feelers, and turns by what they touch.
import math { tau }
import ./field
import ./grid { Spot }
import ./ground { Ground }

// A cell is this many points wide and high.
pub const cell_size = 256

// An exact place in the dish, counted in points from the top left.
pub data Point { x: Int, y: Int }

pub fn Point.cell(self) -> Spot {
  Spot { x: @x.floor_div(cell_size), y: @y.floor_div(cell_size) }
}

pub fn Point.square(self) -> Spot { field.square_of(@cell()) }

// A heading is in 256ths of a turn, clockwise from the right, so sums of headings wrap.
pub type Heading = u8

type Sine = Int where -cell_size <= it <= cell_size

const sines: List<Sine> = List.filled_by(256, heading => {
  (F64(cell_size) * (tau * F64(heading) / 256.0).sin()).round()
    .to_int_clamped(-cell_size, cell_size)
})

pub fn Point.toward(self, heading: Heading, distance: Int) -> Point {
  Point {
    x: @x + sines[heading +% 64] * distance / cell_size,
    y: @y + sines[heading] * distance / cell_size,
  }
}

// A feeler's length in points. It's at most two squares, since it's checked in two moves.
pub type Reach = Int where 0 <= it <= 2 * field.square_size * cell_size

pub type Touch = salt | rim | cell(Spot)

// Returns the cell at the tip of a feeler, or what stopped it on the way there.
pub fn touch(ground: Ground, from: Point, heading: Heading, reach: Reach) -> Touch {
  // A speck senses nothing that's more than two squares away, or beyond a line of salt.
  claim if result is :cell(tip) {
    (tip.x - from.cell().x).abs() <= 8 and (tip.y - from.cell().y).abs() <= 8
  }

  claim every pen: Set<Spot> {
    if result is :cell(tip) and ground.is_pen(pen) and pen.has(from.square()) {
      pen.has(field.square_of(tip))
    }
  }

  // It feels any salt that's under its middle or its tip, and none where there's none.
  claim if ground.has(from.square())
      and (ground.is_salted(from.toward(heading, reach / 2).square())
        or ground.is_salted(from.toward(heading, reach).square())) {
    result is :salt
  }

  claim if result is :salt and ground.has(from.square()) {
    any square: Spot {
      square.is_within(2, from.square()) and ground.is_salted(square)
    }
  }

  middle = from.toward(heading, reach / 2)
  tip = from.toward(heading, reach)
  if not ground.has(middle.square()) { return :rim }
  if not ground.can_pass(from.square(), middle.square()) { return :salt }
  if not ground.has(tip.square()) { return :rim }
  if not ground.can_pass(middle.square(), tip.square()) { return :salt }
  :cell(tip.cell())
}

pub proof fn touch_ignores_what_is_far(
  a: Ground,
  b: Ground,
  from: Point,
  heading: Heading,
  reach: Reach,
) {
  require a.matches_near(b, 2, from.square())
  claim if touch(a, from, heading, reach) returns in_a
      and touch(b, from, heading, reach) returns in_b {
    in_a == in_b
  }

  if from.toward(heading, reach / 2) returns middle {
    prove middle.square().is_within(1, from.square())
    ground.passing_ignores_what_is_far(a, b, from.square(), middle.square())
    if from.toward(heading, reach) returns tip {
      prove tip.square().is_within(2, from.square())
      ground.passing_ignores_what_is_far(a, b, middle.square(), tip.square())
    }
  }
}

// What a feeler reports: salt, or how tempting the place is.
pub type Feeling = salt | lure(Size)

pub data Feelings { left: Feeling, ahead: Feeling, right: Feeling }

pub fn Feelings.has_salt(self) -> Bool { @left is :salt or @ahead is :salt or @right is :salt }

pub type Turn = left | straight | right

spec fn Feelings.toward(self, turn: Turn) -> Feeling {
  match turn {
    :left => @left
    :straight => @ahead
    :right => @right
  }
}

// Returns which way to turn. `prefers_left` settles a tie between the sides.
pub fn Feelings.choose_turn(self, prefers_left: Bool) -> Turn {
  // A speck never heads for salt if it feels any other way, and never keeps straight on into it.
  claim if @toward(result) is :salt {
    result is not :straight and every turn: Turn { @toward(turn) is :salt }
  }

  // Salt on just one side turns it to the other, whatever lies ahead.
  claim if @left is :salt and @right is not :salt { result is :right }
  claim if @right is :salt and @left is not :salt { result is :left }

  // With no salt about, it takes the strongest lure.
  claim if not @has_salt() and @toward(result) is :lure(chosen) {
    every turn: Turn { @toward(turn) is :lure(other) and other <= chosen }
  }

  either_side: Turn = if prefers_left { :left } else { :right }
  match (@left, @right) {
    (:salt, :salt) => if @ahead is :salt { either_side } else { :straight }
    (:salt, :lure(_)) => :right
    (:lure(_), :salt) => :left
    (:lure(left), :lure(right)) => {
      if @ahead is :lure(ahead) and ahead >= max(left, right) { return :straight }
      if left == right { either_side } else if left > right { :left } else { :right }
    }
  }
}
