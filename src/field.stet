// Something that soaks into the ground, seeps outward and fades, such as the mold's trail. It's
// kept for each cell, and cells are finer than the ground's squares so that veins can be thin.
part proofs/field

import ./grid { Grid, Spot }
import ./ground { Ground }

// A square is this many cells wide and high.
pub const square_size = 4

pub fn square_of(cell: Spot) -> Spot {
  Spot { x: cell.x.floor_div(square_size), y: cell.y.floor_div(square_size) }
}

pub fn first_cell_of(square: Spot) -> Spot {
  Spot { x: square.x * square_size, y: square.y * square_size }
}

// Returns a grid with a value for each cell of the ground.
pub fn cells_of<T: Plain>(ground: Ground, value: T) -> Grid<T> {
  grid.filled(ground.width() * square_size, ground.height() * square_size, value)
}

// Both are in 256ths. In each step, a cell gives `shared` of its level to each of the four beside
// it, and then keeps `kept` of what it has.
pub data Seepage { shared: Share, kept: u8 }
type Share = Int where 0 <= it <= 64

pub type Field { pub readonly levels: Grid<u16> }

pub fn Field.new(ground: Ground) -> Field { Field { levels: cells_of(ground, u16(0)) } }

pub spec fn Field.covers(self, ground: Ground) -> Bool {
  @levels.width == ground.width() * square_size
    and @levels.height() == ground.height() * square_size
}

// Returns the same field on ground that has grown.
pub fn Field.padded(self, ground: Ground) -> Field {
  Field { levels: @levels.padded(ground.width() * square_size, ground.height() * square_size, 0) }
}

pub fn Field.at(self, cell: Spot) -> u16 { @levels.at(cell) }

// A cell that's soaked through takes no more.
pub fn Field.add(edit self, cell: Spot, amount: u16) {
  @levels.set(cell, @at(cell).saturating_add(amount))
}

// Sets every cell of a square.
pub fn Field.fill(edit self, square: Spot, level: u16) {
  claim every cell: Spot {
    @levels.has(cell) == (old @levels).has(cell)
      and if @levels.has(cell) {
        @at(cell) == if square_of(cell) == square { level } else { (old self).at(cell) }
      }
  }

  claim every squares: Set<Spot> {
    if (old self).is_clean(squares) and not squares.has(square) { @is_clean(squares) }
  }

  for down in 0..square_size {
    for right in 0..square_size { @levels.set(first_cell_of(square).moved(right, down), level) }
  }
}

// Returns whether there's none of it anywhere on these squares.
pub spec fn Field.is_clean(self, squares: Set<Spot>) -> Bool {
  every cell: Spot {
    if @levels.has(cell) and squares.has(square_of(cell)) { @at(cell) == 0 }
  }
}

// Returns whether the two have the same levels on these squares, whatever they have elsewhere.
pub spec fn Field.matches(self, other: Field, squares: Set<Spot>) -> Bool {
  every cell: Spot {
    if squares.has(square_of(cell)) { @levels.matches_at(other.levels, cell) }
  }
}

// Returns whether no cell has more than it had in `before`, and any new cell has none.
pub spec fn Field.adds_nothing_to(self, before: Field) -> Bool {
  every cell: Spot {
    if @levels.has(cell) {
      @at(cell) <= if before.levels.has(cell) { before.at(cell) } else { 0 }
    }
  }
}

// Salt and the rim soak up whatever reaches them, so they have nothing to pass on.
fn Field.given_by(self, ground: Ground, cell: Spot) -> Int {
  if @levels.has(cell) and ground.is_open(square_of(cell)) { @at(cell) } else { 0 }
}

// Only the cells at its sides count. One at a corner could be across a diagonal line of salt.
fn Field.next_level(self, ground: Ground, seepage: Seepage, cell: Spot) -> u16 {
  claim every pen: Set<Spot> {
    if ground.is_pen(pen) and @is_clean(pen) and pen.has(square_of(cell)) { result == 0 }
  }

  if not ground.is_open(square_of(cell)) { return 0 }
  beside = @given_by(ground, cell.moved(-1, 0))
    + @given_by(ground, cell.moved(1, 0))
    + @given_by(ground, cell.moved(0, -1))
    + @given_by(ground, cell.moved(0, 1))
  mixed = Int(@at(cell)) * (256 - 4 * seepage.shared) + beside * seepage.shared
  u16(mixed * Int(seepage.kept) / (256 * 256))
}

// Returns the field one step later.
pub fn Field.seeped(self, ground: Ground, seepage: Seepage) -> Field {
  claim every cell: Spot {
    result.levels.has(cell) == @levels.has(cell)
      and if @levels.has(cell) { result.at(cell) == @next_level(ground, seepage, cell) }
  }

  // Nothing seeps into a pen.
  claim every pen: Set<Spot> {
    if ground.is_pen(pen) and @is_clean(pen) { result.is_clean(pen) }
  }

  Field {
    levels: grid.made_by(
      @levels.width,
      @levels.height(),
      cell => @next_level(ground, seepage, cell),
    ),
  }
}

// What's outside a pen makes no difference inside it, however much there is on either side.
pub proof fn nothing_seeps_across(
  a: Field,
  b: Field,
  ground: Ground,
  seepage: Seepage,
  pen: Set<Spot>,
) {
  require ground.is_pen(pen) and a.matches(b, pen)
  claim a.seeped(ground, seepage).matches(b.seeped(ground, seepage), pen)

  prove every cell: Spot {
    if pen.has(square_of(cell)) and a.levels.has(cell) {
      a.next_level(ground, seepage, cell) == b.next_level(ground, seepage, cell)
    }
  } by {
    next_levels_match(a, b, ground, seepage, pen, cell)
  }
}
