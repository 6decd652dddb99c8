// The dish and everything in it. This module knows nothing about the screen.
part proofs/dish

import random { Rng }
import ./crowding { Crowding, specks_per_square }
import ./field { Field, Seepage }
import ./grid { Grid, Spot }
import ./ground { Ground }
import ./layout { Item, Layout }
import ./sowing
import ./speck { Speck, Temperament, strongest_trail }

// While the dish is short of specks, each tries to split about this often. Most are in a vein, and
// find no room.
const steps_between_tries = 75

const trail_seepage = Seepage { shared: 13, kept: 225 }

// The smell of a flake carries for about five squares.
const smell_seepage = Seepage { shared: 51, kept: 254 }
const flake_smell = 20_000

// Each speck on a flake takes a bite in each step, so one on a busy route lasts several minutes.
pub const bites_per_flake = 120_000
pub type Bites = Int where 0 <= it <= bites_per_flake

pub type Dish {
  pub readonly layout: Layout,     // A flake stays in this once it's eaten.
  pub readonly ground: Ground,     // The layout's salt, which is all of it that a speck can feel.
  pub readonly oats: Grid<Bites>,  // What's left of the flake on each square.
  pub readonly trail: Field,
  smell: Field,
  pub readonly specks: List<Speck>,
  pub temperament: Temperament = :curious,
  rng: Rng,
}
  // No speck is ever on salt, or outside the rim.
  claim every speck in @specks { @ground.is_open(speck.at.square()) }
  claim @oats.width == @ground.width() and @oats.height() == @ground.height()
  claim @trail.covers(@ground) and @smell.covers(@ground)
  claim @layout.width == @ground.width() and @layout.height() == @ground.height()

  // The layout has just the ground's salt, and all that the mold can eat is in the layout.
  claim every square: Spot {
    if @ground.has(square) { (@layout.at(square) is :salt) == @ground.is_salted(square) }
  }

  claim every square: Spot {
    if @ground.has(square) and @oats.at(square) > 0 { @layout.at(square) is :flake }
  }

// Returns a dish of this many squares, with an even haze of specks.
pub fn Dish.new(width: Size, height: Size, seed: Int) -> Dish {
  claim result.ground.width() == width and result.ground.height() == height

  var dish = Dish.from_layout(grid.filled(width, height, Item.nothing), seed)
  dish.grow_again()
  dish
}

// Returns a dish that has no mold or oats until `grow_again` is called.
pub fn Dish.from_layout(items: Layout, seed: Int) -> Dish {
  claim result.has_layout(items)

  (width, height) = (items.width, items.height())
  floor = Ground.with_salt(grid.made_by(width, height, square => items.at(square) is :salt))
  Dish {
    layout: items,
    ground: floor,
    oats: grid.filled(width, height, Bites(0)),
    trail: Field.new(floor),
    smell: Field.new(floor),
    specks: [],
    rng: random.new(seed),
  }
}

pub spec fn Dish.has_layout(self, items: Layout) -> Bool {
  items.width == @layout.width and items.height() == @layout.height() and every square: Spot {
    if items.has(square) { items.at(square) == @layout.at(square) }
  }
}

pub spec fn Dish.has_layout_of(self, other: Dish) -> Bool {
  @ground == other.ground and @layout == other.layout
}

// Returns whether no speck, trail or smell has been added or moved since `before`.
pub spec fn Dish.adds_nothing_to(self, before: Dish) -> Bool {
  @trail.adds_nothing_to(before.trail)
    and @smell.adds_nothing_to(before.smell)
    and every speck: Speck { @specks.count_of(speck) <= before.specks.count_of(speck) }
}

// Returns whether a square has the same salt, oats, item, trail, smell and specks in both.
pub spec fn Dish.matches_at(self, other: Dish, square: Spot) -> Bool {
  @ground.is_open(square) == other.ground.is_open(square)
    and @oats.matches_at(other.oats, square)
    and @layout.matches_at(other.layout, square)
    and (every cell: Spot {
      if field.square_of(cell) == square {
        @trail.levels.matches_at(other.trail.levels, cell)
          and @smell.levels.matches_at(other.smell.levels, cell)
      }
    })
    and every speck: Speck {
      if speck.at.square() == square { @specks.count_of(speck) == other.specks.count_of(speck) }
    }
}

// Makes the dish at least this large. The new ground is empty until the mold spreads there.
pub fn Dish.grow_to(edit self, width: Size, height: Size) {
  claim @ground.keeps_lines_of(old @ground) and @ground.adds_only_thin_lines_to(old @ground)
  claim @adds_nothing_to(old self)
  claim every square: Spot {
    if (old @ground).has(square) { @matches_at(old self, square) }
  }

  @ground = @ground.grown(width, height)
  @layout = grid.made_by(@ground.width(), @ground.height(), square => {
    if @layout.has(square) { return @layout.at(square) }
    if @ground.is_open(square) { Item.nothing } else { Item.salt }
  })

  @oats = @oats.padded(@ground.width(), @ground.height(), 0)
  @trail = @trail.padded(@ground)
  @smell = @smell.padded(@ground)
}

// Puts a whole flake on a square. It does nothing on salt, so that it can't break a line.
pub fn Dish.drop_oat(edit self, square: Spot) {
  if not @ground.is_open(square) { return }
  @oats.set(square, bites_per_flake)
  @layout.set(square, :flake)
}

// Marks a square as a start, in place of any flake. It does nothing on salt either.
pub fn Dish.mark_start(edit self, square: Spot) {
  if not @ground.is_open(square) { return }
  @oats.set(square, 0)
  @layout.set(square, :start)
}

pub fn Dish.flake_count(self) -> Int { @oats.rows.sum(row => row.count(bites => bites > 0)) }

// Removes everything from a square.
pub fn Dish.wipe(edit self, square: Spot) {
  claim every speck in @specks { speck.at.square() != square }
  claim @adds_nothing_to(old self)
  claim every other: Spot {
    if other != square { @matches_at(old self, other) }
  }

  @specks.retain(speck => speck.at.square() != square)
  @oats.set(square, 0)
  @layout.set(square, :nothing)
  @trail.fill(square, 0)
  @smell.fill(square, 0)
  @ground.set_salt(square, false)
}

// Covers a square in salt, which kills whatever was there.
pub fn Dish.pour_salt(edit self, square: Spot) {
  claim not @ground.is_open(square)
  claim every other: Spot {
    if other != square { @matches_at(old self, other) }
  }

  claim @ground.keeps_lines_of(old @ground)
  claim @adds_nothing_to(old self)

  @wipe(square)
  @layout.set(square, :salt)
  @ground.set_salt(square, true)
}

spec fn Dish.has_no_mold(self, squares: Set<Spot>) -> Bool {
  @trail.is_clean(squares) and every speck in @specks { not squares.has(speck.at.square()) }
}

spec fn Dish.has_no_oats(self, squares: Set<Spot>) -> Bool {
  every square: Spot {
    if squares.has(square) and @oats.has(square) { @oats.at(square) == 0 }
  }
}

spec fn Dish.has_no_food(self, squares: Set<Spot>) -> Bool {
  @has_no_oats(squares) and @smell.is_clean(squares)
}

// This is what holds once the mold has been put down, and before any time has passed.
pub spec fn Dish.has_new_mold(self) -> Bool {
  sowing.is_sown(@specks, @layout, @ground)
    and every squares: Set<Spot> { @trail.is_clean(squares) }
}

// Clears the mold and the smell, makes every flake whole, and puts down new specks.
pub fn Dish.grow_again(edit self) {
  claim @has_layout_of(old self) and @temperament == old @temperament
  claim every squares: Set<Spot> { @trail.is_clean(squares) and @smell.is_clean(squares) }
  claim every square: Spot {
    if @ground.has(square) {
      @oats.at(square) == if @layout.at(square) is :flake { bites_per_flake } else { 0 }
    }
  }

  claim @has_new_mold()

  (width, height) = (@ground.width(), @ground.height())
  @oats = grid.made_by(width, height, square => {
    Bites(if @layout.at(square) is :flake { bites_per_flake } else { 0 })
  })

  @trail = Field.new(@ground)
  @smell = Field.new(@ground)
  @specks = sowing.first_specks(@layout, @ground, edit @rng)
}

// Returns whether every speck in `before` is still there, on the same side of the pen's line, and
// every new one is on a side that had mold. Specks keep their places in the list as time passes.
spec fn keep_sides(before: [Speck], after: [Speck], pen: Set<Spot>) -> Bool {
  after.size >= before.size
    and every i in 0..before.size {
      pen.has(after[i].at.square()) == pen.has(before[i].at.square())
    }
    and every child in after {
      any parent in before { pen.has(parent.at.square()) == pen.has(child.at.square()) }
    }
}

// Returns whether the only change to the oats is that flakes with a speck on them have shrunk.
spec fn is_eaten_by(specks: [Speck], before: Grid<Bites>, after: Grid<Bites>) -> Bool {
  after.width == before.width and after.height() == before.height() and every square: Spot {
    if before.has(square) and after.at(square) != before.at(square) {
      after.at(square) < before.at(square) and any speck in specks { speck.at.square() == square }
    }
  }
}

// Returns whether the only change to the trail is what specks could leave on their own cells.
spec fn is_marked_by(specks: [Speck], before: Field, after: Field) -> Bool {
  every cell: Spot {
    after.levels.has(cell) == before.levels.has(cell)
      and if before.levels.has(cell) {
        added = after.at(cell) - before.at(cell)
        0 <= added <= strongest_trail * specks.count(speck => speck.at.cell() == cell)
      }
  }
}

// Returns whether the only change to the smell is that each flake has soaked its own square.
spec fn is_scented_by(oats: Grid<Bites>, before: Field, after: Field) -> Bool {
  every cell: Spot {
    square = field.square_of(cell)
    after.levels.has(cell) == before.levels.has(cell)
      and if before.levels.has(cell) {
        after.at(cell)
          == if oats.has(square) and oats.at(square) > 0 { flake_smell } else { before.at(cell) }
      }
  }
}

// This is what holds however much time has passed since `before`. No line wears away, no speck
// crosses one, and no mold or smell gets into a pen that had none.
pub spec fn Dish.keeps_pens_of(self, before: Dish) -> Bool {
  @ground == before.ground and every pen: Set<Spot> {
    if @ground.is_pen(pen) {
      keep_sides(before.specks, @specks, pen)
        and (if before.has_no_mold(pen) { @has_no_mold(pen) })
        and (if before.has_no_food(pen) { @has_no_food(pen) })
    }
  }
}

// Lets a moment pass.
pub fn Dish.step(edit self) {
  claim @keeps_pens_of(old self)
  claim @has_layout_of(old self)

  // Trail starts only under specks, and smell only under flakes. From there they can only seep,
  // and `field.nothing_seeps_across` shows that seeping stops at a line.
  claim any marked: Field {
    is_marked_by(@specks, old @trail, marked) and @trail == marked.seeped(@ground, trail_seepage)
  }

  claim any scented: Field {
    is_scented_by(old @oats, old @smell, scented)
      and @smell == scented.seeped(@ground, smell_seepage)
  }

  // A flake is only eaten by a speck that's on it, and none appears by itself.
  claim is_eaten_by(@specks, old @oats, @oats)

  // A speck steers by the dish's own salt and mood, and then moves the way that it has steered.
  claim before Speck.steer(_, mood, floor, _, _, _) {
    mood == old @temperament and floor == old @ground
  }

  claim before Speck.advance(mover, _, _, _) {
    any Speck.steer(steered, _, _, _, _, _) returned _ { identical(steered, mover) }
  }

  @spread_smell()
  @move_specks()
  @feed_specks()
  @regrow()
  @trail = @trail.seeped(@ground, trail_seepage)
}

fn Dish.spread_smell(edit self) {
  claim any scented: Field {
    is_scented_by(@oats, old @smell, scented) and @smell == scented.seeped(@ground, smell_seepage)
  }

  claim every pen: Set<Spot> {
    if @ground.is_pen(pen) and @has_no_oats(pen) and (old @smell).is_clean(pen) {
      @smell.is_clean(pen)
    }
  }

  for y, row in @oats.rows {
    for x, bites in row {
      invariant is_scented_up_to(Spot { x, y }, @oats, old @smell, @smell)

      if bites > 0 { @smell.fill(Spot { x, y }, flake_smell) }
    }
  }

  @smell = @smell.seeped(@ground, smell_seepage)
}

fn Dish.move_specks(edit self) {
  claim is_marked_by(@specks, old @trail, @trail)
  claim @specks.size == old @specks.size
  claim every pen: Set<Spot> {
    if @ground.is_pen(pen) {
      every i, speck in @specks {
        pen.has(speck.at.square()) == pen.has((old @specks)[i].at.square())
      }
    }
  }

  claim every pen: Set<Spot> {
    if @ground.is_pen(pen) and (old self).has_no_mold(pen) { @has_no_mold(pen) }
  }

  var crowd = field.cells_of(@ground, i32(0))
  for speck in @specks { crowd.set(speck.at.cell(), crowd.at(speck.at.cell()) + 1) }

  for done, edit speck in @specks {
    invariant is_marked_by(@specks[..done], old @trail, @trail)

    speck.steer(@temperament, @ground, @trail, @smell, edit @rng)
    if speck.advance(@ground, edit crowd, edit @rng) {
      @trail.add(speck.at.cell(), speck.trail_left())
    }
  }
}

fn Dish.feed_specks(edit self) {
  claim @specks.size == old @specks.size
  claim every i in 0..@specks.size { @specks[i].at == (old @specks)[i].at }
  claim is_eaten_by(@specks, old @oats, @oats)

  for edit speck in @specks {
    square = speck.at.square()
    if @oats.at(square) > 0 {
      @oats.set(square, @oats.at(square) - 1)
      speck.eat()
    } else {
      speck.tire()
    }
  }
}

// Makes up for specks that were salted or wiped away. A new one splits off from an old one, right
// where that is, so the mold never springs up on the far side of a line. It needs room
// where it is, or one part of the dish would fill up solid with the specks that the rest had lost.
fn Dish.regrow(edit self) {
  claim (old @specks).is_prefix_of(@specks)
  claim every child in @specks {
    any parent in old @specks { parent.at == child.at }
  }

  claim every pen: Set<Spot> {
    if (old self).has_no_mold(pen) { @has_no_mold(pen) }
  }

  wanted = specks_per_square * @ground.open_count()
  if @specks.size >= wanted { return }

  var crowds = Crowding(@ground, @specks)
  for _ in 0..@specks.size.ceil_div(steps_between_tries) {
    if @specks.size >= wanted { return }
    parent = @specks[@rng.below(@specks.size)]
    if not crowds.has_room_at(@ground, parent.at.square()) { continue }
    crowds.add(parent.at.square())
    @specks.push(parent.offspring(edit @rng))
  }
}
