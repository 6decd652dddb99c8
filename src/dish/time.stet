// What happens in the dish as time passes.
part of dish

// While the dish is short of specks, each tries to split about this often. Most are in a vein, and
// find no room.
const steps_between_tries = 75

const trail_seepage = Seepage { shared: 13, kept: 225 }

// The smell of a flake carries for about five squares.
const smell_seepage = Seepage { shared: 51, kept: 254 }
const flake_smell = 20_000

spec fn Dish.has_no_mold(self, squares: Set<Spot>) -> Bool {
  @trail.is_clean(squares) and every speck in @specks { not squares.has(speck.at.square()) }
}

spec fn Dish.has_no_oats(self, squares: Set<Spot>) -> Bool {
  every square: Spot {
    if squares.has(square) and @oats.has(square) { @oats.at(square) == 0 }
  }
}

spec fn Dish.has_no_food(self, squares: Set<Spot>) -> Bool {
  @has_no_oats(squares) and @smell.is_clean(squares)
}

// Returns whether every speck in `before` is still there, on the same side of the pen's line, and
// every new one is on a side that had mold. Specks keep their places in the list as time passes.
spec fn keep_sides(before: [Speck], after: [Speck], pen: Set<Spot>) -> Bool {
  after.size >= before.size
    and every i in 0..before.size {
      pen.has(after[i].at.square()) == pen.has(before[i].at.square())
    }
    and every child in after {
      any parent in before { pen.has(parent.at.square()) == pen.has(child.at.square()) }
    }
}

// Returns whether the only change to the oats is that flakes with a speck on them have shrunk.
spec fn is_eaten_by(specks: [Speck], before: Grid<Bites>, after: Grid<Bites>) -> Bool {
  after.width == before.width and after.height() == before.height() and every square: Spot {
    if before.has(square) and after.at(square) != before.at(square) {
      after.at(square) < before.at(square) and any speck in specks { speck.at.square() == square }
    }
  }
}

// Returns whether the only change to the trail is what specks could leave on their own cells.
spec fn is_marked_by(specks: [Speck], before: Field, after: Field) -> Bool {
  every cell: Spot {
    after.levels.has(cell) == before.levels.has(cell)
      and if before.levels.has(cell) {
        added = after.at(cell) - before.at(cell)
        0 <= added <= strongest_trail * specks.count(speck => speck.at.cell() == cell)
      }
  }
}

// Returns whether the only change to the smell is that each flake has soaked its own square.
spec fn is_scented_by(oats: Grid<Bites>, before: Field, after: Field) -> Bool {
  every cell: Spot {
    square = field.square_of(cell)
    after.levels.has(cell) == before.levels.has(cell)
      and if before.levels.has(cell) {
        after.at(cell)
          == if oats.has(square) and oats.at(square) > 0 { flake_smell } else { before.at(cell) }
      }
  }
}

// This is what holds however much time has passed since `before`. No line wears away, no speck
// crosses one, and no mold or smell gets into a pen that had none.
pub spec fn Dish.keeps_pens_of(self, before: Dish) -> Bool {
  @ground == before.ground and every pen: Set<Spot> {
    if @ground.is_pen(pen) {
      keep_sides(before.specks, @specks, pen)
        and (if before.has_no_mold(pen) { @has_no_mold(pen) })
        and (if before.has_no_food(pen) { @has_no_food(pen) })
    }
  }
}

// Lets a moment pass.
pub fn Dish.step(edit self) {
  claim @keeps_pens_of(old self)
  claim @has_layout_of(old self)

  // Trail starts only under specks, and smell only under flakes. From there they can only seep,
  // and `field.nothing_seeps_across` shows that seeping stops at a line.
  claim any marked: Field {
    is_marked_by(@specks, old @trail, marked) and @trail == marked.seeped(@ground, trail_seepage)
  }

  claim any scented: Field {
    is_scented_by(old @oats, old @smell, scented)
      and @smell == scented.seeped(@ground, smell_seepage)
  }

  // A flake is only eaten by a speck that's on it, and none appears by itself.
  claim is_eaten_by(@specks, old @oats, @oats)

  // A speck steers by the dish's own salt and mood, and then moves the way that it has steered.
  claim before Speck.steer(_, mood, floor, _, _, _) {
    mood == old @temperament and floor == old @ground
  }

  claim before Speck.advance(mover, _, _, _) {
    any Speck.steer(steered, _, _, _, _, _) returned _ { identical(steered, mover) }
  }

  @spread_smell()
  @move_specks()
  @feed_specks()
  @regrow()
  @trail = @trail.seeped(@ground, trail_seepage)
}

fn Dish.spread_smell(edit self) {
  claim any scented: Field {
    is_scented_by(@oats, old @smell, scented) and @smell == scented.seeped(@ground, smell_seepage)
  }

  claim every pen: Set<Spot> {
    if @ground.is_pen(pen) and @has_no_oats(pen) and (old @smell).is_clean(pen) {
      @smell.is_clean(pen)
    }
  }

  for y, row in @oats.rows {
    for x, bites in row {
      invariant is_scented_up_to(Spot { x, y }, @oats, old @smell, @smell)

      if bites > 0 { @smell.fill(Spot { x, y }, flake_smell) }
    }
  }

  @smell = @smell.seeped(@ground, smell_seepage)
}

fn Dish.move_specks(edit self) {
  claim is_marked_by(@specks, old @trail, @trail)
  claim @specks.size == old @specks.size
  claim every pen: Set<Spot> {
    if @ground.is_pen(pen) {
      every i, speck in @specks {
        pen.has(speck.at.square()) == pen.has((old @specks)[i].at.square())
      }
    }
  }

  claim every pen: Set<Spot> {
    if @ground.is_pen(pen) and (old self).has_no_mold(pen) { @has_no_mold(pen) }
  }

  var crowd = field.cells_of(@ground, i32(0))
  for speck in @specks { crowd.set(speck.at.cell(), crowd.at(speck.at.cell()) + 1) }

  for done, edit speck in @specks {
    invariant is_marked_by(@specks[..done], old @trail, @trail)

    speck.steer(@temperament, @ground, @trail, @smell, edit @rng)
    if speck.advance(@ground, edit crowd, edit @rng) {
      @trail.add(speck.at.cell(), speck.trail_left())
    }
  }
}

fn Dish.feed_specks(edit self) {
  claim @specks.size == old @specks.size
  claim every i in 0..@specks.size { @specks[i].at == (old @specks)[i].at }
  claim is_eaten_by(@specks, old @oats, @oats)

  for edit speck in @specks {
    square = speck.at.square()
    if @oats.at(square) > 0 {
      @oats.set(square, @oats.at(square) - 1)
      speck.eat()
    } else {
      speck.tire()
    }
  }
}

// Makes up for specks that were salted or wiped away. A new one splits off from an old one, right
// where that is, so the mold never springs up on the far side of a line. It needs room
// where it is, or one part of the dish would fill up solid with the specks that the rest had lost.
fn Dish.regrow(edit self) {
  claim (old @specks).is_prefix_of(@specks)
  claim every child in @specks {
    any parent in old @specks { parent.at == child.at }
  }

  claim every pen: Set<Spot> {
    if (old self).has_no_mold(pen) { @has_no_mold(pen) }
  }

  wanted = specks_per_square * @ground.open_count()
  if @specks.size >= wanted { return }

  var crowds = Crowding(@ground, @specks)
  for _ in 0..@specks.size.ceil_div(steps_between_tries) {
    if @specks.size >= wanted { return }
    parent = @specks[@rng.below(@specks.size)]
    if not crowds.has_room_at(@ground, parent.at.square()) { continue }
    crowds.add(parent.at.square())
    @specks.push(parent.offspring(edit @rng))
  }
}
