// What can be put on a square, or taken off it.
part of dish

// Puts a whole flake on a square. It does nothing on salt, so that it can't break a line.
pub fn Dish.drop_oat(edit self, square: Spot) {
  if not @ground.is_open(square) { return }
  @oats.set(square, bites_per_flake)
  @layout.set(square, :flake)
}

// Marks a square as a start, in place of any flake. It does nothing on salt either.
pub fn Dish.mark_start(edit self, square: Spot) {
  if not @ground.is_open(square) { return }
  @oats.set(square, 0)
  @layout.set(square, :start)
}

// Removes everything from a square.
pub fn Dish.wipe(edit self, square: Spot) {
  claim every speck in @specks { speck.at.square() != square }
  claim @adds_nothing_to(old self)
  claim every other: Spot {
    if other != square { @matches_at(old self, other) }
  }

  @specks.retain(speck => speck.at.square() != square)
  @oats.set(square, 0)
  @layout.set(square, :nothing)
  @trail.fill(square, 0)
  @smell.fill(square, 0)
  @ground.set_salt(square, false)
}

// Covers a square in salt, which kills whatever was there.
pub fn Dish.pour_salt(edit self, square: Spot) {
  claim not @ground.is_open(square)
  claim every other: Spot {
    if other != square { @matches_at(old self, other) }
  }

  claim @ground.keeps_lines_of(old @ground)
  claim @adds_nothing_to(old self)

  @wipe(square)
  @layout.set(square, :salt)
  @ground.set_salt(square, true)
}
