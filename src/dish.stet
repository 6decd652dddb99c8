// The dish and everything in it. This module knows nothing about the screen.
import random { Rng }
import ./field { Field, Seepage }
import ./grid { Spot }
import ./ground { Ground }
import ./speck { Speck }

const specks_per_square = 3
const trail_seepage = Seepage { shared: 13, kept: 225 }

pub type Dish {
  pub readonly ground: Ground,
  pub readonly trail: Field,
  pub readonly specks: List<Speck>,
  rng: Rng,
}
  // No speck is ever on salt, or outside the rim.
  claim every speck in @specks { @ground.is_open(speck.at.square()) }

// Returns a dish of this many squares, with an even haze of specks.
pub fn Dish.new(width: Size, height: Size, seed: Int) -> Dish {
  floor = Ground.new(width, height)
  var rng = random.new(seed), specks = List<Speck>()
  for y in 0..height {
    for x in 0..width {
      for _ in 0..specks_per_square { specks.push(Speck.new(Spot { x, y }, edit rng)) }
    }
  }

  // Specks move in this order, which shouldn't favor any direction.
  rng.shuffle(edit specks)
  Dish { ground: floor, trail: Field.new(floor), specks, rng }
}

// Covers a square in salt, which kills whatever was there.
pub fn Dish.pour_salt(edit self, square: Spot) {
  claim not @ground.is_open(square)

  @specks.retain(speck => speck.at.square() != square)
  @trail.fill(square, 0)
  @ground.set_salt(square, true)
}

// Returns whether these squares have no speck and no trail.
spec fn Dish.is_sterile(self, squares: Set<Spot>) -> Bool {
  @trail.is_clean(squares) and every speck in @specks { not squares.has(speck.at.square()) }
}

// Lets a moment pass.
pub fn Dish.step(edit self) {
  // Nothing crosses an unbroken line of salt, and the mold never wears the line away.
  claim every pen: Set<Spot> {
    if (old @ground).is_pen(pen) and (old self).is_sterile(pen) { @is_sterile(pen) }
  }

  claim @ground == old @ground

  var crowd = field.cells_of(@ground, i32(0))
  for speck in @specks { crowd.set(speck.at.cell(), crowd.at(speck.at.cell()) + 1) }

  for edit speck in @specks {
    speck.steer(@ground, @trail, edit @rng)
    if speck.advance(@ground, edit crowd, edit @rng) {
      @trail.add(speck.at.cell(), speck.trail_left())
    }
  }

  @trail = @trail.seeped(@ground, trail_seepage)
}
