// The dish and everything in it: how it's made, enlarged and given new mold. What a touch does to
// it, and what time does, each have a file in dish/. This module knows nothing about the screen.
part dish/touch, dish/time, proofs/dish

import random { Rng }
import ./crowding { Crowding, specks_per_square }
import ./field { Field, Seepage }
import ./grid { Grid, Spot }
import ./ground { Ground }
import ./layout { Item, Layout }
import ./sowing
import ./speck { Speck, Temperament, strongest_trail }

// Each speck on a flake takes a bite in each step, so one on a busy route lasts several minutes.
pub const bites_per_flake = 120_000
pub type Bites = Int where 0 <= it <= bites_per_flake

pub type Dish {
  pub readonly layout: Layout,     // A flake stays in this once it's eaten.
  pub readonly ground: Ground,     // The layout's salt alone, so that no speck can sense the rest.
  pub readonly oats: Grid<Bites>,  // What's left of the flake on each square.
  pub readonly trail: Field,
  smell: Field,
  pub readonly specks: List<Speck>,
  pub temperament: Temperament = :curious,
  rng: Rng,
}
  // No speck is ever on salt, or outside the rim.
  claim every speck in @specks { @ground.is_open(speck.at.square()) }
  claim @oats.width == @ground.width() and @oats.height() == @ground.height()
  claim @trail.covers(@ground) and @smell.covers(@ground)
  claim @layout.width == @ground.width() and @layout.height() == @ground.height()

  // The layout has just the ground's salt, and all that the mold can eat is in the layout.
  claim every square: Spot {
    if @ground.has(square) { (@layout.at(square) is :salt) == @ground.is_salted(square) }
  }

  claim every square: Spot {
    if @ground.has(square) and @oats.at(square) > 0 { @layout.at(square) is :flake }
  }

// Returns a dish of this many squares, with an even haze of specks.
pub fn Dish.new(width: Size, height: Size, seed: Int) -> Dish {
  claim result.ground.width() == width and result.ground.height() == height

  var dish = Dish.from_layout(grid.filled(width, height, Item.nothing), seed)
  dish.grow_again()
  dish
}

// Returns a dish that has no mold or oats until `grow_again` is called.
pub fn Dish.from_layout(items: Layout, seed: Int) -> Dish {
  claim result.has_layout(items)

  (width, height) = (items.width, items.height())
  floor = Ground.with_salt(grid.made_by(width, height, square => items.at(square) is :salt))
  Dish {
    layout: items,
    ground: floor,
    oats: grid.filled(width, height, Bites(0)),
    trail: Field.new(floor),
    smell: Field.new(floor),
    specks: [],
    rng: random.new(seed),
  }
}

pub fn Dish.flake_count(self) -> Int { @oats.rows.sum(row => row.count(bites => bites > 0)) }

pub spec fn Dish.has_layout(self, items: Layout) -> Bool {
  items.width == @layout.width and items.height() == @layout.height() and every square: Spot {
    if items.has(square) { items.at(square) == @layout.at(square) }
  }
}

pub spec fn Dish.has_layout_of(self, other: Dish) -> Bool {
  @ground == other.ground and @layout == other.layout
}

// Returns whether no speck, trail or smell has been added or moved since `before`.
pub spec fn Dish.adds_nothing_to(self, before: Dish) -> Bool {
  @trail.adds_nothing_to(before.trail)
    and @smell.adds_nothing_to(before.smell)
    and every speck: Speck { @specks.count_of(speck) <= before.specks.count_of(speck) }
}

// Returns whether a square has the same salt, oats, item, trail, smell and specks in both.
pub spec fn Dish.matches_at(self, other: Dish, square: Spot) -> Bool {
  @ground.is_open(square) == other.ground.is_open(square)
    and @oats.matches_at(other.oats, square)
    and @layout.matches_at(other.layout, square)
    and (every cell: Spot {
      if field.square_of(cell) == square {
        @trail.levels.matches_at(other.trail.levels, cell)
          and @smell.levels.matches_at(other.smell.levels, cell)
      }
    })
    and every speck: Speck {
      if speck.at.square() == square { @specks.count_of(speck) == other.specks.count_of(speck) }
    }
}

// Makes the dish at least this large. The new ground is empty until the mold spreads there.
pub fn Dish.grow_to(edit self, width: Size, height: Size) {
  claim @ground.keeps_lines_of(old @ground) and @ground.adds_only_thin_lines_to(old @ground)
  claim @adds_nothing_to(old self)
  claim every square: Spot {
    if (old @ground).has(square) { @matches_at(old self, square) }
  }

  @ground = @ground.grown(width, height)
  @layout = grid.made_by(@ground.width(), @ground.height(), square => {
    if @layout.has(square) { return @layout.at(square) }
    if @ground.is_open(square) { Item.nothing } else { Item.salt }
  })

  @oats = @oats.padded(@ground.width(), @ground.height(), 0)
  @trail = @trail.padded(@ground)
  @smell = @smell.padded(@ground)
}

// This is what holds once the mold has been put down, and before any time has passed.
pub spec fn Dish.has_new_mold(self) -> Bool {
  sowing.is_sown(@specks, @layout, @ground)
    and every squares: Set<Spot> { @trail.is_clean(squares) }
}

// Clears the mold and the smell, makes every flake whole, and puts down new specks.
pub fn Dish.grow_again(edit self) {
  claim @has_layout_of(old self) and @temperament == old @temperament
  claim every squares: Set<Spot> { @trail.is_clean(squares) and @smell.is_clean(squares) }
  claim every square: Spot {
    if @ground.has(square) {
      @oats.at(square) == if @layout.at(square) is :flake { bites_per_flake } else { 0 }
    }
  }

  claim @has_new_mold()

  (width, height) = (@ground.width(), @ground.height())
  @oats = grid.made_by(width, height, square => {
    Bites(if @layout.at(square) is :flake { bites_per_flake } else { 0 })
  })

  @trail = Field.new(@ground)
  @smell = Field.new(@ground)
  @specks = sowing.first_specks(@layout, @ground, edit @rng)
}
