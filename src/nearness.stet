// The proofs that a speck acts only on what's near it. The program calls nothing here.
part of speck

// What a speck is handed when it steers.
pub data Surroundings { ground: Ground, trail: Field, smell: Field }

// Returns whether the two are the same within two squares of this one.
spec fn Surroundings.matches_near(self, other: Surroundings, middle: Spot) -> Bool {
  @ground.matches_near(other.ground, 2, middle) and every cell: Spot {
    if field.square_of(cell).is_within(2, middle) {
      @trail.levels.matches_at(other.trail.levels, cell)
        and @smell.levels.matches_at(other.smell.levels, cell)
    }
  }
}

// A claim can't edit a speck, so it calls this.
fn steered(
  take speck: Speck,
  mood: Temperament,
  around: Surroundings,
  take rng: Rng,
) -> (Speck, Rng) {
  claim identical(
    result,
    turned(
      old speck,
      mood,
      (old speck).sense(mood, around.ground, around.trail, around.smell),
      old rng,
    ),
  )

  speck.steer(mood, around.ground, around.trail, around.smell, edit rng)
  (speck, rng)
}

// With the same luck, a speck steers the same way whatever lies more than two squares off.
pub proof fn steering_ignores_what_is_far(
  speck: Speck,
  mood: Temperament,
  a: Surroundings,
  b: Surroundings,
  rng: Rng,
) {
  require a.matches_near(b, speck.at.square())
  claim if steered(speck, mood, a, rng) returns in_a and steered(speck, mood, b, rng) returns in_b {
    identical(in_a, in_b)
  }

  senses_match(speck, mood, a, b)
}

// Nor does the trail or smell across a line count, however near it is.
pub proof fn steering_ignores_what_is_across_a_line(
  speck: Speck,
  mood: Temperament,
  a: Surroundings,
  b: Surroundings,
  rng: Rng,
  pen: Set<Spot>,
) {
  require a.ground == b.ground and a.ground.is_pen(pen) and pen.has(speck.at.square())
  require a.trail.matches(b.trail, pen) and a.smell.matches(b.smell, pen)
  claim if steered(speck, mood, a, rng) returns in_a and steered(speck, mood, b, rng) returns in_b {
    identical(in_a, in_b)
  }

  senses_match_in_pen(speck, mood, a, b, pen)
}

fn advanced(
  take speck: Speck,
  ground: Ground,
  take crowd: Grid<i32>,
  take rng: Rng,
) -> (Speck, Bool, Rng) {
  has_room = speck.advance(ground, edit crowd, edit rng)
  (speck, has_room, rng)
}

// Its move depends only on the squares and the cells that are next to its own.
pub proof fn moving_ignores_what_is_far(
  speck: Speck,
  a: Ground,
  b: Ground,
  crowd_a: Grid<i32>,
  crowd_b: Grid<i32>,
  rng: Rng,
) {
  require a.matches_near(b, 1, speck.at.square())
  require every cell: Spot {
    if cell.is_within(1, speck.at.cell()) { crowd_a.matches_at(crowd_b, cell) }
  }

  claim if advanced(speck, a, crowd_a, rng) returns in_a
      and advanced(speck, b, crowd_b, rng) returns in_b {
    identical(in_a, in_b)
  }

  if speck.at.toward(speck.heading, cell_size) returns next {
    ground.passing_ignores_what_is_far(a, b, speck.at.square(), next.square())
  }
}
