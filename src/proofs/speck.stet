// Steps on the way to the claims in nearness.stet.
part of speck

fn turned(take speck: Speck, mood: Temperament, sensed: Sensed, take rng: Rng) -> (Speck, Rng) {
  speck.turn(mood, sensed, edit rng)
  (speck, rng)
}

proof fn senses_match(speck: Speck, mood: Temperament, a: Surroundings, b: Surroundings) {
  require a.matches_near(b, speck.at.square())
  claim if speck.sense(mood, a.ground, a.trail, a.smell) returns in_a
      and speck.sense(mood, b.ground, b.trail, b.smell) returns in_b {
    in_a == in_b
  }

  senses.touch_ignores_what_is_far(
    a.ground,
    b.ground,
    speck.at,
    speck.heading -% mood.feeler_angle,
    mood.reach,
  )
  senses.touch_ignores_what_is_far(a.ground, b.ground, speck.at, speck.heading, mood.reach)
  senses.touch_ignores_what_is_far(
    a.ground,
    b.ground,
    speck.at,
    speck.heading +% mood.feeler_angle,
    mood.reach,
  )
}

proof fn senses_match_in_pen(
  speck: Speck,
  mood: Temperament,
  a: Surroundings,
  b: Surroundings,
  pen: Set<Spot>,
) {
  require a.ground == b.ground and a.ground.is_pen(pen) and pen.has(speck.at.square())
  require a.trail.matches(b.trail, pen) and a.smell.matches(b.smell, pen)
  claim if speck.sense(mood, a.ground, a.trail, a.smell) returns in_a
      and speck.sense(mood, b.ground, b.trail, b.smell) returns in_b {
    in_a == in_b
  }
}
