import math { tau }
import ./tests/squares { squares_of }

const floor = Ground.new(6, 6)
const turn_angle = Int(Temperament.curious.turn_angle)
const nothing = Field.new(floor)

// Returns a speck near the middle of the floor, facing right.
fn facing_right() -> Speck {
  Speck { at: Point { x: 10 * cell_size + 128, y: 12 * cell_size + 128 }, heading: 0 }
}

// Returns a trail that covers one row of cells.
fn trail_along(y: Int) -> Field {
  var trail = Field.new(floor)
  for x in 0..24 { trail.add(Spot { x, y }, u16.max_value()) }
  trail
}

// Returns how far a speck turns clockwise, on average over many tries.
fn usual_turn(start: Speck, ground: Ground, trail: Field, smell: Field = nothing) -> Int {
  var rng = random.new(1), total = 0
  for _ in 0..200 {
    var speck = start
    speck.steer(:curious, ground, trail, smell, edit rng)
    total += i8.wrap(speck.heading)
  }

  (total + 100).floor_div(200)
}

test "a speck turns toward the strongest trail ahead" {
  expect usual_turn(facing_right(), floor, trail_along(10)) == -turn_angle
  expect usual_turn(facing_right(), floor, trail_along(12)) == 0
  expect usual_turn(facing_right(), floor, trail_along(14)) == turn_angle
}

test "it ignores a trail that's out of reach, and any trail while it roams" {
  expect usual_turn(facing_right(), floor, trail_along(20)) == 0
  expect usual_turn(Speck { ..facing_right(), roaming: 5 }, floor, trail_along(14)) == 0
}

test "it follows the smell of oats" {
  expect usual_turn(facing_right(), floor, nothing, trail_along(14)) == turn_angle
}

test "it turns back at a new flake, and gains nothing from the same one again" {
  var speck = facing_right()
  speck.eat()
  expect speck.heading == half_turn and speck.vigor == full_vigor
  speck.tire()
  speck.eat()
  expect speck.heading == half_turn and speck.vigor < full_vigor
}

test "it turns back at the same flake once it has gone around a loop" {
  var speck = facing_right()
  speck.eat()
  for _ in 0..shortest_loop { speck.tire() }
  speck.eat()
  expect speck.heading == 0 and speck.vigor < full_vigor and speck.trail_left() == 0
}

test "its vigor lasts longer only after a long way that went past salt" {
  (since_meal, since_salt) = (each(40, 200), each(100, salt_memory))
  var speck = Speck { ..facing_right(), since_meal, since_salt }
  speck.eat()
  for _ in 0..200 { speck.tire() }
  expect (speck.vigor >= full_vigor) == (since_meal == 200 and since_salt == 100)
  for _ in 0..700 { speck.tire() }
  expect speck.vigor == 0
}

test "it leaves more trail after a meal, until that wears off" {
  var speck = facing_right()
  usual = speck.trail_left()
  speck.eat()
  expect speck.trail_left() == 7 * usual
  for _ in 0..500 { speck.tire() }
  expect speck.trail_left() == usual
}

test "it always turns from salt, even where the trail and the smell lead there" (
  mood: Temperament,
  seed: u32,
  roaming: u8,
) {
  var salted = floor, speck = Speck { ..facing_right(), roaming }, rng = random.new(seed)
  salted.set_salt(Spot { x: 3, y: 2 }, true)
  speck.steer(mood, salted, trail_along(10), trail_along(10), edit rng)
  expect mood.turn_angle - wobble <= speck.heading <= mood.turn_angle + wobble
}

test "salt startles a starving speck, unless it's used to salt" {
  (since_meal, since_salt) = (each(100, 2000), each(10, 200))
  var salted = floor
  var speck = Speck { ..facing_right(), since_meal, since_salt }
  var rng = random.new(1)
  salted.set_salt(Spot { x: 3, y: 2 }, true)
  speck.steer(:curious, salted, nothing, nothing, edit rng)
  is_startled = since_meal == 2000 and since_salt == 200
  expect (speck.heading > 64) == is_startled and (speck.trail_left() == 0) == is_startled
  for _ in 0..fleeing_steps { speck.steer(:curious, floor, nothing, nothing, edit rng) }
  expect speck.trail_left() == faint_trail
}

test "a meal ends a flight, and only a loop keeps the speck from leaving trail after it" {
  is_same_flake = each(false, true)
  var salted = floor, speck = facing_right(), rng = random.new(1)
  salted.set_salt(Spot { x: 3, y: 2 }, true)
  if is_same_flake { speck.last_meal = speck.at.square() }
  speck.since_meal = starving_steps
  speck.steer(:curious, salted, nothing, nothing, edit rng)
  expect speck.trail_left() == 0

  speck.eat()
  for step in 0..fleeing_steps {
    expect (speck.trail_left() == 0) == (is_same_flake and step < steps_after_loop)
    speck.steer(:curious, floor, nothing, nothing, edit rng)
  }
}

// Returns the place that's this far from `from`. It doesn't use the table that specks do.
fn point_toward(from: Point, heading: Int, distance: Int) -> Point {
  angle = tau * F64(heading) / 256.0
  Point {
    x: from.x + (F64(distance) * angle.cos()).round().to_int_clamped(-9999, 9999),
    y: from.y + (F64(distance) * angle.sin()).round().to_int_clamped(-9999, 9999),
  }
}

// Returns how far to the right of its old path a speck aims its next step, in points. One that's
// right beside a grain may still bump into it.
fn drift(start: Speck, mood: Temperament, ground: Ground, trail: Field) -> Int {
  var speck = start, rng = random.new(start.heading)
  speck.steer(mood, ground, trail, trail, edit rng)
  next = speck.at.toward(speck.heading, cell_size)
  rightward = point_toward(Point { x: 0, y: 0 }, start.heading + 64, 1000)
  ((next.x - start.at.x) * rightward.x + (next.y - start.at.y) * rightward.y) / 1000
}

// Specks round their sines, so a feeler can be a few points from where `point_toward` puts it.
fn squares_around(point: Point) -> Set<Spot> {
  Set.of(
    [(-8, -8), (8, -8), (-8, 8), (8, 8)].map(
      ((x, y)) => Point { x: point.x + x, y: point.y + y }.square()
    )
  )
}

test "facing any way, it turns from a grain on either side, though a trail leads there" {
  (mood, side, since_meal) = (each(Temperament.all), each(-1, 1), each(0, starving_steps))
  var tried = 0
  for heading in 0..256 {
    for i in 0..9 {
      at = Point { x: 2200 + i % 3 * 340, y: 2200 + i / 3 * 340 }
      angle = Int(mood.feeler_angle)
      tip = point_toward(at, heading + side * angle, mood.reach)
      other_tip = point_toward(at, heading - side * angle, mood.reach)
      var salted = floor, trail = nothing
      salted.set_salt(tip.square(), true)

      // The trail is everywhere but under the other feeler, which has to be clear of the grain.
      for square in squares_of(floor) { trail.fill(square, u16.max_value()) }
      trail.fill(other_tip.square(), 0)
      other_middle = point_toward(at, heading - side * angle, mood.reach / 2)
      if [at, other_middle, other_tip].any(point => squares_around(point).has(tip.square())) {
        continue
      }

      if squares_around(tip).size > 1 { continue }
      speck = Speck { at, heading: Heading(heading), since_meal }
      expect side * drift(speck, mood, salted, trail) < -100
      tried += 1
    }
  }

  expect tried > 800
}

test "it moves into the next cell unless that's full" {
  others = each(0..6)
  var speck = facing_right(), crowd = field.cells_of(floor, i32(0)), rng = random.new(1)
  (from, to) = (speck.at.cell(), speck.at.cell().moved(1, 0))
  crowd.set(from, 1)
  crowd.set(to, i32(others))
  has_moved = speck.advance(floor, edit crowd, edit rng)
  expect has_moved == (others < 4) and speck.at.cell() == if has_moved { to } else { from }
  expect crowd.at(from) == Int(not has_moved) and crowd.at(to) == others + Int(has_moved)
}

test "fresh from a meal, it pushes through a full cell without leaving a trail" {
  var speck = Speck { ..facing_right(), vigor: full_vigor }, rng = random.new(1)
  var crowd = field.cells_of(floor, i32(full_cell))
  expect not speck.advance(floor, edit crowd, edit rng)
  expect speck.at.cell() == facing_right().at.cell().moved(1, 0)
}
