// One speck of mold, and all that it decides.
part nearness, proofs/speck

import random { Rng }
import ./field { Field }
import ./grid { Grid, Spot }
import ./ground { Ground }
import ./senses { Feeling, Feelings, Heading, Point, Reach, Touch, cell_size }

// A speck sets off to roam once in `roam_interval` steps. Without roamers, the network would keep
// tightening until it was a single vein.
pub table Temperament | reach: Reach | feeler_angle: Heading | turn_angle: Heading
    | roam_interval: Int {
  curious  | 11 * cell_size / 2 | 16 | 28 | 250
  restless | 5 * cell_size      | 21 | 32 | 90
  calm     | 7 * cell_size      | 20 | 24 | 600
}

pub fn Temperament.next(self) -> Temperament {
  Temperament.all[(Int(self) + 1) % Temperament.all.size]
}

const wobble = 3
const half_turn = 128

// A cell with this many specks turns away hungry ones, which keeps the mold from piling into a dot.
// One that's fresh from a meal pushes through, but leaves no trail there.
const full_cell = 4

const faint_trail = 256

// A speck has all of this when it eats, or more after a detour, and loses half in about 80 steps.
const full_vigor = 1536
const homing_vigor = 2304
type Vigor = Int where 0 <= it <= homing_vigor

// The most trail that a speck leaves in a step.
pub const strongest_trail = faint_trail + homing_vigor

// A speck has come by a detour if it's gone this many steps without a meal, and remembers salt.
const long_way = 120
const salt_memory = 1000

// Such a speck is homing for this many steps, and turns gently, so that it's less easily led off
// into a loop.
const homing_steps = 400
const homing_turn = 19

// One that's back at its last flake after this many steps has gone around a loop.
const shortest_loop = 36

// It then leaves no trail for this many steps. Much longer, and calm mold can stall in a maze.
const steps_after_loop = 15

// Salt startles a starving speck, which turns most of the way around and flees. Otherwise veins
// would catch on scattered grains and gather there. One that has just felt salt is used to it, so
// it leaves a strewn part more easily than it came, and a dish that's strewn all over has veins.
const starving_steps = 1200
const used_to_salt_steps = 100
const startled_turn = 104
const fleeing_steps = 30

pub type Speck {
  pub readonly at: Point,
  heading: Heading,
  vigor: Vigor = 0,
  last_meal: Spot? = none,
  since_meal: Size = 0,  // This and `since_salt` count steps.
  since_salt: Size = salt_memory,
  roaming: Size = 0,      // It ignores trail and smell for this many more steps.
  discouraged: Size = 0,  // It leaves no trail for this many more steps.
  homing: Size = 0,       // It neither tires nor sets off to roam for this many more steps.
}

// Returns a speck somewhere on the square, facing any way.
pub fn Speck.new(square: Spot, edit rng: Rng) -> Speck {
  claim result.at.square() == square

  side = field.square_size * cell_size
  at = Point { x: square.x * side + rng.below(side), y: square.y * side + rng.below(side) }
  Speck { at, heading: any_heading(edit rng) }
}

pub fn Speck.offspring(self, edit rng: Rng) -> Speck {
  Speck { at: @at, heading: any_heading(edit rng) }
}

fn any_heading(edit rng: Rng) -> Heading { Heading(rng.below(256)) }

// Returns a turn of up to `angle` to either side.
fn any_turn(angle: Int, edit rng: Rng) -> Heading { u8.wrap(rng.between(-angle, angle)) }

// Returns whether the speck is still within smelling distance of its last meal.
fn Speck.is_near_last_meal(self) -> Bool {
  here = @at.square()
  @last_meal is some(meal) and max((here.x - meal.x).abs(), (here.y - meal.y).abs()) <= 4
}

fn Speck.feel(self, touch: Touch, trail: Field, smell: Field) -> Feeling {
  match touch {
    :salt => :salt
    :cell(cell) if @roaming == 0 => {
      // The flake that it has come from is less tempting, or it would only circle that one.
      by_smell = if @is_near_last_meal() { smell.at(cell) / 4 } else { smell.at(cell) }
      :lure(Int(trail.at(cell)) + by_smell)
    }
    :cell(_) | :rim => :lure(0)
  }
}

fn Speck.start_roaming(edit self, edit rng: Rng) { @roaming = rng.between(10, 30) }

// The speck has come to salt or the rim. It leaves the trail to look for a way around, and stops
// marking the way here as a way to food.
fn Speck.give_up_route(edit self, edit rng: Rng) {
  @vigor = 0
  @homing = 0
  @start_roaming(edit rng)
}

fn Speck.is_shy_of_salt(self) -> Bool {
  @since_meal >= starving_steps and @since_salt >= used_to_salt_steps
}

// `side` is -1 for the left feeler, 0 for the one ahead and 1 for the right.
spec fn Speck.feels_salt(self, ground: Ground, mood: Temperament, side: Int) -> Bool {
  senses.touch(ground, @at, u8.wrap(@heading + side * mood.feeler_angle), mood.reach) is :salt
}

// Returns whether going from one heading to the other is a sixteenth to a quarter turn clockwise,
// or six or seven sixteenths for a speck that's startled.
spec fn is_right_turn(from: Heading, to: Heading, is_startled: Bool) -> Bool {
  if is_startled { 96 <= to -% from <= 112 } else { 16 <= to -% from <= 64 }
}

// Feels ahead, and turns.
pub fn Speck.steer(
  edit self,
  mood: Temperament,
  ground: Ground,
  trail: Field,
  smell: Field,
  edit rng: Rng,
) {
  claim @at == old @at

  // Whatever the trail, the smell and chance, it turns away from salt that's on just one side, and
  // turns aside from salt that's ahead.
  spec is_left_salted = (old self).feels_salt(ground, mood, -1)
  spec is_right_salted = (old self).feels_salt(ground, mood, 1)
  spec is_shy = (old self).is_shy_of_salt()
  claim if is_left_salted and not is_right_salted { is_right_turn(old @heading, @heading, is_shy) }
  claim if is_right_salted and not is_left_salted { is_right_turn(@heading, old @heading, is_shy) }
  claim if (old self).feels_salt(ground, mood, 0) {
    is_right_turn(old @heading, @heading, is_shy) or is_right_turn(@heading, old @heading, is_shy)
  }

  @turn(mood, @sense(mood, ground, trail, smell), edit rng)
}

// All that a speck knows of the dish when it steers.
data Sensed { feelings: Feelings, is_blocked: Bool }

fn Speck.sense(self, mood: Temperament, ground: Ground, trail: Field, smell: Field) -> Sensed {
  left = senses.touch(ground, @at, @heading -% mood.feeler_angle, mood.reach)
  ahead = senses.touch(ground, @at, @heading, mood.reach)
  right = senses.touch(ground, @at, @heading +% mood.feeler_angle, mood.reach)
  feelings = Feelings {
    left: @feel(left, trail, smell),
    ahead: @feel(ahead, trail, smell),
    right: @feel(right, trail, smell),
  }

  Sensed { feelings, is_blocked: ahead is :salt | :rim }
}

fn Speck.turn(edit self, mood: Temperament, sensed: Sensed, edit rng: Rng) {
  feelings = sensed.feelings
  is_startled = feelings.has_salt() and @is_shy_of_salt()
  angle: Heading = if is_startled {
    startled_turn
  } else if @homing > 0 {
    homing_turn
  } else {
    mood.turn_angle
  }

  match feelings.choose_turn(rng.below(2) == 0) {
    :left => @heading -%= angle
    :straight => {}
    :right => @heading +%= angle
  }

  @heading +%= any_turn(wobble, edit rng)
  @since_salt = if feelings.has_salt() { 0 } else { @since_salt + 1 }
  if @discouraged > 0 { @discouraged -= 1 }
  if is_startled {
    @roaming = fleeing_steps
    @discouraged = fleeing_steps
  } else if sensed.is_blocked and @homing == 0 {
    @give_up_route(edit rng)
  } else if feelings.ahead is :salt {
    // A homing speck keeps its vigor, but still veers off, which draws the vein back from the salt.
    @start_roaming(edit rng)
  } else if @roaming > 0 {
    @roaming -= 1
  } else if @homing == 0 and not feelings.has_salt() and rng.below(mood.roam_interval) == 0 {
    @start_roaming(edit rng)
    @heading +%= any_turn(60, edit rng)
  }
}

// Moves a cell's length forward, if it can, and returns whether it found room there to leave a
// trail. `crowd` counts each cell's specks.
pub fn Speck.advance(edit self, ground: Ground, edit crowd: Grid<i32>, edit rng: Rng) -> Bool {
  // A speck never steps on salt, and stays on its own side of every line.
  claim if ground.is_open((old @at).square()) { ground.is_open(@at.square()) }
  claim every pen: Set<Spot> {
    if ground.is_pen(pen) and ground.is_open((old @at).square()) {
      pen.has(@at.square()) == pen.has((old @at).square())
    }
  }

  next = @at.toward(@heading, cell_size)
  if not ground.can_pass(@at.square(), next.square()) {
    @heading = any_heading(edit rng)
    @give_up_route(edit rng)
    return false
  }

  (from, to) = (@at.cell(), next.cell())
  has_room = to == from or crowd.at(to) < full_cell
  if not has_room and @vigor < full_vigor / 4 {
    @heading = any_heading(edit rng)
    return false
  }

  crowd.set(from, crowd.at(from) - 1)
  crowd.set(to, crowd.at(to) + 1)
  @at = next
  has_room
}

// At a new flake, the speck perks up and turns back the way it came, so it shuttles between flakes.
// After a detour it's homing too, or it would tire before it had marked the way back. A loop that
// only returns to the same flake earns it nothing, and it turns back in place of going around
// again.
pub fn Speck.eat(edit self) {
  if not @is_near_last_meal() {
    is_detour = @since_meal > long_way and @since_salt < salt_memory
    @vigor = if is_detour { homing_vigor } else { full_vigor }
    @homing = if is_detour { homing_steps } else { 0 }
    @discouraged = 0
    @heading +%= half_turn
  } else if @since_meal >= shortest_loop {
    if @homing == 0 { @discouraged = steps_after_loop }
    @heading +%= half_turn
  }

  @last_meal = @at.square()
  @since_meal = 0
}

pub fn Speck.tire(edit self) {
  @since_meal += 1
  if @homing > 0 { @homing -= 1 } else { @vigor = @vigor * 127 / 128 }
}

// Returns how much trail the speck leaves in a step. It leaves up to ten times as much after a
// meal, which is all that makes a route between flakes outgrow one that leads nowhere.
pub fn Speck.trail_left(self) -> u16 {
  if @discouraged > 0 { return 0 }
  u16(faint_trail + if @roaming > 0 { @vigor / 4 } else { @vigor })
}
