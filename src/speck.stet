// One speck of mold, and all that it decides. In each step it steers, advances, and then either
// eats or tires. Left to itself it follows trail and smell, and the four rules that depart from
// that each have a file in speck/.
part speck/roaming, speck/homing, speck/loops, speck/fright, nearness, proofs/speck

import random { Rng }
import ./field { Field }
import ./grid { Grid, Spot }
import ./ground { Ground }
import ./senses { Feeling, Feelings, Heading, Point, Reach, Touch, cell_size }

// A speck sets off to roam once in `roam_interval` steps.
pub table Temperament | reach: Reach | feeler_angle: Heading | turn_angle: Heading
    | roam_interval: Int {
  curious  | 11 * cell_size / 2 | 16 | 28 | 250
  restless | 5 * cell_size      | 21 | 32 | 90
  calm     | 7 * cell_size      | 20 | 24 | 600
}

pub fn Temperament.next(self) -> Temperament {
  Temperament.all[(Int(self) + 1) % Temperament.all.size]
}

const wobble = 3
const half_turn = 128

const faint_trail = 256

// A speck has all of this when it eats, or more if it's homing.
const full_vigor = 1536
type Vigor = Int where 0 <= it <= homing_vigor

// It keeps this many 256ths of its vigor in each step, and so loses half in about 80 steps.
const vigor_kept = 254

// A cell with this many specks turns away hungry ones, which keeps the mold from piling into a dot.
// One that's fresh enough from a meal pushes through, but leaves no trail there.
const full_cell = 4
const pushing_vigor = full_vigor / 4

// The most trail that a speck leaves in a step.
pub const strongest_trail = faint_trail + homing_vigor

pub type Speck {
  pub readonly at: Point,
  heading: Heading,
  vigor: Vigor = 0,
  last_meal: Spot? = none,

  // These count up, in steps.
  since_meal: Size = 0,
  since_salt: Size = salt_memory,

  // These count down the steps that each rule has left to run.
  roaming: Size = 0,
  homing: Size = 0,
  discouraged: Size = 0,  // by a loop
  fleeing: Size = 0,
}

// Returns a speck somewhere on the square, facing any way.
pub fn Speck.new(square: Spot, edit rng: Rng) -> Speck {
  claim result.at.square() == square

  side = field.square_size * cell_size
  at = Point { x: square.x * side + rng.below(side), y: square.y * side + rng.below(side) }
  Speck { at, heading: any_heading(edit rng) }
}

pub fn Speck.offspring(self, edit rng: Rng) -> Speck {
  Speck { at: @at, heading: any_heading(edit rng) }
}

fn any_heading(edit rng: Rng) -> Heading { Heading(rng.below(256)) }

// Returns a turn of up to `angle` to either side.
fn any_turn(angle: Int, edit rng: Rng) -> Heading { u8.wrap(rng.between(-angle, angle)) }

fn Speck.turn_back(edit self) { @heading +%= half_turn }

// `side` is -1 for the left feeler, 0 for the one ahead and 1 for the right.
spec fn Speck.feels_salt(self, ground: Ground, mood: Temperament, side: Int) -> Bool {
  senses.touch(ground, @at, u8.wrap(@heading + side * mood.feeler_angle), mood.reach) is :salt
}

// Returns whether going from one heading to the other is a sixteenth to a quarter turn clockwise,
// or six or seven sixteenths for a speck that's startled.
spec fn is_right_turn(from: Heading, to: Heading, is_startled: Bool) -> Bool {
  if is_startled { 96 <= to -% from <= 112 } else { 16 <= to -% from <= 64 }
}

// Feels ahead, and turns.
pub fn Speck.steer(
  edit self,
  mood: Temperament,
  ground: Ground,
  trail: Field,
  smell: Field,
  edit rng: Rng,
) {
  claim @at == old @at

  // Whatever the trail, the smell and chance, it turns away from salt that's on just one side, and
  // turns aside from salt that's ahead.
  spec is_left_salted = (old self).feels_salt(ground, mood, -1)
  spec is_ahead_salted = (old self).feels_salt(ground, mood, 0)
  spec is_right_salted = (old self).feels_salt(ground, mood, 1)
  spec is_startled = (old self).is_startled(is_left_salted or is_ahead_salted or is_right_salted)
  claim if is_left_salted and not is_right_salted {
    is_right_turn(old @heading, @heading, is_startled)
  }

  claim if is_right_salted and not is_left_salted {
    is_right_turn(@heading, old @heading, is_startled)
  }

  claim if is_ahead_salted {
    is_right_turn(old @heading, @heading, is_startled)
      or is_right_turn(@heading, old @heading, is_startled)
  }

  @turn(mood, @sense(mood, ground, trail, smell), edit rng)
}

// All that a speck knows of the dish when it steers.
data Sensed { feelings: Feelings, is_blocked: Bool }

fn Speck.sense(self, mood: Temperament, ground: Ground, trail: Field, smell: Field) -> Sensed {
  left = senses.touch(ground, @at, @heading -% mood.feeler_angle, mood.reach)
  ahead = senses.touch(ground, @at, @heading, mood.reach)
  right = senses.touch(ground, @at, @heading +% mood.feeler_angle, mood.reach)
  feelings = Feelings {
    left: @feel(left, trail, smell),
    ahead: @feel(ahead, trail, smell),
    right: @feel(right, trail, smell),
  }

  Sensed { feelings, is_blocked: ahead is :salt | :rim }
}

fn Speck.feel(self, touch: Touch, trail: Field, smell: Field) -> Feeling {
  match touch {
    :salt => :salt
    :cell(cell) if not @is_roaming() => :lure(Int(trail.at(cell)) + @lure_of_smell(smell.at(cell)))
    :cell(_) | :rim => :lure(0)
  }
}

// What a speck does about what it has sensed, besides turning.
type Reaction = flee | give_up_route | veer_off | carry_on | roam_by_chance

// More than one may apply, and the first wins.
fn Speck.reaction_to(self, sensed: Sensed) -> Reaction {
  // Fright comes first, or a speck that met a grain head on would leave its trail beside it.
  if @is_startled(sensed.feelings.has_salt()) { return :flee }

  // What's in the way comes next. It starts a new roam, even in a speck that's roaming already.
  if sensed.is_blocked and not @is_homing() { return :give_up_route }

  // A homing speck keeps its vigor, but still veers off, which draws the vein back from the salt.
  if sensed.feelings.ahead is :salt { return :veer_off }

  // Chance comes last, and never near salt, where its swerve could undo the turn away.
  if @is_roaming() or @is_homing() or sensed.feelings.has_salt() { return :carry_on }
  :roam_by_chance
}

fn Speck.turn_angle(self, mood: Temperament, reaction: Reaction) -> Heading {
  if reaction is :flee {
    startled_turn
  } else if @is_homing() {
    homing_turn
  } else {
    mood.turn_angle
  }
}

fn Speck.turn(edit self, mood: Temperament, sensed: Sensed, edit rng: Rng) {
  reaction = @reaction_to(sensed)
  angle = @turn_angle(mood, reaction)
  match sensed.feelings.choose_turn(rng.below(2) == 0) {
    :left => @heading -%= angle
    :straight => {}
    :right => @heading +%= angle
  }

  @heading +%= any_turn(wobble, edit rng)

  // The step is counted first, so that whatever the reaction starts gets its full time.
  @count_step(sensed.feelings.has_salt())
  match reaction {
    :flee => @flee()
    :give_up_route => @give_up_route(edit rng)
    :veer_off => @start_roaming(edit rng)
    :carry_on => {}
    :roam_by_chance => @roam_by_chance(mood, edit rng)
  }
}

// Moves a cell's length forward, if it can, and returns whether it found room there to leave a
// trail. `crowd` counts each cell's specks.
pub fn Speck.advance(edit self, ground: Ground, edit crowd: Grid<i32>, edit rng: Rng) -> Bool {
  // A speck never steps on salt, and stays on its own side of every line.
  claim if ground.is_open((old @at).square()) { ground.is_open(@at.square()) }
  claim every pen: Set<Spot> {
    if ground.is_pen(pen) and ground.is_open((old @at).square()) {
      pen.has(@at.square()) == pen.has((old @at).square())
    }
  }

  next = @at.toward(@heading, cell_size)
  if not ground.can_pass(@at.square(), next.square()) {
    @heading = any_heading(edit rng)
    @give_up_route(edit rng)
    return false
  }

  (from, to) = (@at.cell(), next.cell())
  has_room = to == from or crowd.at(to) < full_cell
  if not has_room and @vigor < pushing_vigor {
    @heading = any_heading(edit rng)
    return false
  }

  crowd.set(from, crowd.at(from) - 1)
  crowd.set(to, crowd.at(to) + 1)
  @at = next
  has_room
}

pub fn Speck.eat(edit self) {
  if @is_near_last_meal() { @return_to_same_flake() } else { @reach_new_flake() }
  @stop_fleeing()
  @last_meal = @at.square()
  @since_meal = 0
}

// The speck perks up and turns back the way it came, so it shuttles between flakes.
fn Speck.reach_new_flake(edit self) {
  @turn_back()
  @discouraged = 0
  if @has_come_by_detour() {
    @start_homing()
  } else {
    @stop_homing()
    @vigor = full_vigor
  }
}

// A speck keeps time in two ways. These counters run in every step.
fn Speck.count_step(edit self, feels_salt: Bool) {
  @since_salt = if feels_salt { 0 } else { @since_salt + 1 }
  if @is_roaming() { @roaming -= 1 }
  if @is_discouraged() { @discouraged -= 1 }
  if @is_fleeing() { @fleeing -= 1 }
}

// These run only in a step with no meal, so they stand still while the speck crosses a flake.
pub fn Speck.tire(edit self) {
  @since_meal += 1
  if @is_homing() { @homing -= 1 } else { @vigor = @vigor * vigor_kept / 256 }
}

// Returns how much trail the speck leaves in a step. It leaves up to ten times as much after a
// meal, which is all that makes a route between flakes outgrow one that leads nowhere.
pub fn Speck.trail_left(self) -> u16 {
  if @is_discouraged() or @is_fleeing() { return 0 }
  u16(faint_trail + @vigor_for_trail())
}
