// One speck of mold, and all that it decides.
import random { Rng }
import ./field { Field }
import ./grid { Grid, Spot }
import ./ground { Ground }
import ./senses { Feeling, Feelings, Heading, Point, cell_size }

const reach = 11 * cell_size / 2
const feeler_angle = 16
const turn_angle = 28
const wobble = 3

// A speck sets off to roam once in this many steps. Without roamers, the network would keep
// tightening until it was a single vein.
const steps_between_roams = 250

// No speck joins a cell that has this many. It keeps the mold from piling into a dot, and makes a
// busy vein wider.
const full_cell = 4

// A speck ignores the trail for the next `roaming` steps.
pub type Speck { pub readonly at: Point, heading: Heading, roaming: Size = 0 }

// Returns a speck somewhere on the square, facing any way.
pub fn Speck.new(square: Spot, edit rng: Rng) -> Speck {
  claim result.at.square() == square

  side = field.square_size * cell_size
  at = Point { x: square.x * side + rng.below(side), y: square.y * side + rng.below(side) }
  Speck { at, heading: any_heading(edit rng) }
}

fn any_heading(edit rng: Rng) -> Heading { Heading(rng.below(256)) }

// Returns a turn of up to `angle` to either side.
fn any_turn(angle: Int, edit rng: Rng) -> Heading { u8.wrap(rng.between(-angle, angle)) }

fn Speck.feel(self, ground: Ground, trail: Field, heading: Heading) -> Feeling {
  match senses.touch(ground, @at, heading, reach) {
    :salt => :salt
    :rim => :lure(0)
    :cell(cell) => :lure(if @roaming > 0 { 0 } else { trail.at(cell) })
  }
}

fn Speck.start_roaming(edit self, edit rng: Rng) { @roaming = rng.between(10, 30) }

// Feels ahead, and turns.
pub fn Speck.steer(edit self, ground: Ground, trail: Field, edit rng: Rng) {
  claim @at == old @at

  feelings = Feelings {
    left: @feel(ground, trail, @heading -% feeler_angle),
    ahead: @feel(ground, trail, @heading),
    right: @feel(ground, trail, @heading +% feeler_angle),
  }

  match feelings.choose_turn(rng.below(2) == 0) {
    :left => @heading -%= turn_angle
    :straight => {}
    :right => @heading +%= turn_angle
  }

  @heading +%= any_turn(wobble, edit rng)
  if feelings.ahead is :salt {
    // The trail has led to a dead end, so the speck looks for a way around.
    @start_roaming(edit rng)
  } else if @roaming > 0 {
    @roaming -= 1
  } else if not feelings.has_salt() and rng.below(steps_between_roams) == 0 {
    @start_roaming(edit rng)
    @heading +%= any_turn(60, edit rng)
  }
}

// Moves a cell's length forward, and returns whether it could. `crowd` counts each cell's specks.
pub fn Speck.advance(edit self, ground: Ground, edit crowd: Grid<i32>, edit rng: Rng) -> Bool {
  // A speck never steps on salt, and stays on its own side of every line.
  claim if ground.is_open((old @at).square()) { ground.is_open(@at.square()) }
  claim every pen: Set<Spot> {
    if ground.is_pen(pen) and ground.is_open((old @at).square()) {
      pen.has(@at.square()) == pen.has((old @at).square())
    }
  }

  next = @at.toward(@heading, cell_size)
  if not ground.can_pass(@at.square(), next.square()) {
    @heading = any_heading(edit rng)
    @start_roaming(edit rng)
    return false
  }

  (from, to) = (@at.cell(), next.cell())
  if to != from and crowd.at(to) >= full_cell {
    @heading = any_heading(edit rng)
    return false
  }

  crowd.set(from, crowd.at(from) - 1)
  crowd.set(to, crowd.at(to) + 1)
  @at = next
  true
}

// How much trail the speck leaves in a step.
pub fn Speck.trail_left(self) -> u16 { 256 }
