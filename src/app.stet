// The garden as its keeper sees it: the dish, and what they can do to it.
import random { Rng }
import ./arrangement { Arrangement }
import ./dish { Dish }
import ./grid { Spot }

const steps_per_tick = 2

// How many squares the cursor goes in a long move.
const long_move = 5

// How many squares fit across and down the window.
pub data Room { width: Extent, height: Extent }
pub type Extent = Size where it >= 1

// One square's move along a row or a column, or none.
pub type Nudge = Int where -1 <= it <= 1

pub type Action =
  | move(Nudge, Nudge)
  | move_far(Nudge, Nudge)
  | drop_oat
  | pour_salt
  | toggle_line
  | wipe
  | change_temperament
  | toggle_pause
  | start_over

pub type App {
  pub readonly dish: Dish,
  pub readonly arrangement: Arrangement,
  pub readonly cursor: Spot,
  pub readonly is_paused: Bool = false,
  pub readonly is_drawing_line: Bool = false,  // The cursor pours salt wherever it goes.
  pub is_showing_help: Bool = false,
  room: Room,
  seeds: Rng,
}
  claim @dish.ground.has(@cursor)

  // Only a wipe or a new start opens a line of salt. `apply` says which actions those are.
  claim every method except [apply, wipe, start_over] {
    @dish.ground.keeps_lines_of(old @dish.ground)
  }

pub fn App.new(room: Room, arrangement: Arrangement, seed: Int) -> App {
  var seeds = random.new(seed)
  dish = new_dish(room, arrangement, edit seeds)
  App { dish, arrangement, cursor: middle_of(room), room, seeds }
}

fn middle_of(room: Room) -> Spot { Spot { x: room.width / 2, y: room.height / 2 } }

fn new_dish(room: Room, arrangement: Arrangement, edit seeds: Rng) -> Dish {
  claim result.ground.width() == room.width and result.ground.height() == room.height

  var dish = Dish.new(room.width, room.height, seeds.below(Int.max_value()))
  arrangement.lay_out(edit dish, edit seeds)
  dish
}

// The dish grows to fill a larger window. It keeps its size in a smaller one, so that nothing is
// lost, until the next start.
pub fn App.fit(edit self, room: Room) {
  if room == @room { return }
  @room = room
  @dish.grow_to(room.width, room.height)
}

// A claim can't edit a dish, so it calls this.
fn stepped(take dish: Dish) -> Dish {
  dish.step()
  dish
}

pub fn App.tick(edit self) {
  claim if old @is_paused { identical(self, old self) }
  claim @dish.keeps_pens_of(old @dish)

  // It does nothing but step the dish twice, so all of `Dish.step`'s claims cover it.
  claim if not old @is_paused {
    identical(self, App { ..old self, dish: stepped(stepped(old @dish)) })
  }

  if @is_paused { return }
  for _ in 0..steps_per_tick { @dish.step() }
}

pub fn App.apply(edit self, action: Action) {
  claim if action is not :wipe | :start_over { @dish.ground.keeps_lines_of(old @dish.ground) }

  match action {
    :move(right, down) => @move(right, down)
    :move_far(right, down) => for _ in 0..long_move { @move(right, down) }
    :drop_oat => @dish.drop_oat(@cursor)
    :pour_salt => @dish.pour_salt(@cursor)
    :toggle_line => @toggle_line()
    :wipe => @wipe()
    :change_temperament => @dish.temperament = @dish.temperament.next()
    :toggle_pause => @is_paused = not @is_paused
    :start_over => @start_over()
  }
}

// The cursor goes one square at a time, so that a line has no gaps.
fn App.move(edit self, right: Nudge, down: Nudge) {
  next = @cursor.moved(right, down)
  if not @dish.ground.has(next) { return }
  @cursor = next
  if @is_drawing_line { @dish.pour_salt(next) }
}

fn App.toggle_line(edit self) {
  @is_drawing_line = not @is_drawing_line
  if @is_drawing_line { @dish.pour_salt(@cursor) }
}

// Wipes the cursor's square and the eight around it.
fn App.wipe(edit self) {
  @is_drawing_line = false
  for down in -1..=1 {
    for right in -1..=1 {
      square = @cursor.moved(right, down)
      if @dish.ground.has(square) { @dish.wipe(square) }
    }
  }
}

// A paused garden stays paused, so that it can be laid out before anything grows.
fn App.start_over(edit self) {
  @arrangement = @arrangement.next()
  temperament = @dish.temperament
  @dish = new_dish(@room, @arrangement, edit @seeds)
  @dish.temperament = temperament
  @cursor = middle_of(@room)
  @is_drawing_line = false
}
