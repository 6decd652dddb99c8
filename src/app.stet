// The garden as its keeper sees it: the dish, and what they can do to it.
import random { Rng }
import ./arrangement { Arrangement }
import ./dish { Dish }
import ./grid { Spot }
import ./layout { Layout }
import ./storage { OwnFile }

const steps_per_tick = 2

// How many squares the cursor goes in a long move.
const long_move = 5

// The most squares that a dish gains in all, beyond what the window can show.
const max_unseen_growth = 75_000

// How many squares fit across and down the window.
pub data Room { width: Extent, height: Extent }
pub type Extent = Size where it >= 1

fn Room.area(self) -> Int { @width * @height }

// One square's move along a row or a column, or none.
pub type Nudge = Int where -1 <= it <= 1

pub type Action =
  | move(Nudge, Nudge)
  | move_far(Nudge, Nudge)
  | drop_oat
  | mark_start
  | pour_salt
  | toggle_line
  | wipe
  | change_temperament
  | toggle_pause
  | grow_again
  | start_over

pub type App {
  pub readonly dish: Dish,
  pub readonly arrangement: Arrangement,
  pub readonly cursor: Spot,
  pub readonly is_paused: Bool = false,
  pub readonly is_drawing_line: Bool = false,  // The cursor pours salt wherever it goes.
  pub is_showing_help: Bool = false,
  pub file: OwnFile? = none,  // What was opened or last saved, where the next save goes.
  pub notice: Text? = none,   // It's shown until the next key.
  room: Room,
  first_area: Int,  // How many squares the dish had before it grew at all.
  seeds: Rng,
}
  claim @dish.ground.has(@cursor)
  claim if @is_drawing_line { not @dish.ground.is_open(@cursor) }

  // Only a wipe or starting over opens a line of salt. `apply` says which actions those are.
  claim every method except [apply, wipe, start_over] {
    @dish.ground.keeps_lines_of(old @dish.ground)
  }

  // Only time, growing again or starting over can put a speck, trail or smell anywhere.
  claim every method except [apply, tick, grow_again, start_over] {
    @dish.adds_nothing_to(old @dish)
  }

  // However many steps it takes, a dish only grows to within one limit of the size that it began
  // at.
  claim every method except [apply, start_over] {
    @first_area == old @first_area
      and (area_of(@dish) == area_of(old @dish) or is_within_limit(@dish, @first_area, @room))
  }

spec fn area_of(dish: Dish) -> Int { dish.ground.width() * dish.ground.height() }

spec fn is_within_limit(dish: Dish, first_area: Int, room: Room) -> Bool {
  area_of(dish) - first_area <= room.width * room.height + 75_000
}

pub fn App.new(room: Room, arrangement: Arrangement, seed: Int) -> App {
  claim result.first_area == area_of(result.dish)

  var seeds = random.new(seed)
  dish = new_dish(room, arrangement, edit seeds)
  cursor = middle_of(dish)
  App { dish, arrangement, cursor, room, first_area: room.area(), seeds }
}

// The dish grows before the mold is put down, so that a layout with no starts has mold all over.
pub fn App.opened(room: Room, items: Layout, file: OwnFile?, seed: Int) -> App {
  claim if room.width <= items.width and room.height <= items.height() {
    result.dish.has_layout(items)
  }

  claim result.dish.has_new_mold()
  claim result.first_area == items.width * items.height()
  claim is_within_limit(result.dish, result.first_area, room)

  var seeds = random.new(seed)
  var dish = Dish.from_layout(items, seeds.below(Int.max_value()))
  first_area = items.width * items.height()
  grow_to_fill(edit dish, first_area, room)
  dish.grow_again()
  cursor = middle_of(dish)

  // The scattered oats come after the bare dish.
  App { dish, arrangement: :bare, cursor, is_paused: true, file, room, first_area, seeds }
}

fn middle_of(dish: Dish) -> Spot {
  require dish.ground.width() >= 1 and dish.ground.height() >= 1

  Spot { x: dish.ground.width() / 2, y: dish.ground.height() / 2 }
}

fn new_dish(room: Room, arrangement: Arrangement, edit seeds: Rng) -> Dish {
  claim result.ground.width() == room.width and result.ground.height() == room.height

  var dish = Dish.new(room.width, room.height, seeds.below(Int.max_value()))
  arrangement.lay_out(edit dish, edit seeds)
  dish
}

// The dish grows to fill a larger window. It keeps its size in a smaller one, so that nothing is
// lost, until the garden is started over.
pub fn App.fit(edit self, room: Room) {
  claim @dish.ground.adds_only_thin_lines_to(old @dish.ground)
  claim every square: Spot {
    if (old @dish).ground.has(square) { @dish.matches_at(old @dish, square) }
  }

  if room == @room { return }
  @room = room
  grow_to_fill(edit @dish, @first_area, room)
}

// A layout of one row of 30,000 squares would grow to 660,000 in a usual window, and each key would
// then wait for seconds behind a tick. So a dish that long and thin keeps its size.
fn grow_to_fill(edit dish: Dish, first_area: Int, room: Room) {
  (width, height) = (dish.ground.width(), dish.ground.height())
  added = max(width, room.width) * max(height, room.height) - first_area
  if added <= room.area() + max_unseen_growth { dish.grow_to(room.width, room.height) }
}

// A claim can't edit a dish, so it calls this.
fn stepped(take dish: Dish) -> Dish {
  dish.step()
  dish
}

pub fn App.tick(edit self) {
  claim if old @is_paused { identical(self, old self) }
  claim @dish.keeps_pens_of(old @dish)
  claim @dish.has_layout_of(old @dish)

  // It does nothing but step the dish twice, so all of `Dish.step`'s claims cover it.
  claim if not old @is_paused {
    identical(self, App { ..old self, dish: stepped(stepped(old @dish)) })
  }

  if @is_paused { return }
  for _ in 0..steps_per_tick { @dish.step() }
}

// Returns whether a square is one of the first `count` that a move from `start` goes over.
spec fn is_on_way(square: Spot, start: Spot, right: Nudge, down: Nudge, count: Int) -> Bool {
  distance = max((square.x - start.x).abs(), (square.y - start.y).abs())
  distance <= count
    and square.x == start.x + distance * right
    and square.y == start.y + distance * down
}

// Returns whether an action may change a square.
spec fn App.touches(self, action: Action, square: Spot) -> Bool {
  match action {
    :move(right, down) => @is_drawing_line and is_on_way(square, @cursor, right, down, 1)
    :move_far(right, down) =>
      @is_drawing_line and is_on_way(square, @cursor, right, down, long_move)
    :drop_oat | :mark_start | :pour_salt | :toggle_line => square == @cursor
    :wipe => square.is_within(1, @cursor)
    :change_temperament | :toggle_pause => false
    :grow_again | :start_over => true
  }
}

// Returns whether the cursor went straight here from `start`, and left salt all of the way.
spec fn App.has_drawn_from(self, start: Spot, right: Nudge, down: Nudge) -> Bool {
  count = max((@cursor.x - start.x).abs(), (@cursor.y - start.y).abs())
  is_on_way(@cursor, start, right, down, count) and every square: Spot {
    if is_on_way(square, start, right, down, count) { not @dish.ground.is_open(square) }
  }
}

pub fn App.apply(edit self, action: Action) {
  claim if action is not :wipe | :start_over { @dish.ground.keeps_lines_of(old @dish.ground) }
  claim if action is not :grow_again | :start_over { @dish.adds_nothing_to(old @dish) }
  claim every square: Spot {
    (old self).touches(action, square) or @dish.matches_at(old @dish, square)
  }

  claim if action is :grow_again {
    @dish.has_layout_of(old @dish)
      and @dish.has_new_mold()
      and @dish.temperament == old @dish.temperament
      and identical(self, App { ..old self, dish: @dish, is_drawing_line: false })
  }

  // A new dish is never saved over the old one's file.
  claim if action is :start_over { @file is none } else { identical(@file, old @file) }

  // No key grows the dish, and only a new dish has a new limit on its growth.
  claim if action is :start_over {
    @first_area == area_of(@dish)
  } else {
    @first_area == old @first_area and area_of(@dish) == area_of(old @dish)
  }

  // A line that's being drawn has no gaps.
  claim if old @is_drawing_line and action is :move(right, down) | :move_far(right, down) {
    @is_drawing_line and @has_drawn_from(old @cursor, right, down)
  }

  match action {
    :move(right, down) => @move(right, down)
    :move_far(right, down) => @move_far(right, down)
    :drop_oat => @dish.drop_oat(@cursor)
    :mark_start => @dish.mark_start(@cursor)
    :pour_salt => @dish.pour_salt(@cursor)
    :toggle_line => @toggle_line()
    :wipe => @wipe()
    :change_temperament => @dish.temperament = @dish.temperament.next()
    :toggle_pause => @is_paused = not @is_paused
    :grow_again => @grow_again()
    :start_over => @start_over()
  }
}

// The cursor goes one square at a time, so that a line has no gaps.
fn App.move(edit self, right: Nudge, down: Nudge) {
  next = @cursor.moved(right, down)
  if not @dish.ground.has(next) { return }
  @cursor = next
  if @is_drawing_line { @dish.pour_salt(next) }
}

fn App.move_far(edit self, right: Nudge, down: Nudge) {
  claim every square: Spot {
    (old self).touches(:move_far(right, down), square) or @dish.matches_at(old @dish, square)
  }

  claim if old @is_drawing_line { @has_drawn_from(old @cursor, right, down) }

  for done in 0..long_move {
    invariant if @is_drawing_line { @has_drawn_from(old @cursor, right, down) }
    invariant is_on_way(@cursor, old @cursor, right, down, done)
    invariant every square: Spot {
      (old self).touches(:move_far(right, down), square) or @dish.matches_at(old @dish, square)
    }

    @move(right, down)
  }
}

fn App.toggle_line(edit self) {
  @is_drawing_line = not @is_drawing_line
  if @is_drawing_line { @dish.pour_salt(@cursor) }
}

// Wipes the cursor's square and the eight around it.
fn App.wipe(edit self) {
  @is_drawing_line = false
  for down in -1..=1 {
    for right in -1..=1 {
      square = @cursor.moved(right, down)
      if @dish.ground.has(square) { @dish.wipe(square) }
    }
  }
}

fn App.grow_again(edit self) {
  @is_drawing_line = false
  @dish.grow_again()
}

// A paused garden stays paused, so that it can be laid out before anything grows.
fn App.start_over(edit self) {
  @arrangement = @arrangement.next()
  temperament = @dish.temperament
  @dish = new_dish(@room, @arrangement, edit @seeds)
  @dish.temperament = temperament
  @first_area = @room.area()
  @file = none
  @cursor = middle_of(@dish)
  @is_drawing_line = false
}
