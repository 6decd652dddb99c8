// Loops: a way that only comes back to the same flake earns a speck nothing, so that it doesn't
// grow into a vein.
part of speck

// A flake counts as the same one within this many squares, which is about as far as it's smelled.
const same_flake_reach = 4

// That one's smell is divided by this, or the speck would do nothing but circle it.
const same_flake_smell_divisor = 4

// A speck that's back at it after this many steps has gone around a loop.
const shortest_loop = 36

// It then leaves no trail for this many steps. Much longer, and calm mold can stall in a maze.
const steps_after_loop = 15

fn Speck.is_near_last_meal(self) -> Bool {
  here = @at.square()
  @last_meal is some(meal)
    and max((here.x - meal.x).abs(), (here.y - meal.y).abs()) <= same_flake_reach
}

// Returns how tempting this much smell is.
fn Speck.lure_of_smell(self, level: u16) -> u16 {
  if @is_near_last_meal() { level / same_flake_smell_divisor } else { level }
}

// After a loop, the speck turns back in place of going around again. One that's homing still has a
// way back to mark, so it isn't discouraged.
fn Speck.return_to_same_flake(edit self) {
  if @since_meal < shortest_loop { return }
  @turn_back()
  if not @is_homing() { @discouraged = steps_after_loop }
}

fn Speck.is_discouraged(self) -> Bool { @discouraged > 0 }
