// The garden as its keeper sees it: the dish, and what they can do to it.
import ./dish { Dish }

const steps_per_tick = 2

pub type App { pub readonly dish: Dish }

// The size is in squares.
pub fn App.new(width: Size, height: Size, seed: Int) -> App {
  App { dish: Dish.new(width, height, seed) }
}

pub fn App.tick(edit self) {
  for _ in 0..steps_per_tick { @dish.step() }
}
