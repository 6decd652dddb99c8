// The arrangements that starting over goes through. These only place oats and salt, and the mold
// finds its own routes.
import math { tau }
import random { Rng }
import ./dish { Dish }
import ./grid { Spot }

pub type Arrangement = scatter | ring | maze | bare

pub fn Arrangement.next(self) -> Arrangement {
  Arrangement.all[(Int(self) + 1) % Arrangement.all.size]
}

// Flakes are about this many squares apart, so a larger dish has more of them.
const spacing = 10

pub fn Arrangement.lay_out(self, edit dish: Dish, edit rng: Rng) {
  claim dish.ground.width() == old dish.ground.width()
    and dish.ground.height() == old dish.ground.height()

  match self {
    :scatter => scatter_oats(edit dish, edit rng)
    :ring => ring_of_oats(edit dish, edit rng)
    :maze => salt_maze(edit dish)
    :bare => {}
  }
}

// Divides the dish into plots, and drops a flake somewhere in the middle of each.
fn scatter_oats(edit dish: Dish, edit rng: Rng) {
  (width, height) = (dish.ground.width(), dish.ground.height())
  (across, down) = (max(width / spacing, 1), max(height / spacing, 1))
  for row in 0..down {
    for column in 0..across {
      x = width * (100 * column + rng.between(20, 80)) / (100 * across)
      y = height * (100 * row + rng.between(20, 80)) / (100 * down)
      dish.drop_oat(Spot { x, y })
    }
  }
}

fn ring_of_oats(edit dish: Dish, edit rng: Rng) {
  (width, height) = (dish.ground.width(), dish.ground.height())
  count = max(4 * (width + height) / (3 * spacing), 3)
  offset = rng.float()
  for i in 0..count {
    angle = tau * (F64(i) + offset) / F64(count)
    x = (F64(width) * (0.5 + 0.4 * angle.cos())).to_int() else panic("a cosine is finite")
    y = (F64(height) * (0.5 + 0.38 * angle.sin())).to_int() else panic("a sine is finite")
    dish.drop_oat(Spot { x, y })
  }

  dish.drop_oat(Spot { x: width / 2, y: height / 2 })
}

// Walls hang from the top and rise from the bottom in turn, with flakes in the lanes between them.
fn salt_maze(edit dish: Dish) {
  (width, height) = (dish.ground.width(), dish.ground.height())
  (lanes, flakes_per_lane) = (max(width / spacing, 1), max(height / spacing, 1))
  for lane in 0..lanes {
    for i in 0..flakes_per_lane {
      x = width * (2 * lane + 1) / (2 * lanes)
      dish.drop_oat(Spot { x, y: height * (2 * i + 1) / (2 * flakes_per_lane) })
    }
  }

  length = height * 2 / 3
  for wall in 1..lanes {
    top = if wall % 2 == 0 { 0 } else { height - length }
    for y in top..top + length { dish.pour_salt(Spot { x: width * wall / lanes, y }) }
  }
}
