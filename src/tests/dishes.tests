// Dishes that tests of several subjects begin with.
import ../dish { Dish }
import ../grid { Spot }
import ../speck { Temperament }

pub fn with_flakes(flakes: [Spot]) -> Dish {
  var dish = Dish.new(40, 22, 1)
  for flake in flakes { dish.drop_oat(flake) }
  dish
}

// Returns a dish in this mood. Each mood has its own shape of dish and its own seed.
pub fn shaped_for(mood: Temperament, first_seed: Int) -> Dish {
  (width, height) = match mood {
    :curious => (56, 16)
    :restless => (26, 32)
    :calm => (44, 24)
  }

  var dish = Dish.new(width, height, first_seed + Int(mood))
  dish.temperament = mood
  dish
}

pub const maze_flakes = [Spot { x: 3, y: 2 }, Spot { x: 36, y: 19 }]

pub fn drawn_maze() -> Dish {
  var dish = with_flakes(maze_flakes)
  for (x, top) in [(8, 0), (16, 6), (24, 0), (32, 6)] {
    for y in top..top + 16 { dish.pour_salt(Spot { x, y }) }
  }

  dish
}

// A row or a column that's near the top left, but off the rim.
pub type Inner = Int where 1 <= it <= 8
