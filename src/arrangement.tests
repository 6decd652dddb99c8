fn laid_out(arrangement: Arrangement, width: Size, height: Size, seed: Int = 1) -> Dish {
  var dish = Dish.new(width, height, seed), rng = random.new(seed)
  arrangement.lay_out(edit dish, edit rng)
  dish
}

test "in a usual terminal, each has its flakes, and only the maze has salt" {
  dishes = Arrangement.all.map(arrangement => laid_out(arrangement, 40, 22))
  expect dishes.map(dish => dish.flake_count()) == [8, 9, 8, 0]
  expect dishes.map(dish => dish.layout.rows.sum(row => row.count(item => item is :flake)))
    == [8, 9, 8, 0]
  expect dishes.map(dish => 40 * 22 - dish.ground.open_count()) == [0, 0, 3 * 14, 0]
}

test "oats are scattered differently each time" {
  expect laid_out(:scatter, 40, 22, 1).oats != laid_out(:scatter, 40, 22, 2).oats
}

type Width = Int where 1 <= it <= 45
type Height = Int where 1 <= it <= 25

test "each fits a dish of any size, and no wall closes it off" (
  arrangement: Arrangement,
  width: Width,
  height: Height,
  seed: u8,
) {
  dish = laid_out(arrangement, width, height, seed)
  expect (dish.flake_count() == 0) == (arrangement is :bare)
  for x in 0..width { expect dish.ground.salt.rows.any(row => not row[x]) }
}
