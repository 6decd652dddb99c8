// Nothing crosses a line of salt.
import ../dish { Dish, bites_per_flake, smell_of }
import ../field
import ../grid { Spot }
import ../speck { Temperament }
import ./dishes { Inner }
import ./measures { run, specks_where }
import ./squares { squares_of }

test "each side of a diagonal line keeps its own specks" {
  slope = each(1, -1)
  var dish = Dish.new(9, 9, 1)
  for x in 0..9 { dish.pour_salt(Spot { x, y: 4 + slope * (x - 4) }) }
  above = dish.specks.filter(speck => speck.at.square().y < 4 + slope * (speck.at.square().x - 4))
  expect above.size == 36 * 3 and dish.specks.size == 72 * 3
  for _ in 0..300 {
    dish.step()
    expect specks_where(dish, square => square.y < 4 + slope * (square.x - 4)) == above.size
  }
}

type Bend = Int where -1 <= it <= 1

// Returns a dish with a crooked line of salt from top to bottom, and the line's column in each row.
fn divided(seed: Int, first: Inner, bends: [Bend; 7]) -> (Dish, List<Int>) {
  var dish = Dish.new(10, 8, seed), line: List<Int> = [first]
  for y, bend in bends { line.push((line[y] + bend).clamp(1, 8)) }
  for y, x in line { dish.pour_salt(Spot { x, y }) }
  (dish, line)
}

test "with mold and oats on both sides of a crooked line, no speck changes sides" (
  seed: u32,
  mood: Temperament,
  first: Inner,
  bends: [Bend; 7],
) {
  (start, line) = divided(seed, first, bends)
  var dish = start
  dish.temperament = mood
  flakes = [Spot { x: line[1] - 1, y: 1 }, Spot { x: line[6] + 1, y: 6 }]
  for flake in flakes { dish.drop_oat(flake) }
  sides = dish.specks.map(speck => speck.at.square().x < line[speck.at.square().y])
  for _ in 0..60 {
    dish.step()
    expect dish.specks.map(speck => speck.at.square().x < line[speck.at.square().y]) == sides
  }

  expect flakes.all(flake => dish.oats.at(flake) < bites_per_flake)
}

test "a flake across a crooked line adds nothing to the smell of one on this side" (
  seed: u32,
  first: Inner,
  bends: [Bend; 7],
) {
  (start, line) = divided(seed, first, bends)
  var alone = start
  alone.drop_oat(Spot { x: line[1] - 1, y: 1 })
  var paired = copy alone
  paired.drop_oat(Spot { x: line[4] + 1, y: 4 })
  run(edit alone, 40)
  run(edit paired, 40)
  expect smell_of(alone) != smell_of(paired)
  for y, row in smell_of(alone).levels.rows {
    end = line[y / field.square_size] * field.square_size
    expect row[..end] == smell_of(paired).levels.rows[y][..end]
  }
}

test "a line that the rim closed stays unbroken when the dish grows" {
  var dish = Dish.new(6, 6, 1)
  end = each(3, 5)  // It meets the right rim, or the corner.
  for square in squares_of(dish.ground) {
    if square.y == square.x + end - 5 { dish.pour_salt(square) }
    if square.y < square.x + end - 5 { dish.wipe(square) }
  }

  dish.grow_to(10, 10)
  run(edit dish, 400)
  expect specks_where(dish, it => it.y < min(it.x + end - 5, end)) == 0
  expect specks_where(dish, it => it.y >= 6) > 0
}
