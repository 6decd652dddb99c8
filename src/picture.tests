import colors { ColorSupport }
import extra/tui { Color }

const nowhere = Spot { x: -1, y: -1 }

fn picture_of(dish: Dish, cursor: Spot = nowhere, support: ColorSupport = :true_color) -> Frame {
  var frame = Frame.new((dish.ground.width() * 2, dish.ground.height()))
  draw(edit frame, dish, cursor, palette.for_terminal(support))
  frame
}

// Returns the background of each character.
fn backgrounds(frame: Frame) -> List<Color> {
  frame.runs().flat_map(row => {
    row.flat_map(run => List.filled(run.text.char_count(), run.style.background))
  })
}

test "salt and oats are drawn where they lie" {
  var dish = Dish.new(3, 2, 1)
  dish.pour_salt(Spot { x: 2, y: 0 })
  dish.pour_salt(Spot { x: 1, y: 1 })
  dish.drop_oat(Spot { x: 0, y: 0 })
  expect picture_of(dish).text().lines() == ["()  ::", "  ::"]
}

expect [bites_per_flake, bites_per_flake / 2, 1].map(bites => flake_text(Bites(bites)))
  == ["()", "oo", "°°"]

test "a new dish is dark, and then bright veins stand out from the dark" {
  support = each(ColorSupport.true_color, ColorSupport.ansi256)
  :colors(shades) = palette.for_terminal(support).mold else panic("it has colors")
  var dish = Dish.new(40, 22, 1)
  expect backgrounds(picture_of(dish, support: support)) == List.filled(80 * 22, shades[0])
  for _ in 0..200 { dish.step() }
  shown = backgrounds(picture_of(dish, support: support))
  expect shown.count(color => shades[..2].has(color)) > shown.size / 2
  expect shown.count(color => shades[shades.size * 3 / 7..].has(color)) > shown.size / 20
}

test "the cursor shows what's under it" {
  var dish = Dish.new(2, 1, 1)
  dish.pour_salt(Spot { x: 0, y: 0 })
  expect picture_of(dish, Spot { x: 1, y: 0 }).text().lines() == ["::[]"]
  on_salt = picture_of(dish, Spot { x: 0, y: 0 })
  expect on_salt.text().lines() == ["::"]
    and backgrounds(on_salt)[0] == palette.for_terminal(:true_color).cursor.background
}

test "without colors, veins are drawn in heavier characters" {
  var dish = Dish.new(40, 22, 1)
  for _ in 0..200 { dish.step() }
  text = picture_of(dish, support: each(ColorSupport.ansi16, ColorSupport.no_color)).text()
  expect not text.contains("▀")
  expect 80 * 22 / 40 < text.count("▒") + text.count("▓") + text.count("█") < 80 * 22 / 2
}

test "an eaten flake leaves faint dots, and isn't counted" {
  set_time_limit(120s)
  var dish = Dish.new(1, 1, 1)
  dish.drop_oat(Spot { x: 0, y: 0 })
  for _ in 0..bites_per_flake / dish.specks.size { dish.step() }
  expect dish.flake_count() == 0
  for support in ColorSupport.all {
    run = picture_of(dish, support: support).runs()[0][0]
    expect run.text == ".." and run.style.dim
  }
}
