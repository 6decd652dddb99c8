const nowhere = Spot { x: -1, y: -1 }

fn picture_of(dish: Dish, cursor: Spot = nowhere) -> Frame {
  var frame = Frame.new((dish.ground.width() * 2, dish.ground.height()))
  draw(edit frame, dish, cursor)
  frame
}

// Returns the background of each character.
fn backgrounds(frame: Frame) -> List<Color> {
  frame.runs().flat_map(row => {
    row.flat_map(run => List.filled(run.text.char_count(), run.style.background))
  })
}

test "salt and oats are drawn where they lie" {
  var dish = Dish.new(3, 2, 1)
  dish.pour_salt(Spot { x: 2, y: 0 })
  dish.pour_salt(Spot { x: 1, y: 1 })
  dish.drop_oat(Spot { x: 0, y: 0 })
  expect picture_of(dish).text().lines() == ["()  ::", "  ::"]
}

expect [300_000, 150_000, 1].map(bites => flake_text(Bites(bites))) == ["()", "oo", ".."]

test "a new dish is dark, and then bright veins stand out from the dark" {
  var dish = Dish.new(40, 22, 1)
  expect backgrounds(picture_of(dish)) == List.filled(80 * 22, shades[0])
  for _ in 0..200 { dish.step() }
  colors = backgrounds(picture_of(dish))
  expect colors.count(color => shades[..2].has(color)) > colors.size / 2
  expect colors.count(color => shades[6..].has(color)) > colors.size / 20
}

test "the cursor shows what's under it" {
  var dish = Dish.new(2, 1, 1)
  dish.pour_salt(Spot { x: 0, y: 0 })
  expect picture_of(dish, Spot { x: 1, y: 0 }).text().lines() == ["::[]"]
  on_salt = picture_of(dish, Spot { x: 0, y: 0 })
  expect on_salt.text().lines() == ["::"] and backgrounds(on_salt)[0] == cursor_style.background
}
