fn Dish.run(edit self, steps: Int) {
  for _ in 0..steps { @step() }
}

fn Dish.squares(self) -> List<Spot> {
  List.filled_by(@ground.width() * @ground.height(), i => {
    Spot { x: i % @ground.width(), y: i / @ground.width() }
  })
}

// Returns the average trail on a square.
fn Dish.trail_on(self, square: Spot) -> Int {
  corner = field.first_cell_of(square)
  var total = 0
  for i in 0..16 { total += @trail.at(corner.moved(i % 4, i / 4)) }
  total / 16
}

// A vein has over twice the trail that hungry specks would leave if they were spread evenly.
fn Dish.veins(self) -> Set<Spot> { Set.of(@squares().filter(square => @trail_on(square) > 900)) }

fn Dish.specks_where(self, is_counted: fn(Spot) -> Bool) -> Int {
  @specks.count(speck => is_counted(speck.at.square()))
}

test "the haze gathers into veins within moments" {
  var dish = Dish.new(40, 22, 1)
  expect dish.specks.size == 2640
  dish.run(15)
  expect dish.veins().size < 10
  dish.run(105)
  expect dish.veins().size > 80
}

test "each side of a diagonal line keeps its own specks" {
  slope = each(1, -1)
  var dish = Dish.new(9, 9, 1)
  for x in 0..9 { dish.pour_salt(Spot { x, y: 4 + slope * (x - 4) }) }
  above = dish.specks.filter(speck => speck.at.square().y < 4 + slope * (speck.at.square().x - 4))
  expect above.size == 36 * 3 and dish.specks.size == 72 * 3
  for _ in 0..300 {
    dish.step()
    expect dish.specks_where(square => square.y < 4 + slope * (square.x - 4)) == above.size
  }
}

// Runs the dish, and looks at it every 400 steps.
fn Dish.expect_to_stay_lively(edit self, looks: Int) {
  area = @squares().size
  for _ in 0..looks {
    before = @veins()
    @run(400)
    veins = @veins()

    // It hasn't washed out, since at least half of the dish is dark.
    expect @squares().count(square => @trail_on(square) < 450) >= area / 2

    // It hasn't shrunk, since there are veins, and no patch of 5 by 5 has a third of the specks.
    expect veins.size >= area / 20
    expect @squares().all(middle => {
      in_patch = @specks_where(it => (it.x - middle.x).abs() <= 2 and (it.y - middle.y).abs() <= 2)
      in_patch < @specks.size / 3
    })

    // It hasn't frozen, since a tenth of the veins are new.
    expect veins.difference(before).size >= veins.size / 10
  }
}

test "with nothing in it, the dish stays lively" {
  set_time_limit(120s)
  var dish = Dish.new(40, 22, 1)
  dish.expect_to_stay_lively(10)
}
