const runny = Seepage { shared: 48, kept: 255 }

test "a drop spreads to the cells at its sides, and fades" {
  floor = Ground.new(1, 1)
  var field = Field.new(floor)
  field.add(Spot { x: 1, y: 1 }, 1600)
  expect field.seeped(floor, Seepage { shared: 32, kept: 128 }).levels.rows
    == [[0, 100, 0, 0], [100, 400, 100, 0], [0, 100, 0, 0], [0, 0, 0, 0]]
}

test "a soaked field fades to nothing" {
  floor = Ground.new(1, 1)
  var field = Field.new(floor)
  field.fill(Spot { x: 0, y: 0 }, u16.max_value())
  field.add(Spot { x: 0, y: 0 }, 1)
  expect field.at(Spot { x: 0, y: 0 }) == u16.max_value()
  for _ in 0..200 { field = field.seeped(floor, runny) }
  expect field == Field.new(floor)
}

test "it seeps around one grain of salt, but not between two that touch corners" {
  is_closed = each(false, true)
  var floor = Ground.new(2, 2)
  floor.set_salt(Spot { x: 1, y: 0 }, true)
  floor.set_salt(Spot { x: 0, y: 1 }, is_closed)
  var field = Field.new(floor)
  for _ in 0..50 {
    field.fill(Spot { x: 0, y: 0 }, u16.max_value())
    field = field.seeped(floor, runny)
  }

  expect (field.at(first_cell_of(Spot { x: 1, y: 1 })) == 0) == is_closed
  expect field.at(first_cell_of(Spot { x: 1, y: 0 })) == 0
}
