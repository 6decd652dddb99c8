const middle = Spot { x: 8, y: 8 }

// Returns ground with a wall just right of the middle, which is open at the top.
fn walled() -> Ground {
  var floor = Ground.new(17, 17)
  for y in 1..17 { floor.set_salt(Spot { x: 9, y }, true) }
  floor
}

fn crowded(floor: Ground, square: Spot, count: Int) -> Crowding {
  var crowding = Crowding.new(floor, [])
  for _ in 0..count { crowding.add(square) }
  crowding
}

test "on open ground, there's room until the 85 squares within six steps have three specks each" {
  floor = Ground.new(17, 17)
  expect crowded(floor, middle.moved(4, -2), 254).has_room_at(floor, middle)
  expect not crowded(floor, middle.moved(4, -2), 255).has_room_at(floor, middle)
  expect crowded(floor, middle.moved(4, -3), 255).has_room_at(floor, middle)
}

test "neither the room nor the specks behind a wall count as near" {
  expect crowded(walled(), middle, 3 * 49 - 1).has_room_at(walled(), middle)
  expect not crowded(walled(), middle, 3 * 49).has_room_at(walled(), middle)
  expect crowded(walled(), middle.moved(2, 0), 300).has_room_at(walled(), middle)
}

test "a full pen has no room, even where it's bare" {
  floor = Ground.new(17, 17)
  expect not crowded(floor, Spot { x: 0, y: 0 }, 3 * 17 * 17).has_room_at(floor, middle)
}
