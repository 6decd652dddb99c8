const right: Heading = 0
const down_right: Heading = 32
const long: Reach = 7 * cell_size

// This is in the middle of the top left square.
const start = Point { x: 2 * cell_size, y: 2 * cell_size }

test "headings go clockwise from the right" {
  expect start.toward(right, 100) == Point { x: 612, y: 512 }
  expect start.toward(64, 100) == Point { x: 512, y: 612 }
  expect start.toward(160, 100) == Point { x: 442, y: 442 }
}

test "a feeler touches the cell at its tip, or the rim" {
  expect touch(Ground.new(3, 3), start, right, long) == :cell(Spot { x: 9, y: 2 })
  expect touch(Ground.new(each(1, 2), 3), start, right, long) == :rim
}

test "a feeler stops at salt, whether that's at its tip or on the way" {
  var floor = Ground.new(3, 3)
  floor.set_salt(Spot { x: each(1, 2), y: 0 }, true)
  expect touch(floor, start, right, long) == :salt
}

test "a feeler can't slip between two grains that touch corners" {
  var floor = Ground.new(3, 3)
  floor.set_salt(Spot { x: 1, y: 0 }, true)
  floor.set_salt(Spot { x: 0, y: 1 }, true)
  expect touch(floor, start, down_right, long) == :salt
}

test "a speck keeps straight on where all ways are alike, and through a gap in salt" {
  side = each(Feeling.lure(0), Feeling.salt)
  expect Feelings { left: side, ahead: :lure(0), right: side }.choose_turn(true) == :straight
}

test "a tie between the sides can go either way" {
  feelings = Feelings { left: :lure(5), ahead: :lure(1), right: :lure(5) }
  expect feelings.choose_turn(true) == :left and feelings.choose_turn(false) == :right
}
