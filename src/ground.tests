const top_left = Spot { x: 0, y: 0 }
const middle = Spot { x: 1, y: 1 }

test "open ground can be crossed in every direction" {
  expect Ground.new(3, 3).can_pass(middle, middle.moved(each(-1, 0, 1), each(-1, 0, 1)))
}

test "nothing enters salt, passes the rim or jumps" {
  var ground = Ground.new(3, 3)
  expect not ground.can_pass(top_left, top_left.moved(-1, 0))
  expect not ground.can_pass(top_left, top_left.moved(2, 0))
  ground.set_salt(middle, true)
  expect not ground.can_pass(top_left, middle)
}

test "one grain can be passed at its corner, but two that touch corners can't" {
  var ground = Ground.new(3, 3)
  ground.set_salt(Spot { x: 1, y: 0 }, true)
  expect ground.can_pass(top_left, middle)
  ground.set_salt(Spot { x: 0, y: 1 }, true)
  expect not ground.can_pass(top_left, middle) and not ground.can_pass(middle, top_left)
}
