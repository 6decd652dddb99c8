// Steps on the way to the claims in sowing.stet.
part of sowing

// This is what `specks_on` claims, for the squares that come before `end` in reading order.
spec fn is_sown_up_to(end: Spot, gets_mold: Grid<Bool>, specks: [Speck]) -> Bool {
  every square: Spot {
    is_done = square.y < end.y or (square.y == end.y and square.x < end.x)
    count_on(square, specks)
      == if is_done and gets_mold.has(square) and gets_mold.at(square) { 3 } else { 0 }
  }
}

// Returns the open squares that aren't in the pen.
spec fn outside_of(pen: Set<Spot>, ground: Ground) -> SpecSet<Spot> {
  claim every square: Spot {
    result.has(square) == (ground.is_open(square) and not pen.has(square))
  }

  var squares = SpecSet<Spot>()
  for y in 0..ground.height() {
    for x in 0..ground.width() {
      invariant every square: Spot {
        is_done = square.y < y or (square.y == y and square.x < x)
        squares.has(square) == (is_done and ground.is_open(square) and not pen.has(square))
      }

      here = Spot { x, y }
      if ground.is_open(here) and not pen.has(here) { squares = squares.with_key(here) }
    }
  }

  squares
}

// A walk that begins outside a pen stays outside it.
proof fn a_patch_stays_out(pen: Set<Spot>, start: Spot, ground: Ground) {
  require ground.is_pen(pen) and ground.is_open(start) and not pen.has(start)
  claim every square in pen { not is_in_patch(square, start, ground) }

  prove holds_walks(outside_of(pen, ground), start, ground)
}
