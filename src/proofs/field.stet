// Steps on the way to the claims in field.stet.
part of field

proof fn next_levels_match(
  a: Field,
  b: Field,
  ground: Ground,
  seepage: Seepage,
  pen: Set<Spot>,
  cell: Spot,
) {
  require ground.is_pen(pen)
    and a.matches(b, pen)
    and pen.has(square_of(cell))
    and a.levels.has(cell)
  claim a.next_level(ground, seepage, cell) == b.next_level(ground, seepage, cell)

  stays_in_pen(ground, pen, cell, cell.moved(-1, 0))
  stays_in_pen(ground, pen, cell, cell.moved(1, 0))
  stays_in_pen(ground, pen, cell, cell.moved(0, -1))
  stays_in_pen(ground, pen, cell, cell.moved(0, 1))

  unfold Field.next_level
}

proof fn stays_in_pen(ground: Ground, pen: Set<Spot>, cell: Spot, next: Spot) {
  require ground.is_pen(pen) and pen.has(square_of(cell))
  require (next.x - cell.x).abs() + (next.y - cell.y).abs() == 1
  claim if ground.is_open(square_of(next)) { pen.has(square_of(next)) }
}
