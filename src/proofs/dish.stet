// Steps on the way to the claims in dish/time.stet.
part of dish

// This is `is_scented_by`, for the flakes that come before `end` in reading order.
spec fn is_scented_up_to(end: Spot, oats: Grid<Bites>, before: Field, after: Field) -> Bool {
  every cell: Spot {
    square = field.square_of(cell)
    is_done = square.y < end.y or (square.y == end.y and square.x < end.x)
    after.levels.has(cell) == before.levels.has(cell)
      and if before.levels.has(cell) {
        after.at(cell)
          == if is_done and oats.has(square) and oats.at(square) > 0 {
            flake_smell
          } else {
            before.at(cell)
          }
      }
  }
}
