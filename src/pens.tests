import ./tests/squares { block }

// Returns the squares that a speck could reach from `start`, in any number of moves.
fn reachable(ground: Ground, squares: [Spot], start: Spot) -> List<Spot> {
  var found: List<Spot> = [start]
  for _ in squares {
    found = squares.filter(to => found.any(from => ground.can_pass(from, to)))
  }

  found
}

test "a pen is all that a speck can reach, for every pattern of salt on 4 by 3 squares" {
  set_time_limit(120s)
  squares = block((0, 0), (3, 2))
  for pattern in 0..1 << 12 {
    var floor = Ground.new(4, 3)
    for i, square in squares { floor.set_salt(square, ((pattern >> i) & 1) == 1) }
    (pens, open) = (Pens(floor), squares.filter(square => floor.is_open(square)))
    expect pens.sizes.sum() == open.size
    for start in open {
      together = open.filter(square => pens.number_at(square) == pens.number_at(start))
      expect together == reachable(floor, open, start)
      expect pens.sizes[pens.number_at(start)] == together.size
    }
  }
}
