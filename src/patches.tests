// Returns the squares that a speck could reach from any of the starts, in any number of moves.
fn reachable(starts: [Spot], ground: Ground) -> List<Spot> {
  open = ground.salt.spots_where(is_salted => not is_salted)
  var found = copy starts
  loop {
    more = open.filter(to => found.any(from => ground.can_pass(from, to)))
    if more.size == found.size { return found }
    found = more
  }
}

test "the patches have every square near a start that a speck could reach from any start" (
  salt: [[Bool; 7]; 6],
  picks: List<u8>,
) {
  floor = Ground.with_salt(grid.made_by(7, 6, square => salt[square.y][square.x]))
  picked = Set.of(picks.first_items(4).map(pick => Spot { x: pick % 7, y: pick / 7 % 6 }))
  starts = picked.keys().filter(square => floor.is_open(square))
  expected = reachable(starts, floor).filter(square => {
    starts.any(start => (start.x - square.x).abs() <= 2 and (start.y - square.y).abs() <= 2)
  })

  expect Set.of(around(starts, floor).spots_where(gets_mold => gets_mold)) == Set.of(expected)
}
