// Returns the squares that a speck could reach from the start, in any number of moves, if the dish
// ended two squares from it.
fn reachable(start: Spot, ground: Ground) -> List<Spot> {
  open = ground.salt.spots_where(is_salted => not is_salted)
  near = open.filter(it => (it.x - start.x).abs() <= 2 and (it.y - start.y).abs() <= 2)
  var found: List<Spot> = [start]
  loop {
    more = near.filter(to => found.any(from => ground.can_pass(from, to)))
    if more.size == found.size { return found }
    found = more
  }
}

test "the patches have every square that a speck could reach from a start, without straying" (
  salt: [[Bool; 7]; 6],
  picks: List<u8>,
) {
  floor = Ground.with_salt(grid.made_by(7, 6, square => salt[square.y][square.x]))
  picked = Set.of(picks.first_items(4).map(pick => Spot { x: pick % 7, y: pick / 7 % 6 }))
  starts = picked.keys().filter(square => floor.is_open(square))
  expected = starts.flat_map(start => reachable(start, floor))
  expect Set.of(patches_around(starts, floor).spots_where(gets_mold => gets_mold))
    == Set.of(expected)
}
