// The squares around the starts, where the mold is put down.
import ./grid { Grid, Spot }
import ./ground { Ground }
import ./pens { Pens }

// A patch goes this many squares each way from its start.
const patch_reach = 2

// Returns whether a walk from `start` has to stay on these squares, if it goes up, down, left and
// right without stepping on salt or leaving the five by five.
spec fn holds_walks(squares: Set<Spot>, start: Spot, ground: Ground) -> Bool {
  squares.has(start) and every from: Spot, to: Spot {
    is_step = (to.x - from.x).abs() + (to.y - from.y).abs() == 1
    if squares.has(from) and is_step and ground.is_open(to) and to.is_within(2, start) {
      squares.has(to)
    }
  }
}

// Returns whether such a walk reaches the square, since nothing that holds them all leaves it out.
pub spec fn is_in_patch(square: Spot, start: Spot, ground: Ground) -> Bool {
  square.is_within(2, start) and every squares: Set<Spot> {
    if holds_walks(squares, start, ground) { squares.has(square) }
  }
}

// Returns whether each square is open and in a start's patch. A patch may reach over a line of
// salt, but a pen that has no start of its own is left out, since it has to stay free of mold.
pub fn around(starts: [Spot], ground: Ground) -> Grid<Bool> {
  claim result.width == ground.width() and result.height() == ground.height()
  claim every start in starts {
    if ground.is_open(start) { result.at(start) }
  }

  claim every square: Spot {
    if result.has(square) and result.at(square) {
      ground.is_open(square) and any start in starts { is_in_patch(square, start, ground) }
    }
  }

  claim every square: Spot, pen: Set<Spot> {
    if ground.is_pen(pen) and pen.has(square) and result.at(square) {
      any start in starts { pen.has(start) }
    }
  }

  var in_patch = grid.filled(ground.width(), ground.height(), false)
  for done, start in starts {
    invariant in_patch.width == ground.width() and in_patch.height() == ground.height()
    invariant every square: Spot {
      if in_patch.has(square) {
        in_patch.at(square) == any earlier in starts[..done] { square.is_within(2, earlier) }
      }
    }

    add_patch(edit in_patch, start)
  }

  pens = Pens(ground)
  pens_with_starts = Set.of(starts.map(start => pens.number_at(start)))
  grid.made_by(ground.width(), ground.height(), square => {
    in_patch.at(square) and ground.is_open(square) and pens_with_starts.has(pens.number_at(square))
  })
}

fn add_patch(edit in_patch: Grid<Bool>, start: Spot) {
  claim in_patch.width == old in_patch.width and in_patch.height() == old in_patch.height()
  claim every square: Spot {
    if in_patch.has(square) {
      in_patch.at(square) == ((old in_patch).at(square) or square.is_within(2, start))
    }
  }

  for y in start.y - patch_reach..start.y + patch_reach + 1 {
    for x in start.x - patch_reach..start.x + patch_reach + 1 {
      square = Spot { x, y }
      if in_patch.has(square) { in_patch.set(square, true) }
    }
  }
}
