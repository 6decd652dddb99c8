// The squares around the starts, where the mold is put down.
import ./grid { Grid, Spot }
import ./ground { Ground }

// A patch goes this many squares each way from its start.
const patch_reach = 2

// Returns whether a walk from `start` has to stay on these squares, if it goes up, down, left and
// right without stepping on salt or leaving the five by five.
spec fn holds_walks(squares: Set<Spot>, start: Spot, ground: Ground) -> Bool {
  squares.has(start) and every from: Spot, to: Spot {
    is_step = (to.x - from.x).abs() + (to.y - from.y).abs() == 1
    if squares.has(from) and is_step and ground.is_open(to) and to.is_within(2, start) {
      squares.has(to)
    }
  }
}

// Returns whether such a walk reaches the square, since nothing that holds them all leaves it out.
pub spec fn is_in_patch(square: Spot, start: Spot, ground: Ground) -> Bool {
  square.is_within(2, start) and every squares: Set<Spot> {
    if holds_walks(squares, start, ground) { squares.has(square) }
  }
}

// Returns whether each square is in a start's patch.
pub fn around(starts: [Spot], ground: Ground) -> Grid<Bool> {
  proved require every start in starts { ground.is_open(start) }
  claim result.width == ground.width() and result.height() == ground.height()
  claim every start in starts { result.at(start) }

  claim every square: Spot {
    if result.has(square) and result.at(square) {
      ground.is_open(square) and any start in starts { is_in_patch(square, start, ground) }
    }
  }

  claim every square: Spot, pen: Set<Spot> {
    if ground.is_pen(pen) and pen.has(square) and result.at(square) {
      any start in starts { pen.has(start) }
    }
  }

  var in_patch = grid.filled(ground.width(), ground.height(), false)
  for start in starts { mark(edit in_patch, patch_of(start, ground)) }

  in_patch
}

fn mark(edit in_patch: Grid<Bool>, squares: [Spot]) {
  claim in_patch.width == old in_patch.width and in_patch.height() == old in_patch.height()
  claim every square: Spot {
    if in_patch.has(square) {
      in_patch.at(square) == ((old in_patch).at(square) or squares.has(square))
    }
  }

  for square in squares { in_patch.set(square, true) }
}

fn patch_of(start: Spot, ground: Ground) -> List<Spot> {
  proved require ground.is_open(start)
  claim result.has(start)
  claim every square in result {
    ground.is_open(square) and is_in_patch(square, start, ground)
  }

  claim every square in result {
    every pen: Set<Spot> {
      if ground.is_pen(pen) and pen.has(square) { pen.has(start) }
    }
  }

  var found: List<Spot> = [start], done = 0
  while done < found.size {
    for next in found[done].sides() {
      is_near = max((next.x - start.x).abs(), (next.y - start.y).abs()) <= patch_reach
      if is_near and ground.is_open(next) { found.push_unique(next) }
    }

    done += 1
  }

  found
}
