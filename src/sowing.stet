// Putting the mold down. It begins in a *patch* around each start, or all over if there's no start.
part proofs/sowing

import random { Rng }
import ./crowding { specks_per_square }
import ./grid { Grid, Spot }
import ./ground { Ground }
import ./layout { Layout }
import ./speck { Speck }

// A patch goes this many squares each way from its start.
const patch_reach = 2

// Returns whether a walk from `start` has to stay on these squares, if it goes up, down, left and
// right without stepping on salt or leaving the five by five.
spec fn holds_walks(squares: SpecSet<Spot>, start: Spot, ground: Ground) -> Bool {
  squares.has(start) and every from: Spot, to: Spot {
    is_step = (to.x - from.x).abs() + (to.y - from.y).abs() == 1
    if squares.has(from) and is_step and ground.is_open(to) and to.is_within(2, start) {
      squares.has(to)
    }
  }
}

// Returns whether such a walk reaches the square, since nothing that holds them all leaves it out.
spec fn is_in_patch(square: Spot, start: Spot, ground: Ground) -> Bool {
  square.is_within(2, start) and every squares: SpecSet<Spot> {
    if holds_walks(squares, start, ground) { squares.has(square) }
  }
}

spec fn is_start(square: Spot, items: Layout) -> Bool {
  items.has(square) and items.at(square) is :start
}

spec fn has_a_start(items: Layout) -> Bool {
  any square: Spot { is_start(square, items) }
}

spec fn is_in_any_patch(square: Spot, items: Layout, ground: Ground) -> Bool {
  any start: Spot {
    is_start(start, items) and is_in_patch(square, start, ground)
  }
}

spec fn count_on(square: Spot, specks: [Speck]) -> Int {
  specks.count(speck => speck.at.square() == square)
}

// Returns whether each start has three specks and no square has more. If there are any starts,
// every speck also has to be in a patch, and so a pen with no start has none.
pub spec fn is_sown(specks: [Speck], items: Layout, ground: Ground) -> Bool {
  (every square: Spot {
    count_on(square, specks) <= 3 and if is_start(square, items) { count_on(square, specks) == 3 }
  })
    and if has_a_start(items) {
      (every speck in specks { is_in_any_patch(speck.at.square(), items, ground) })
        and every pen: Set<Spot> {
          if ground.is_pen(pen) and (every square in pen { not is_start(square, items) }) {
            every speck in specks { not pen.has(speck.at.square()) }
          }
        }
    }
}

// Returns the specks that a layout begins with.
pub fn first_specks(items: Layout, ground: Ground, edit rng: Rng) -> List<Speck> {
  proved require every square: Spot {
    if is_start(square, items) { ground.is_open(square) }
  }

  claim every speck in result { ground.is_open(speck.at.square()) }
  claim is_sown(result, items, ground)

  prove every pen: Set<Spot>, start: Spot {
    if ground.is_pen(pen) and is_start(start, items) and not pen.has(start) {
      every square in pen { not is_in_patch(square, start, ground) }
    }
  } by {
    a_patch_stays_out(pen, start, ground)
  }

  specks_on(first_squares(items, ground), edit rng)
}

// Returns whether each square gets specks.
fn first_squares(items: Layout, ground: Ground) -> Grid<Bool> {
  proved require every square: Spot {
    if is_start(square, items) { ground.is_open(square) }
  }

  claim every square: Spot {
    if is_start(square, items) { result.has(square) and result.at(square) }
  }

  claim every square: Spot {
    if result.has(square) and result.at(square) {
      ground.is_open(square) and if has_a_start(items) { is_in_any_patch(square, items, ground) }
    }
  }

  starts = items.spots_where(item => item is :start)
  if not starts.is_empty() { return patches_around(starts, ground) }
  grid.made_by(ground.width(), ground.height(), square => ground.is_open(square))
}

// Returns whether each square is in a start's patch.
fn patches_around(starts: [Spot], ground: Ground) -> Grid<Bool> {
  proved require every start in starts { ground.is_open(start) }
  claim result.width == ground.width() and result.height() == ground.height()
  claim every start in starts { result.at(start) }

  claim every square: Spot {
    if result.has(square) and result.at(square) {
      ground.is_open(square) and any start in starts { is_in_patch(square, start, ground) }
    }
  }

  var in_patch = grid.filled(ground.width(), ground.height(), false)
  for start in starts { add_squares(edit in_patch, patch_of(start, ground)) }

  in_patch
}

fn add_squares(edit in_patch: Grid<Bool>, squares: [Spot]) {
  claim in_patch.width == old in_patch.width and in_patch.height() == old in_patch.height()
  claim every square: Spot {
    if in_patch.has(square) {
      in_patch.at(square) == ((old in_patch).at(square) or squares.has(square))
    }
  }

  for square in squares { in_patch.set(square, true) }
}

fn patch_of(start: Spot, ground: Ground) -> List<Spot> {
  proved require ground.is_open(start)
  claim result.has(start)
  claim every square in result {
    ground.is_open(square) and is_in_patch(square, start, ground)
  }

  var found: List<Spot> = [start], done = 0
  while done < found.size {
    for next in found[done].sides() {
      is_near = max((next.x - start.x).abs(), (next.y - start.y).abs()) <= patch_reach
      if is_near and ground.is_open(next) { found.push_unique(next) }
    }

    done += 1
  }

  found
}

fn specks_on(gets_mold: Grid<Bool>, edit rng: Rng) -> List<Speck> {
  claim every speck in result {
    gets_mold.has(speck.at.square()) and gets_mold.at(speck.at.square())
  }

  claim every square: Spot {
    count_on(square, result) == if gets_mold.has(square) and gets_mold.at(square) { 3 } else { 0 }
  }

  var specks = List<Speck>()
  for y in 0..gets_mold.height() {
    for x in 0..gets_mold.width {
      invariant is_sown_up_to(Spot { x, y }, gets_mold, specks)

      square = Spot { x, y }
      if not gets_mold.at(square) { continue }
      spec before = specks
      for done in 0..specks_per_square {
        invariant every other: Spot {
          count_on(other, specks)
            == count_on(other, before) + if other == square { done } else { 0 }
        }

        specks.push(Speck.new(square, edit rng))
      }
    }
  }

  // Specks move in this order, which shouldn't favor any direction.
  rng.shuffle(edit specks)
  prove every speck in specks { count_on(speck.at.square(), specks) > 0 }
  specks
}
