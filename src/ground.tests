import random
import ./pens { Pens }
import ./tests/squares { open_squares_of, squares_of }

const top_left = Spot { x: 0, y: 0 }
const middle = Spot { x: 1, y: 1 }

test "open ground can be crossed in every direction" {
  expect Ground.new(3, 3).can_pass(middle, middle.moved(each(-1, 0, 1), each(-1, 0, 1)))
}

test "nothing enters salt, passes the rim or jumps" {
  var ground = Ground.new(3, 3)
  expect not ground.can_pass(top_left, top_left.moved(-1, 0))
  expect not ground.can_pass(top_left, top_left.moved(2, 0))
  ground.set_salt(middle, true)
  expect not ground.can_pass(top_left, middle)
}

test "one grain can be passed at its corner, but two that touch corners can't" {
  var ground = Ground.new(3, 3)
  ground.set_salt(Spot { x: 1, y: 0 }, true)
  expect ground.can_pass(top_left, middle)
  ground.set_salt(Spot { x: 0, y: 1 }, true)
  expect not ground.can_pass(top_left, middle) and not ground.can_pass(middle, top_left)
}

// Returns the ends of walls on the rim that moves as the ground becomes `after`. This follows the
// words of NOTES.md, and shares nothing with `grown`.
fn Ground.ends_of_walls(self, after: Ground) -> List<List<Spot>> {
  var edge = List<Spot>(), ends = List<List<Spot>>()
  if after.height() > @height() {
    for x in 0..@width() { edge.push(Spot { x, y: @height() - 1 }) }
  }

  if after.width() > @width() {
    for y in reverse 0..@height() { edge.push_unique(Spot { x: @width() - 1, y }) }
  }

  salt = squares_of(self).filter(it => not @is_open(it))
  stretches = edge.split_where(it => @is_open(it))
  for i, run in stretches {
    if run.is_empty() or i == 0 or i == stretches.size - 1 { continue }
    touches_other_salt = salt.any(other => {
      not run.has(other) and run.any(it => max((it.x - other.x).abs(), (it.y - other.y).abs()) == 1)
    })

    if touches_other_salt or @width() == 1 or @height() == 1 { ends.push(copy run) }
  }

  ends
}

// Returns each line that could go straight out from a run to the rim of `after`.
fn Ground.possible_lines(self, run: [Spot], after: Ground) -> List<List<Spot>> {
  var lines = List<List<Spot>>()
  for start in run {
    if start.y == @height() - 1 {
      lines.push(List.filled_by(after.height() - @height(), i => start.moved(0, i + 1)))
    }

    if start.x == @width() - 1 {
      lines.push(List.filled_by(after.width() - @width(), i => start.moved(i + 1, 0)))
    }
  }

  lines.filter(line => not line.is_empty())
}

fn Ground.expect_to_grow_into(self, after: Ground) {
  expect squares_of(self).all(it => after.is_open(it) == @is_open(it))

  // The new salt is one line from the end of each wall, and no more.
  var added = squares_of(after).filter(it => not @has(it) and not after.is_open(it))
  for run in @ends_of_walls(after) {
    lines = @possible_lines(run, after).filter(line => line.all(it => added.has(it)))
    expect lines.size == 1
    added.retain(it => not lines[0].has(it))
  }

  expect added == []

  // No two parts have been joined.
  (old_pens, new_pens) = (Pens(self), Pens(after))
  var old_numbers = Map<Int, Int>()
  for square in open_squares_of(self) {
    number = old_pens.number_at(square)
    expect old_numbers.get_or_insert(new_pens.number_at(square), number) == number
  }
}

test "only the ends of walls run on and no parts are joined, for all salt on up to 12 squares" {
  set_time_limit(120s)
  for width in 1..=6 {
    for height in 1..=min(12 / width, 6) {
      for pattern in 0..1 << (width * height) {
        floor = Ground {
          salt: grid.made_by(width, height, it => ((pattern >> (it.y * width + it.x)) & 1) == 1),
        }

        for (right, down) in [(2, 0), (0, 2), (2, 2)] {
          floor.expect_to_grow_into(floor.grown(width + right, height + down))
        }
      }
    }
  }
}

type Side = Int where 1 <= it <= 9
type Change = Int where -2 <= it <= 3
type Sparseness = Int where 2 <= it <= 8

test "only the ends of walls run on and no parts are joined, as salt is poured between resizes" (
  seed: u32,
  size: (Side, Side),
  steps: List<(Sparseness, Change, Change)>,
) {
  var floor = Ground.new(size.0, size.1), rng = random.new(seed)
  for (sparseness, right, down) in steps.first_items(5) {
    for square in squares_of(floor) {
      if rng.below(sparseness) == 0 { floor.set_salt(square, true) }
    }

    after = floor.grown(max(floor.width() + right, 1), max(floor.height() + down, 1))
    floor.expect_to_grow_into(after)
    floor = after
  }
}
