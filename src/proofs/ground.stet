// Steps on the way to the claims in ground.stet.
part of ground

spec fn is_beside(a: Spot, b: Spot) -> Bool { (b.x - a.x).abs() + (b.y - a.y).abs() == 1 }

// Returns the square that's one step in from a place on the rim. The corner shares its own with the
// places on both sides of it.
spec fn Ground.inside_of(self, place: Int) -> Spot {
  Spot { x: @width() - 2 + min(place + 1, 0), y: @height() - 2 - max(place - 1, 0) }
}

// The way around a run goes along the squares just inside it.
proof fn walk_around(ground: Ground, edge: Rim, pen: Set<Spot>, first: Int, end: Int, place: Int) {
  require edge.salt == ground.salt and ground.is_pen(pen)
  require edge.is_run_between_open(first, end) and edge.has_way_around(first, end)
  require first - 1 <= place <= end
  claim ground.is_open(ground.inside_of(place))
  claim pen.has(ground.inside_of(place)) == pen.has(ground.inside_of(first - 1))
  decreases place - first + 1

  nearest = max(first, min(place, end - 1))
  prove ground.inside_of(place).is_within(1, edge.square_at(nearest))
  if place >= first { walk_around(ground, edge, pen, first, end, place - 1) }
}

proof fn step_inside(ground: Ground, edge: Rim, pen: Set<Spot>, first: Int, end: Int, place: Int) {
  require edge.salt == ground.salt and ground.is_pen(pen)
  require edge.is_run_between_open(first, end) and edge.has_way_around(first, end)
  require (place == first - 1 or place == end) and ground.is_open(ground.inside_of(place))
  claim pen.has(ground.inside_of(place)) == pen.has(edge.square_at(place))

  // From the corner, it takes two steps.
  if place == 0 {
    (between, nearest) = if place == end { (1, -1) } else { (-1, 1) }
    prove edge.square_at(between).is_within(1, edge.square_at(nearest))
    prove ground.is_open(edge.square_at(between))
    prove pen.has(edge.square_at(between)) == pen.has(edge.square_at(0))
  }
}

// The rim stays in one pen from `a` to `b` if no line starts between them. It's salt from `a` up to
// `next`.
proof fn walk_along(ground: Ground, edge: Rim, pen: Set<Spot>, a: Int, next: Int, b: Int) {
  require edge.salt == ground.salt and ground.is_pen(pen)
  require a < next <= b and edge.is_open(a) and edge.is_open(b)
  require every place in a + 1..next { edge.is_salted(place) }
  require every place in a + 1..b { not edge.starts_line(place) }
  claim pen.has(edge.square_at(a)) == pen.has(edge.square_at(b))
  decreases b - next

  if not edge.is_open(next) {
    walk_along(ground, edge, pen, a, next + 1, b)
    return
  }

  if next > a + 1 {
    walk_around(ground, edge, pen, a + 1, next, next)
    step_inside(ground, edge, pen, a + 1, next, a)
    step_inside(ground, edge, pen, a + 1, next, next)
  }

  if next < b { walk_along(ground, edge, pen, next, next + 1, b) }
}

proof fn lines_divide_the_pens(before: Ground, after: Ground) {
  spec edge = before.rim_for(after.width(), after.height())

  require after.width() >= before.width() and after.height() >= before.height()
  require every square: Spot {
    if before.is_salted(square) { after.is_salted(square) }
  }

  require every place: Int {
    if edge.starts_line(place) { after.has_line_from(edge, place) }
  }

  claim after.keeps_lines_of(before)

  prove every pen: Set<Spot>, a: Int, b: Int {
    if a < b and edge.is_open(a) and edge.is_open(b) and before.is_pen(pen) {
      pen.has(edge.square_at(a)) == pen.has(edge.square_at(b))
        or any place in a + 1..b { after.has_line_from(edge, place) }
    }
  } by {
    if every place in a + 1..b { not edge.starts_line(place) } {
      walk_along(before, edge, pen, a, a + 1, b)
    }
  }
}

proof fn no_line_means_one_pen(before: Ground, after: Ground, pen: Set<Spot>, a: Int, b: Int) {
  spec edge = before.rim_for(after.width(), after.height())

  require before.is_pen(pen) and after.keeps_lines_of(before)
  require a <= b and edge.is_open(a) and edge.is_open(b) and after.has_no_line_between(edge, a, b)

  claim pen.has(edge.square_at(a)) == pen.has(edge.square_at(b))
}

proof fn a_step_stays_inside(before: Ground, after: Ground, pen: Set<Spot>, from: Spot, to: Spot) {
  spec edge = before.rim_for(after.width(), after.height())

  require before.is_pen(pen) and after.keeps_lines_of(before)
  require after.is_open(from) and after.is_open(to) and is_beside(from, to)
  require if before.has(from) { pen.has(from) } else { after.is_beyond(edge, pen, from) }

  claim if before.has(to) { pen.has(to) } else { after.is_beyond(edge, pen, to) }

  (here, there) = (edge.place_of(from), edge.place_of(to))
  if before.has(from) and not before.has(to) {
    // The square that it leaves is the entrance.
    prove after.has_no_line_between(edge, there, there)
  } else if before.has(to) and not before.has(from) {
    // It comes back in between the same two lines as the entrance.
    prove every entrance: Int {
      if edge.is_open(entrance) and after.has_no_line_between(edge, entrance, here) {
        pen.has(edge.square_at(entrance)) == pen.has(to)
      }
    } by {
      no_line_means_one_pen(before, after, pen, min(entrance, here), max(entrance, here))
    }
  }
}
