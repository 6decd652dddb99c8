// The part of the rim that moves out as the dish grows, and which of its salt goes on with it.
import ./grid { Grid, Spot }

// It's the bottom row, the right column, or both. A *place* is how far along it a square is. The
// bottom right corner is 0, places to its left are negative, and those above it are positive.
pub data Rim { salt: read Grid<Bool>, moves_right: Bool, moves_down: Bool }

pub fn Rim.has(self, place: Int) -> Bool {
  -@salt.width < place < @salt.height()
    and (place >= 0 or @moves_down)
    and (place <= 0 or @moves_right)
    and @salt.has(@square_at(place))
}

pub fn Rim.square_at(self, place: Int) -> Spot {
  Spot { x: @salt.width - 1 + min(place, 0), y: @salt.height() - 1 - max(place, 0) }
}

// Returns the place that's nearest to a square on or beyond the rim.
pub fn Rim.place_of(self, square: Spot) -> Int {
  min(square.x, @salt.width - 1) - min(square.y, @salt.height() - 1) - @salt.width + @salt.height()
}

pub fn Rim.is_open(self, place: Int) -> Bool { @has(place) and not @salt.at(@square_at(place)) }

pub fn Rim.is_salted(self, place: Int) -> Bool { @has(place) and @salt.at(@square_at(place)) }

// Returns whether a square beyond the rim is straight out from its place. From the corner, that's
// down.
pub fn Rim.is_straight_out(self, square: Spot) -> Bool {
  square.x < @salt.width or square.y < @salt.height() - 1
}

// Returns whether the end of a wall begins here. That's a run of salt with an open square at both
// ends, which touches other salt. Any other run separates nothing along this rim, since it has an
// open square on one side at most, or there's a way around it. A thin dish has no way around.
pub fn Rim.starts_line(self, place: Int) -> Bool {
  claim never panics
  claim terminates
  claim if result { @is_salted(place) and @is_open(place - 1) }
  claim every end: Int {
    if not result and @is_run_between_open(place, end) { @has_way_around(place, end) }
  }

  if not @is_salted(place) or not @is_open(place - 1) { return false }
  var end = place + 1
  while @is_salted(end) {
    decreases @salt.height() - end

    end += 1
  }

  is_thin = @salt.width == 1 or @salt.height() == 1
  @is_open(end) and (is_thin or @touches_other_salt(place, end))
}

// Returns whether the run on the places first..end touches other salt, at a side or a corner.
fn Rim.touches_other_salt(self, first: Int, end: Int) -> Bool {
  claim if not result { @is_alone(first, end) }

  for place in first..end {
    for down in -1..=1 {
      for right in -1..=1 {
        if @is_other_salt(@square_at(place).moved(right, down), first, end) { return true }
      }
    }
  }

  false
}

fn Rim.is_other_salt(self, square: Spot, first: Int, end: Int) -> Bool {
  if not @salt.has(square) or not @salt.at(square) { return false }
  place = @place_of(square)
  not (first <= place < end and square == @square_at(place))
}

pub spec fn Rim.is_run_between_open(self, first: Int, end: Int) -> Bool {
  first < end
    and @has(first)
    and @is_open(first - 1)
    and @is_open(end)
    and every place in first..end { @is_salted(place) }
}

// Returns whether the squares just inside a run are there, and open.
pub spec fn Rim.has_way_around(self, first: Int, end: Int) -> Bool {
  @salt.width > 1 and @salt.height() > 1 and @is_alone(first, end)
}

spec fn Rim.is_alone(self, first: Int, end: Int) -> Bool {
  every place in first..end {
    every square: Spot {
      if square.is_within(1, @square_at(place)) { not @is_other_salt(square, first, end) }
    }
  }
}
