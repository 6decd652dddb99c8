// Plays the first session of README.md, with just its keys.
import system { FakeDisk }
import ../app { App }
import ../grid { Grid, Spot }
import ../view { Player }
import ./measures { busiest, is_linked, traffic_over }
import ./squares { column }

with Fs, Disk, FileInfo, FileControl = FakeDisk.new()

const west = Spot { x: 10, y: 11 }
const east = Spot { x: 30, y: 11 }

// Waits for 20 seconds, and returns the traffic of the five that would come next.
fn Player.watch(edit self) -> Grid<Int> {
  for _ in 0..20 * 20 { @app.tick() }
  var dish = copy @app.dish
  traffic_over(edit dish, 200)
}

test "in README.md's first session, an artery forms, is cut and finds a way around" {
  set_time_limit(120s)
  var player = Player.new()
  player.app = App.new(view.room_on(player.screen), :scatter, 1)  // as main begins
  player.press("rrr")
  expect player.line(22).contains("2,640 specks, 0 flakes, curious") and player.salt_count() == 0

  player.press("HHoLLLLo")
  before = player.watch()
  expect player.line(22).contains("2 flakes") and is_linked(player.app.dish, before, west, east)
  line = column(20, 6, 16)
  expect busiest(before, line) == busiest(before, column(20, 0, 21))

  player.press("HHKdJJd")
  expect player.app.dish.ground.salt.spots_where(is_salted => is_salted) == line
  after = player.watch()
  expect is_linked(player.app.dish, after, west, east)
}
