import extra/tui { Frame }

// Runs the view with no terminal.
type Player { app: App, session: ui.Session }

fn Player.new(screen: (Int, Int) = (80, 24)) -> Player {
  var player = Player { app: App.new(room_on(screen), 1), session: ui.Session.new(screen) }
  _ = player.look()
  player
}

fn Player.look(edit self) -> Frame {
  @session.render((edit provider) => with ui.View = edit provider { show(edit @app) })
}

fn Player.press(edit self, keys: Str) {
  @session.send_keys(keys)
  _ = @look()
}

fn Player.wait(edit self, ticks: Int) {
  for _ in 0..ticks {
    @session.advance(tick)
    _ = @look()
  }
}

test "the screen shows thousands of specks, and the keys" {
  var player = Player.new()
  text = player.look().text()
  expect text.contains("2,640 specks") and text.contains("q quit")
}

test "the mold grows by itself" {
  var player = Player.new()
  expect not player.look().text().contains("▀")
  player.wait(20)
  expect player.look().text().count("▀") > 200
}

test "q quits" {
  var player = Player.new()
  player.press("q")
  expect player.session.has_quit()
}
