// What the screen shows, and what each key does.
import extra/term_ui as ui
import ./app { App, Room }
import ./picture

const tick = 50ms

// The rows below the dish.
const footer_rows = 2

// Returns how many squares fit across and down a screen of this size. A dish needs at least one.
pub fn room_on(screen: (Int, Int)) -> Room {
  Room {
    width: max(screen.0 / picture.columns_per_square, 1),
    height: max(screen.1 - footer_rows, 1),
  }
}

// This runs again after every key or timer, so the state changes only inside a handler.
pub fn show(edit app: App) {
  if ui.every("tick", tick) { app.tick() }
  if ui.is_pressed(:char('q'), help: "quit") { ui.quit() }

  ui.canvas((edit frame) => picture.draw(edit frame, app.dish))
  ui.label("{app.dish.specks.size.with_commas()} specks")
  ui.key_help()
}
