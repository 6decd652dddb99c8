// What the screen shows, and how keys and time reach the garden.
import io
import extra/term_ui as ui
import extra/tui { Key, Mods, Run, Style }
import ./app { App, Room }
import ./dish { Dish }
import ./keys
import ./layout
import ./palette { Palette }
import ./picture
import ./storage

const tick = 50ms

// The rows below the dish.
const footer_rows = 2

// Returns how many squares fit across and down a screen of this size. A dish needs at least one.
pub fn room_on(screen: (Int, Int)) -> Room {
  Room {
    width: max(screen.0 / picture.columns_per_square, 1),
    height: max(screen.1 - footer_rows, 1),
  }
}

// These have to fit in 80 columns.
const key_guide: [(Str, Str)] = [
  ("←↑↓→", ""),
  ("o", "oat"),
  ("s", "salt"),
  ("d", "line"),
  ("w", "wipe"),
  ("m", "mood"),
  ("space", "pause"),
  ("g", "grow"),
  ("v", "save"),
  ("r", "new"),
]

const help = """
  Specks follow each other's trails, and gather
  into veins that link the oats () and shun
  the salt ::
  An eaten flake leaves .. and a start shows as **

  arrows, h j k l   move, or with Shift, move far
  y u b n           move diagonally
  o                 drop an oat flake
  i                 mark a start for the mold
  s                 pour salt on one square
  d                 start or end a line of salt
  w                 wipe a patch clean
  m                 change the mold's mood
  space, p          pause or resume
  g                 grow again, from any starts
  v                 save the layout as a text file
  r                 start over, with the next layout
  q                 quit
  """

const help_width = 56

// The columns and rows that a dialog's border and padding take.
const dialog_frame = (4, 2)

// Returns whether all of the help shows at once. A narrow screen wraps it onto more rows.
fn help_fits(screen: (Int, Int)) -> Bool {
  columns = min(screen.0, help_width) - dialog_frame.0
  columns > 0 and tui.wrap([Run { text: help }], columns).size + dialog_frame.1 <= screen.1
}

// This runs again after every key, timer or resize. Fitting the dish again does no harm, and all
// other changes are made inside a handler.
pub fn show(edit app: App, screen: (Int, Int), palette: Palette) {
  app.fit(room_on(screen))
  if not app.is_paused and ui.every("tick", tick) { app.tick() }
  ui.intercept_keys(event => event is :key(key, mods) and press(edit app, key, mods, screen))

  ui.canvas((edit frame) => picture.draw(edit frame, app.dish, app.cursor, palette))
  ui.row(gap: 2, () => {
    ui.styled_text(status(app), wraps: false, width: :fill)
    ui.styled_text(guide_runs([("?", "help"), ("q", "quit")]), wraps: false)
  })

  if app.notice is some(notice) {
    // It wraps, so that a long name can't hide why a save failed.
    ui.text(notice, Style { bold: true })
  } else {
    ui.styled_text(guide_runs(key_guide), wraps: false)
  }

  if app.is_showing_help {
    ui.dialog("help", "Slime Mold Garden", width: :fixed(help_width), () => {
      if help_fits(screen) {
        ui.text(help)
      } else {
        // A dialog's own scrolling can't be given other keys.
        ui.scroll("help text", takes_focus: false, () => ui.text(help))
      }
    })
  }
}

// Carries out a key's command, and returns whether the key was taken. One that's taken closes the
// help first, unless it scrolls that.
fn press(edit app: App, key: Key, mods: Mods, screen: (Int, Int)) -> Bool {
  claim if key is not :char('w' | 'W' | 'r' | 'R') {
    app.dish.ground.keeps_lines_of(old app.dish.ground)
  }

  claim if key is not :char('g' | 'G' | 'r' | 'R') { app.dish.adds_nothing_to(old app.dish) }
  claim if key is :char('g' | 'G') { app.dish.has_layout_of(old app.dish) }

  // Scrolling the help never moves the cursor or changes the dish.
  claim if ui.scroll_by called { identical(app, old app) }

  // Nor does saving change the garden.
  claim if key is :char('v' | 'V') {
    identical(app.dish, old app.dish)
      and app.cursor == old app.cursor
      and app.is_paused == old app.is_paused
      and app.is_drawing_line == old app.is_drawing_line
  }

  command = keys.command_for(key, mods, app.is_showing_help and not help_fits(screen))
  if command is :scroll_help(rows) {
    ui.scroll_by("help text", rows)
    return true
  }

  app.notice = none
  if command is :pass_on { return false }
  app.is_showing_help = command is :toggle_help and not app.is_showing_help
  match command {
    :act(action) => app.apply(action)
    :save => save(edit app)
    :quit => ui.quit()
    :toggle_help | :scroll_help(_) | :no_job | :pass_on => {}
  }

  true
}

fn save(edit app: App) {
  saved = storage.save(app.dish.layout, app.file) catch e {
    app.notice = match e {
      layout.Refusal(refusal) => "Couldn't save: {refusal.message()}"
      io.Error(error) => "Couldn't save {error.unquoted()}"
    }

    return
  }

  var notice = "Saved to {saved.file.path.display()}"
  if saved.left_alone is some(name) {
    notice.add(". Left {name.display()} alone, as it has changed")
  }

  app.notice = notice
  app.file = saved.file
}

fn status(app: App) -> List<Run> {
  var runs = List<Run>()
  badge = Style { reverse: true, bold: true }
  if app.is_paused {
    runs.extend([Run { text: " PAUSED ", style: badge }, Run { text: " " }])
  }

  if app.is_drawing_line {
    runs.extend([Run { text: " POURING: d stops ", style: badge }, Run { text: " " }])
  }

  runs.push(Run { text: census(app.dish) })
  runs
}

fn census(dish: Dish) -> Text {
  if dish.specks.is_empty() {
    return "The mold is gone. Press g to regrow, r to start over."
  }

  specks = "{dish.specks.size.with_commas()} speck{if dish.specks.size == 1 { "" } else { "s" }}"
  "{specks}, {dish.flake_count().with_noun("flake", "flakes")}, {dish.temperament.name}"
}

fn guide_runs(guide: [(Str, Str)]) -> List<Run> {
  var runs = List<Run>()
  for (key, job) in guide {
    if not runs.is_empty() { runs.push(Run { text: "  " }) }
    runs.push(Run { text: key, style: Style { bold: true } })
    if not job.is_empty() {
      runs.push(Run { text: " {job}", style: Style { dim: true } })
    }
  }

  runs
}
