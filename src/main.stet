// slime
//
// Grows a slime mold in the terminal until the user quits.
import cli
import io
import screen_io { ScreenIo }
import terminal
import extra/term_ui as ui
import ./app { App }
import ./palette
import ./view

// Grows a slime mold in the terminal, for you to feed with oats and steer with salt.
data Options is cli.Cli {}

// How long the program has to finish after a signal such as SIGTERM.
const time_to_stop = 5s

// Takes over the terminal, runs the view until it ends, and then puts the terminal back.
fn run_on_screen() -> ui.Ending {
  (ending, received) = terminal.full_screen(time_to_stop, screen => with ScreenIo = screen.io() {
    look = palette.for_terminal(ScreenIo.palette())
    var app = App.new(view.room_on(screen.size()), :scatter, Random.below(Int.max_value()))

    // `ui.run` would copy the whole dish twice for each event.
    options = ui.Options { uses_mouse: false }
    ui.run_without_undo(options, (edit provider) => with ui.View = edit provider {
      view.show(edit app, screen.size(), look)
    })
  })

  // If a signal stopped the program, it exits by that signal once main has returned.
  if received is some(signal) { Signals.exit_with_signal(signal) }
  ending
}

fn main() -> u8 {
  _ = cli.read<Options>("slime") catch e { return cli.report(e) }
  ending = run_on_screen() catch e { return io.report(1, "slime: can't use the terminal: {e}") }

  match ending {
    :quit => 0
    :interrupted => 130  // as a shell reports Ctrl-C
  }
}
