// slime
//
// Grows a slime mold in the terminal until the user quits.
import cli
import io
import screen_io { ScreenIo }
import system
import terminal
import extra/term_ui as ui
import ./app { App }
import ./layout
import ./palette
import ./storage { Opened }
import ./view

// Grows a slime mold in the terminal, for you to feed with oats and steer with salt.
data Options {
  file: cli.File?,  // a layout to open
}

Options is cli.Cli { file as "FILE" }

// How long the program has to finish after a signal such as SIGTERM.
const time_to_stop = 5s

// Takes over the terminal, runs the view until it ends, and then puts the terminal back.
fn run_on_screen(opened: Opened?) -> ui.Ending {
  (ending, received) = terminal.full_screen(time_to_stop, screen => with ScreenIo = screen.io() {
    look = palette.for_terminal(ScreenIo.palette())
    (room, seed) = (view.room_on(screen.size()), Random.below(Int.max_value()))
    var app = match opened {
      some(it) => App.opened(room, it.items, it.file, seed)
      none => App.new(room, :scatter, seed)
    }

    // `ui.run` would copy the whole dish twice for each event.
    options = ui.Options { uses_mouse: false }
    ui.run_without_undo(options, (edit provider) => with ui.View = edit provider {
      view.show(edit app, screen.size(), look)
    })
  })

  // If a signal stopped the program, it exits by that signal once main has returned.
  if received is some(signal) { Signals.exit_with_signal(signal) }
  ending
}

fn main() -> u8 {
  options = cli.read<Options>("slime") catch e { return cli.report(e) }
  var opened: Opened? = none
  if options.file is some(file) {
    opened = storage.open(file.path()) catch e {
      why = match e {
        layout.Refusal(refusal) => "{file.text()}: {refusal.message()}"
        io.Error(error) => error.unquoted()
      }

      return io.report(1, "slime: can't open {system.unquoted_line(why)}")
    }
  }

  ending = run_on_screen(opened) catch e {
    return io.report(1, "slime: can't use the terminal: {e}")
  }

  match ending {
    :quit => 0
    :interrupted => 130  // as a shell reports Ctrl-C
  }
}
