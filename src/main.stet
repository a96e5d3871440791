// blades FILE
//
// Sorts a wind farm's blades into balanced sets of three, on a board that's kept in FILE.
import cli
import io
import screen_io { ScreenIo }
import terminal
import extra/term_ui as ui
import ./app { App }
import ./storage
import ./view

// Sorts turbine blades into balanced sets of three, on a board that's kept in FILE.
data Options { file: cli.File }

Options is cli.Cli { file as "FILE" }

// How long the program has to finish after a signal such as SIGTERM.
const time_to_stop = 5s

// Takes over the terminal, runs the view until it ends, and then puts the terminal back.
fn run_on_screen(edit state: App) -> ui.Ending {
  // Nothing uses Alt, so a key that quickly follows Esc is a key of its own.
  options = ui.Options { theme: view.theme, uses_mouse: false, uses_alt: false }
  (ending, received) = terminal.full_screen(time_to_stop, screen => with ScreenIo = screen.io() {
    ui.run(edit state, options, (edit draft, edit provider) => with ui.View = edit provider {
      view.show(edit draft)
    })
  })

  // If a signal stopped the program, it exits by that signal once main has returned.
  if received is some(signal) { Signals.exit_with_signal(signal) }
  ending
}

fn main() -> u8 {
  options = cli.read<Options>("blades") catch e { return cli.report(e) }
  (farm, _) = storage.load(options.file.path()) catch e {
    return io.report(1, "blades: can't read the board: {e}")
  }

  var state = App.new(farm)
  ending = run_on_screen(edit state) catch e {
    return io.report(1, "blades: can't use the terminal: {e}")
  }

  match ending {
    :quit => 0
    :interrupted => 130  // as a shell reports Ctrl-C
  }
}
