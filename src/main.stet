// blades FILE [--lifts]
//
// Sorts a wind farm's blades into balanced sets of three, on a board that's kept in FILE.
import cli
import file_changes
import io
import screen_io { ScreenIo }
import terminal
import extra/term_ui as ui
import ./app { App }
import ./report
import ./storage { Saved }
import ./styles
import ./survey { Survey }
import ./view { Screen }

// Sorts turbine blades into balanced sets of three, on a board that's kept in FILE.
data Options {
  file: cli.File,
  lifts: Bool,  // print the lift list and exit
}

Options is cli.Cli { file as "FILE" }

// **One way to write.** Every save first checks that nobody else has changed the file.
claim never uses files except [file_changes.snapshot, file_changes.Snapshot.replace_if_unchanged]
claim never uses file_changes.Snapshot.replace_if_unchanged except [Saved.update]

// How long the program has to finish after a signal such as SIGTERM.
const time_to_stop = 5s

const save_interval = 250ms

// How often a board that's saved is checked to be still in its file.
const check_interval = 2s

// `save_problem` says why the last save failed.
type State { screen: Screen, saved: Saved, save_problem: Text = "" }

fn State.save(edit self, path: Path) { @saved.update(path, @screen.app.survey.farm) }

// A save that fails is tried again, and the screen says so until one succeeds.
fn autosave(edit state: State, path: Path) {
  is_saved = state.saved.holds(state.screen.app.survey.farm)
  if ui.every("save", if is_saved { check_interval } else { save_interval }) {
    state.save_problem = ""
    state.save(path) catch e { state.save_problem = "NOT SAVED: {e.unquoted()}" }
  }

  if state.save_problem.is_empty() { return }

  // The warning floats over a blank row, so that no dialog or short screen can hide it.
  ui.label("")
  ui.overlay(:bottom_left, width: :fill, () => ui.text(state.save_problem, style: styles.warning))
}

// Takes over the terminal, runs the view until it ends, and then puts the terminal back.
fn run_on_screen(edit state: State, path: Path) -> ui.Ending {
  options = ui.Options { theme: view.theme, uses_mouse: false }
  (ending, received) = terminal.full_screen(time_to_stop, screen => with ScreenIo = screen.io() {
    ui.run(edit state, options, (edit draft, edit provider) => with ui.View = edit provider {
      view.show(edit draft.screen)
      autosave(edit draft, path)
    })
  })

  // If a signal stopped the program, it exits by that signal once main has returned.
  if received is some(signal) { Signals.exit_with_signal(signal) }
  ending
}

table exit_code(ending: ui.Ending) -> u8 {
  :quit        => 0
  :interrupted => 130  // as a shell reports Ctrl-C
}

fn main() -> u8 {
  options = cli.read<Options>("blades") catch e { return cli.report(e) }
  path = options.file.path()
  (farm, saved) = storage.load(path) catch e {
    return io.report(1, "blades: can't read the board: {e}")
  }

  if options.lifts {
    if not saved.has_file() { return io.report(1, "blades: there's no such board") }
    Console.print(report.text(Survey.new(farm)))
    return 0
  }

  var state = State { screen: Screen { app: App.new(farm) }, saved }
  code = exit_code(run_on_screen(edit state, path)) catch e {
    io.report(1, "blades: can't use the terminal: {e}")
  }

  state.save(path) catch e {
    Console.print(storage.encode(state.screen.app.survey.farm))
    return io.report(1, "blades: can't save the board, so it's printed above: {e}")
  }

  code
}
