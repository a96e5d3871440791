// blades FILE [--lifts [--from NAME]]
//
// Sorts a wind farm's blades into balanced sets of three, on a board that's kept in FILE.
import cli
import file_changes
import io
import screen_io { ScreenIo }
import sockets
import terminal
import extra/term_ui as ui
import ./app { App }
import ./board { Board }
import ./report
import ./storage { Saved }
import ./styles
import ./survey { Survey }
import ./units { Name }
import ./view { Screen }

// Sorts turbine blades into balanced sets of three, on a board that's kept in FILE.
data Options {
  file: cli.File,
  lifts: Bool,  // print the lift list and exit
  from: Text?,  // with --lifts, start at this turbine
}

Options is cli.Cli { file as "FILE", from as "--from NAME" }

// **Two ways to write.** A save first checks that nobody else has changed the file, and a copy only
// takes a name that's free.
claim never uses files except [
  file_changes.snapshot,
  file_changes.Snapshot.replace_if_unchanged,
  io.save_new,
]

claim never uses file_changes.Snapshot.replace_if_unchanged except [Saved.update]
claim never uses io.save_new except [storage.keep_copy]

// **Only FILE is saved to.** A `Saved` can only come from `load`, and only writes to the file that
// was loaded.
claim before storage.load(path) {
  any cli.read<Options>(_, _, _, _, _) returned options { path == options.file.path() }
}

// A copy is always named after FILE.
claim before storage.keep_copy(path, _) {
  any cli.read<Options>(_, _, _, _, _) returned options { path == options.file.path() }
}

// **Printing writes nothing.** With --lifts, neither of the two ways to write is used.
claim before Saved.update(_, _) {
  any cli.read<Options>(_, _, _, _, _) returned options { not options.lifts }
}

claim before storage.keep_copy(_, _) {
  any cli.read<Options>(_, _, _, _, _) returned options { not options.lifts }
}

// How long the program has to finish after a signal such as SIGTERM.
const time_to_stop = 5s

const save_interval = 250ms

// How often a board that's saved is checked to be still in its file.
const check_interval = 2s

// `save_problem` says why the last save failed.
type State { screen: Screen, saved: Saved, save_problem: Text = "" }

// A save that fails is tried again, and the screen says so until one succeeds.
fn autosave(edit state: State) {
  is_saved = state.saved.holds(state.screen.app.survey.farm)
  if ui.every("save", if is_saved { check_interval } else { save_interval }) {
    state.save_problem = ""
    state.saved.update(state.screen.app.survey.farm) catch e { state.save_problem = e.unquoted() }
  }

  if state.save_problem.is_empty() { return }

  // A terminal that's closed shows no message, so this says in advance where the copy will be.
  warning = "NOT SAVED: {state.save_problem}\n"
    + "If you leave, look in {storage.copy_path(state.saved.path, 1)}, or the next free number."

  // The first makes room. The second floats over it, so that no dialog or short screen can hide it.
  ui.text(warning)
  ui.overlay(:bottom_left, width: :fill, () => ui.text(warning, style: styles.warning))
}

// Takes over the terminal, runs the view until it ends, and then puts the terminal back.
fn run_on_screen(edit state: State) -> ui.Ending {
  options = ui.Options { theme: view.theme, uses_mouse: false }
  (ending, received) = terminal.full_screen(time_to_stop, screen => with ScreenIo = screen.io() {
    ui.run(edit state, options, (edit draft, edit provider) => with ui.View = edit provider {
      view.show(edit draft.screen)
      autosave(edit draft)
    })
  })

  // If a signal stopped the program, it exits by that signal once main has returned.
  if received is some(signal) { Signals.exit_with_signal(signal) }
  ending
}

table exit_code(ending: ui.Ending) -> u8 {
  :quit        => 0
  :interrupted => 130  // as a shell reports Ctrl-C
}

// Returns whether the board is in its own file. If it isn't, this says where it is.
fn save_at_end(edit saved: Saved, path: Path, farm: Board) -> Bool {
  // **Never lost.** The board is saved, or else copied, or else printed, and only one of those.
  claim result == (Saved.update(_, farm) returned _)
  claim (storage.keep_copy called) == not result
  claim (Console.print called) == not (result or storage.keep_copy(path, farm) returned _)
  claim before Console.print(printed) { printed == storage.encode(farm) }

  saved.update(farm) catch problem {
    kept = storage.keep_copy(path, farm) catch e {
      Console.print(storage.encode(farm))
      Log.line("blades: can't keep a copy of the board: {e}")
      Log.line("blades: can't save the board, so it's printed above: {problem}")
      return false
    }

    Log.line("blades: can't save the board, so it's kept in {kept.display()}: {problem}")
    return false
  }

  true
}

// Reads a name as a form does, and returns none unless it's a turbine's.
fn find_turbine(farm: Board, typed: Str) -> Name? {
  names = farm.turbines.map(turbine => copy turbine.name)
  name = try units.read_name(typed, names)
  if names.has(name) { name } else { none }
}

// Returns the exit code.
fn print_lifts(take farm: Board, from: Text?) -> u8 {
  var start: Name? = none
  if from is some(typed) {
    start = find_turbine(farm, typed)
    if start is none { return io.report(1, "blades: there's no turbine {typed}") }
  }

  Console.print(report.text(Survey.new(farm), start))
  0
}

fn main() -> u8 {
  options = cli.read<Options>("blades") catch e { return cli.report(e) }

  // A `where` on Options could say this, but `stet needs` would lose track of which file is used.
  if options.from is not none and not options.lifts {
    return cli.report(cli.invalid("blades", "--from needs --lifts"))
  }

  path = options.file.path()
  (farm, saved) = storage.load(path) catch e {
    return io.report(1, "blades: can't read the board: {e}")
  }

  if options.lifts {
    if not saved.has_file() { return io.report(1, "blades: there's no such board") }
    return print_lifts(farm, options.from)
  }

  var state = State { screen: Screen { app: App.new(farm) }, saved }
  code = exit_code(run_on_screen(edit state)) catch e {
    io.report(1, "blades: can't use the terminal: {e}")
  }

  // A signal that comes now, as when the terminal is closed just after q, waits for the last save.
  (is_saved, received) = sockets.until_signal([:int, :term, :hup, :quit], time_to_stop, () => {
    as_cleanup(() => save_at_end(edit state.saved, path, state.screen.app.survey.farm))
  })

  if received is some(signal) { Signals.exit_with_signal(signal) }
  if is_saved { code } else { 1 }
}
