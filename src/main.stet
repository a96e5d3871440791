// blades FILE [--lifts [--from NAME]]
//
// Sorts a wind farm's blades into balanced sets of three, on a board that's kept in FILE.
import cli
import cores
import file_changes
import io
import screen_io { ScreenIo }
import sockets
import tasks
import terminal
import extra/term_ui as ui
import ./app { App }
import ./board { Board }
import ./display { Backlog }
import ./last_save { Fate }
import ./report
import ./storage { Saved }
import ./styles
import ./survey { Survey }
import ./units { Name }
import ./view { Screen }

// Sorts turbine blades into balanced sets of three, on a board that's kept in FILE.
data Options {
  file: cli.File,
  lifts: Bool,  // print the lift list and exit
  from: Text?,  // with --lifts, start at this turbine
}

Options is cli.Cli { file as "FILE", from as "--from NAME" }

// **Two ways to write.** A save first checks that nobody else has changed the file, and a copy only
// takes a name that's free.
claim never uses files except [
  file_changes.snapshot,
  file_changes.Snapshot.replace_if_unchanged,
  io.save_new,
]

claim never uses file_changes.Snapshot.replace_if_unchanged except [Saved.update]
claim never uses io.save_new except [storage.keep_copy]

// **Only FILE is saved to.** A `Saved` can only come from `load`, and only writes to the file that
// was loaded.
claim before storage.load(path) {
  any cli.read<Options>(_, _, _, _, _) returned options { path == options.file.path() }
}

// A copy is always named after FILE.
claim before storage.keep_copy(path, _) {
  any cli.read<Options>(_, _, _, _, _) returned options { path == options.file.path() }
}

// **Printing writes nothing.** With --lifts, neither of the two ways to write is used.
claim before Saved.update(_, _) {
  any cli.read<Options>(_, _, _, _, _) returned options { not options.lifts }
}

claim before storage.keep_copy(_, _) {
  any cli.read<Options>(_, _, _, _, _) returned options { not options.lifts }
}

// How long the program has to finish after a signal such as SIGTERM.
const time_to_stop = 5s

// How much of that is for the keys that had been pressed.
const time_for_last_keys = 2s

const save_interval = 250ms

// How often a board that's saved is checked to be still in its file.
const check_interval = 2s

type State {
  screen: Screen,
  saved: Saved,
  // Why the last save failed.
  save_problem: Text = "",
  // When a signal first interrupted the view.
  stopped_at: MonotonicTime? = none,
}

// A save that fails is tried again, and the screen says so until one succeeds.
fn autosave(edit state: State) {
  is_saved = state.saved.holds(state.screen.app.survey.farm)
  if ui.every("save", if is_saved { check_interval } else { save_interval }) {
    state.save_problem = ""
    state.saved.update(state.screen.app.survey.farm) catch e { state.save_problem = e.unquoted() }
  }

  if state.save_problem.is_empty() { return }

  // A terminal that's closed shows no message, so this says in advance where the copy will be.
  warning = "NOT SAVED: {state.save_problem}\n"
    + "If you leave, look in {storage.copy_path(state.saved.path, 1)}, or the next free number."

  // The first makes room. The second floats over it, so that no dialog or short screen can hide it.
  ui.text(warning)
  ui.overlay(:bottom_left, width: :fill, () => ui.text(warning, style: styles.warning))
}

// Any key can be slow on a large board, so the whole view runs where a signal can stop it, in time
// for the last save. It's then given a little longer, so that a move isn't lost.
fn show(edit state: State, edit provider: ui.ViewProvider) {
  var shown = show_aside(state.screen, provider, is_stopping: false)
  if shown is none {
    stopped_at = state.stopped_at else Clock.monotonic()
    state.stopped_at = stopped_at
    time_left = stopped_at + time_for_last_keys - Clock.monotonic()
    if time_left <= 0s { return }
    shown = tasks.uncanceled(time_left, () => show_aside(state.screen, provider, is_stopping: true))
  }

  (state.screen, provider) = shown else return
}

// Runs one pass of the view on a helper thread. Returns none if that's interrupted.
fn show_aside(
  screen: Screen,
  provider: ui.ViewProvider,
  is_stopping: Bool,
) -> (Screen, ui.ViewProvider)? {
  cores.compute(() => {
    var next = copy screen, widgets = copy provider
    with ui.View = edit widgets { view.show(edit next, is_stopping) }
    (next, widgets)
  })
}

// Runs the view until it ends, and then makes the last save. That comes before the terminal is put
// back, which never finishes if it has stalled.
fn run_and_save(
  screen: terminal.Screen,
  edit state: State,
  path: Path,
  edit fate: Fate,
) -> ui.Ending {
  claim before display.finish() { last_save.save_or_copy called }

  options = ui.Options { theme: view.theme, uses_mouse: false }
  with Backlog = display.Unsent {} {
    ending = with ScreenIo = display.Interruptible { screen } {
      ui.run(edit state, options, (edit draft, edit provider) => {
        show(edit draft, edit provider)
        with ui.View = edit provider { autosave(edit draft) }
      })
    }

    fate =
      as_cleanup(() => last_save.save_or_copy(edit state.saved, path, state.screen.app.survey.farm))
    display.finish()
    ending
  }
}

// Takes over the terminal for the session, and then puts it back.
fn run_on_screen(edit state: State, path: Path, edit fate: Fate) -> ui.Ending {
  (ending, received) = terminal.full_screen(time_to_stop, screen => with ScreenIo = screen.io() {
    run_and_save(screen, edit state, path, edit fate)
  })

  // If a signal stopped the program, it exits by that signal once main has returned.
  if received is some(signal) { Signals.exit_with_signal(signal) }
  ending
}

table exit_code(ending: ui.Ending) -> u8 {
  :quit        => 0
  :interrupted => 130  // as a shell reports Ctrl-C
}

// Reads a name as a form does, and returns none unless it's a turbine's.
fn find_turbine(farm: Board, typed: Str) -> Name? {
  names = farm.turbines.map(turbine => copy turbine.name)
  name = try units.read_name(typed, names)
  if names.has(name) { name } else { none }
}

// Returns the exit code.
fn print_lifts(take farm: Board, from: Text?) -> u8 {
  var start: Name? = none
  if from is some(typed) {
    start = find_turbine(farm, typed)
    if start is none { return io.report(1, "blades: there's no turbine {typed}") }
  }

  Console.print(report.text(Survey.new(farm), start))
  0
}

fn main() -> u8 {
  // **Printed as a last resort.** What's announced is what became of the board.
  claim after last_save.save_or_copy(_, _, _) returned _ { last_save.announce called }
  claim before last_save.announce(told) {
    every last_save.save_or_copy returned found { identical(told, found) }
  }

  options = cli.read<Options>("blades") catch e { return cli.report(e) }

  // A `where` on Options could say this, but `stet needs` would lose track of which file is used.
  if options.from is not none and not options.lifts {
    return cli.report(cli.invalid("blades", "--from needs --lifts"))
  }

  path = options.file.path()
  (farm, saved) = storage.load(path) catch e {
    return io.report(1, "blades: can't read the board: {e}")
  }

  if options.lifts {
    if not saved.has_file() { return io.report(1, "blades: there's no such board") }
    return print_lifts(farm, options.from)
  }

  var state = State { screen: Screen { app: App.new(farm) }, saved }
  var fate = Fate.saved
  code = exit_code(run_on_screen(edit state, path, edit fate)) catch e {
    io.report(1, "blades: can't use the terminal: {e}")
  }

  // A signal that comes now waits for a board that's being printed.
  (_, received) = sockets.until_signal([:int, :term, :hup, :quit], time_to_stop, () => {
    last_save.announce(fate)
  })

  if received is some(signal) { Signals.exit_with_signal(signal) }
  if fate is :saved { code } else { 1 }
}
