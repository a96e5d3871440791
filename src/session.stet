// A session on the terminal. It shows the board, saves it as it changes, and ends with a last save.
import io
import screen_io { ScreenIo }
import sockets
import terminal
import extra/term_ui as ui
import ./app { App }
import ./board { Board }
import ./display { Backlog }
import ./last_save { Fate }
import ./storage { Saved }
import ./styles
import ./view { Screen }
import ./view_thread { ViewThread }

// How long the program has to finish after a signal such as SIGTERM.
const time_to_stop = 5s

const save_interval = 250ms

// How often a board that's saved is checked to be still in its file.
const check_interval = 2s

type State {
  thread: ViewThread,
  saved: Saved,
  // Why the latest save failed.
  save_problem: Text = "",
}

table exit_code(ending: ui.Ending) -> u8 {
  :quit        => 0
  :interrupted => 130  // as a shell reports Ctrl-C
}

// Takes over the terminal, puts it back, and then says what became of the board. Returns the exit
// code, though after a signal the program exits by that signal once main has returned.
pub fn run(take farm: Board, take saved: Saved) -> u8 {
  // **Printed as a last resort.** What's announced is what became of the board.
  claim after last_save.save_or_copy(_, _) returned _ { last_save.announce called }
  claim before last_save.announce(told) {
    every last_save.save_or_copy returned found { identical(told, found) }
  }

  var state = State { thread: ViewThread { screen: Screen { app: App.new(farm) } }, saved }

  // `full_screen` can only return a plain value, so this is set from inside it. It stays none if
  // the terminal can't be used, and then there's nothing to save.
  var fate: Fate? = none
  code = {
    (ending, received) = terminal.full_screen(time_to_stop, screen => with ScreenIo = screen.io() {
      (ended, found) = show_until_last_save(screen, edit state)
      fate = found
      ended
    })

    if received is some(signal) { Signals.exit_with_signal(signal) }
    exit_code(ending)
  } catch e {
    io.report(1, "blades: can't use the terminal: {e}")
  }

  if fate is some(known) { announce_despite_signals(known) }
  if fate is some(:saved) { code } else { 1 }
}

// A signal that comes now waits for a board that's being printed.
fn announce_despite_signals(fate: Fate) {
  (_, received) = sockets.until_signal([:int, :term, :hup, :quit], time_to_stop, () => {
    last_save.announce(fate)
  })

  if received is some(signal) { Signals.exit_with_signal(signal) }
}

// The last save comes before the terminal is put back, which never finishes if it has stalled.
fn show_until_last_save(screen: terminal.Screen, edit state: State) -> (ui.Ending, Fate) {
  claim before display.finish() { last_save.save_or_copy called }

  // It's given the board that was last on the screen.
  claim every last_save.save_or_copy(_, given) returned _ { given == state.thread.farm() }

  options = ui.Options { theme: view.theme, uses_mouse: false }
  with Backlog = display.Unsent {} {
    ending = with ScreenIo = display.Interruptible { screen } {
      ui.run(edit state, options, (edit draft, edit provider) => {
        draft.thread.show(edit provider)
        with ui.View = edit provider { autosave(edit draft) }
      })
    }

    fate = as_cleanup(() => last_save.save_or_copy(edit state.saved, state.thread.farm()))
    display.finish()
    (ending, fate)
  }
}

// A save that fails is tried again, and the screen says so until one succeeds.
fn autosave(edit state: State) {
  is_saved = state.saved.holds(state.thread.farm())
  if ui.every("save", if is_saved { check_interval } else { save_interval }) {
    state.save_problem = ""
    state.saved.update(state.thread.farm()) catch e { state.save_problem = e.unquoted() }
  }

  if state.save_problem.is_empty() { return }

  // A terminal that's closed shows no message, so this says in advance where the copy will be.
  warning = "NOT SAVED: {state.save_problem}\n"
    + "If you leave, look in {state.saved.copy_path(1)}, or the next free number."

  // The first makes room. The second floats over it, so that no dialog or short screen can hide it.
  ui.text(warning)
  ui.overlay(:bottom_left, width: :fill, () => ui.text(warning, style: styles.warning))
}
