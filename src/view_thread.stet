// Runs the view on a helper thread. Any key can be slow on a large board, and there a signal can
// stop it in time for the last save.
import cores
import tasks
import extra/term_ui as ui
import ./board { Board }
import ./view { Screen }

// How long the keys that had been pressed get after a signal, so that a move isn't lost.
const time_for_last_keys = 2s

// `stopped_at` is when a signal first interrupted the view.
pub data ViewThread { screen: Screen, stopped_at: MonotonicTime? = none }

pub fn ViewThread.farm(self) -> read Board { @screen.app.survey.farm }

// Runs one pass of the view. If a signal interrupts that, it's tried again in the time that's left.
pub fn ViewThread.show(edit self, edit provider: ui.ViewProvider) {
  var shown = try_pass(@screen, provider, is_stopping: false)
  if shown is none {
    stopped_at = @stopped_at else Clock.monotonic()
    @stopped_at = stopped_at
    time_left = stopped_at + time_for_last_keys - Clock.monotonic()
    if time_left <= 0s { return }
    shown = tasks.uncanceled(time_left, () => try_pass(@screen, provider, is_stopping: true))
  }

  (@screen, provider) = shown else return
}

// Returns the screen and the widgets as the pass leaves them, or none if it's interrupted.
fn try_pass(
  screen: Screen,
  provider: ui.ViewProvider,
  is_stopping: Bool,
) -> (Screen, ui.ViewProvider)? {
  cores.compute(() => {
    var next = copy screen, widgets = copy provider
    with ui.View = edit widgets { view.show(edit next, is_stopping) }
    (next, widgets)
  })
}
