// Runs the view with no terminal, for the tests of each screen.
import unicode
import extra/term_ui as ui
import extra/tui { Frame }
import ./app { App }
import ./board { Board }
import ./view { Screen }

pub const up = "\x1b[A"
pub const down = "\x1b[B"
pub const right = "\x1b[C"
pub const left = "\x1b[D"
pub const escape = "\x1b"

pub data Desk { screen: Screen, session: ui.Session }

pub fn Desk.new(take farm: Board, size: (Int, Int) = (80, 24)) -> Desk {
  Desk { screen: Screen { app: App.new(farm) }, session: ui.Session.new(size, view.theme) }
}

pub fn Desk.farm(self) -> Board { @screen.app.survey.farm }

pub fn Desk.frame(edit self) -> Frame {
  @session.render((edit provider) => with ui.View = edit provider { view.show(edit @screen) })
}

// An Esc among the keys is a key of its own, as if a pause followed it.
pub fn Desk.press(edit self, keys: Str) {
  @session.send_keys(keys, uses_alt: false)
  _ = @frame()
}

// Leaves one space between each word and the next.
pub fn squeeze(text: Str) -> Text { text.words().list().join(" ") }

// The screen's rows, without the padding between words.
pub fn Desk.rows(edit self) -> List<Text> { @frame().text().lines().map(line => squeeze(line)) }

// Whether one of those rows has this text.
pub fn Desk.shows(edit self, text: Str) -> Bool { @rows().any(row => row.contains(text)) }

// Whether the screen has all these words in order, over however many rows.
pub fn Desk.reads(edit self, words: Str) -> Bool {
  screen = @frame().text()
  unboxed = unicode.split_where(screen, c => c is '─'..='╿').join(" ")
  squeeze(unboxed).contains(squeeze(words))
}

pub fn Desk.highlighted(edit self) -> Text { ui.highlighted_text(@frame()).trim() }
