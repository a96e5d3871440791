// Draws the names of blades, turbines and places in a table. Long ones tend to differ at their
// ends, so one that doesn't fit its column loses its start.
import unicode
import extra/term_ui as ui
import extra/tui { Style }

// Fills whatever width its column has. The marks `before` and `after` the text stay in sight.
pub fn label(text: Str, style: Style, before: Str = "", after: Str = "") {
  ui.with_size(height: :fixed(1), (columns, _) => {
    room = columns - tui.display_width(before + after)
    ui.label("{before}{unicode.truncate_start(text, room)}{after}", style)
  })
}

// Its column goes by its widest cell, so this asks for the width of the whole name.
pub fn turbine(name: Str) {
  ui.with_size(width: :at_most(tui.display_width(name)), height: :fixed(1), (columns, _) => {
    ui.label(unicode.truncate_start(name, columns))
  })
}
