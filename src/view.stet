// The board's screen, and what each key does.
import extra/term_ui as ui
import extra/tui { Style }
import ./app { App, Cursor, Notice, Pane }
import ./balance
import ./board { Position }
import ./cells
import ./fix_list { FixList }
import ./forms { Form }
import ./picker { Picker }
import ./report
import ./styles
import ./wording

// The cursor is one cell and not a whole row, so the cells draw it themselves.
pub const theme = ui.Theme { selection: styles.strong, inactive_selection: styles.plain }

const rotor_columns = [
  ui.TableColumn { title: "Turbine", width: :at_most(16) },
  ui.TableColumn { title: "A" },
  ui.TableColumn { title: "B" },
  ui.TableColumn { title: "C" },
  ui.TableColumn { title: "Imbalance", width: :fit, align: :right },
  ui.TableColumn { title: "Limit", width: :fit, align: :right },
  ui.TableColumn { title: "Verdict", width: :fixed(10) },
]

const stock_columns = [
  ui.TableColumn { title: "Blade" },
  ui.TableColumn { title: "Type", width: :at_most(12) },
  ui.TableColumn { title: "kg·m", width: :fit, align: :right },
]

const key_list: List<(Text, Text)> = [
  ("arrows, Tab", "point to a position, or go to the next pane"),
  ("Space", "pick a blade up, then put it down or swap it"),
  ("Esc", "let go of the blade"),
  ("Enter", "rank the yard's spares for this position"),
  ("f", "list the fixes for this rotor"),
  ("F", "apply the first fix for every rotor that has one"),
  ("y, r", "send the blade to the yard, or the repair shop"),
  ("l", "show the lift list"),
  ("L", "show the lift list, starting at this turbine"),
  ("t, b", "add a turbine, or a blade that's in this place now"),
  ("e, E", "edit the blade, or the turbine"),
  ("d, D", "delete the blade, or the turbine"),
  ("m, M", "mark this blade's move, or the whole plan, as done"),
  ("X", "discard the plan"),
  ("u, U", "undo, redo"),
  ("q", "quit (changes are saved as you go)"),
]

const main_keys: List<(Text, Text)> = [
  ("space", "move"),
  ("enter", "spares"),
  ("f", "fixes"),
  ("l", "lifts"),
  ("u", "undo"),
  ("t", "turbine"),
  ("b", "blade"),
  ("?", "help"),
  ("q", "quit"),
]

pub type Dialog =
  | form(Form)
  | spares(Picker)
  | fixes(FixList)
  | lift_list(Frozen<List<report.Line>>, opener: Char)
  | help

pub data Screen { app: App, dialog: Dialog? = none }

// Draws the screen and takes a key. `is_stopping` is true once a signal has asked the program to
// stop, when there's only time for the quick keys that had already been pressed.
pub fn show(edit screen: Screen, is_stopping: Bool = false) {
  summary(screen.app)
  panes(edit screen.app)
  details(screen.app)
  notice(screen.app.notice)
  planning_keys(edit screen)
  lift_list_keys(edit screen)
  if is_stopping { quit_at_fixing_keys() } else { fixing_keys(edit screen) }
  entry_keys(edit screen)
  if ui.is_pressed(:char('?')) { screen.dialog = :help }
  if ui.is_pressed(:char('q')) { ui.quit() }
  if screen.dialog is none { bottom_line() } else { ui.label("") }

  edit dialog = screen.dialog else return
  is_closed = match edit dialog {
    :form(form) => form.show(edit screen.app)
    :spares(spares) => spares.show(edit screen.app)
    :fixes(fixes) => fixes.show(edit screen.app)
    :lift_list(lines, opener) => lift_list(lines.value, opener)
    :help => help()
  }

  if is_closed {
    screen.dialog = none
    ui.focus(screen.app.cursor.pane.name)
  }
}

fn summary(state: App) {
  passing = state.survey.passing()
  ui.row(gap: 2, padding: (1, 0), () => {
    ui.label("Rotors that pass: {passing} of {state.survey.rotors.size}", style: styles.strong)
    ui.spacer()
    ui.label("Crane: {wording.crane_work(state.survey.work)}", style: styles.strong)
  })
}

fn panes(edit state: App) {
  var cursor = copy state.cursor
  ui.panel("Rotors (kg·m)", height: :weighted(4), padding: (1, 0), () => {
    count = state.survey.rotors.size
    cursor.turbine = ui.table_list(
      "rotors",
      rotor_columns,
      count,
      cursor.turbine,
      (row, column) => { rotor_cell(state, row, column) },
    )
  })

  ui.row(height: :weighted(3), () => {
    cursor.yard_row = stock_panel(state, :yard, "Yard", state.survey.yard, cursor.yard_row)
    cursor.shop_row = stock_panel(state, :shop, "Repair shop", state.survey.shop, cursor.shop_row)
  })

  if Pane.all.first_where(pane => ui.has_focus(pane.name)) is some(pane) { cursor.pane = pane }
  state.point_at(cursor)
}

fn rotor_cell(state: App, row: Size, column: Size) {
  turbine = state.survey.farm.turbines[row]
  rotor = state.survey.rotors[row]
  match column {
    0 => cells.turbine(turbine.name)
    1..=3 => {
      position = Position.all[column - 1]
      is_here = state.turbine_here() == row and state.cursor.position == position
      blade_cell(state, state.survey.farm.find_planned(turbine.place(position)), is_here)
    }
    4 => ui.label(wording.imbalance(rotor), align: :right)
    5 => ui.label("{turbine.tolerance}", align: :right)
    else => ui.label(rotor.verdict.label, style: styles.verdict(rotor.verdict))
  }
}

// Returns the row that's selected.
fn stock_panel(state: App, pane: Pane, title: Str, blades: [Size], selected: Size) -> Size {
  var now_selected = selected
  ui.panel("{title} ({blades.size})", width: :fill, padding: (1, 0), () => {
    now_selected = ui.table_list(pane.name, stock_columns, blades.size, selected, (row, column) => {
      blade = state.survey.farm.blades[blades[row]]
      match column {
        0 => blade_cell(state, blades[row], state.cursor.pane == pane and row == selected)
        1 => ui.label(blade.blade_type)
        else => ui.label("{balance.rounded_moment(blade)}", align: :right)
      }
    })
  })

  now_selected
}

// A star marks a blade that the plan moves, and brackets the one that's held.
fn blade_cell(state: App, index: Size?, is_here: Bool) {
  found = index else return ui.label("(empty)", style: Style { dim: not is_here, reverse: is_here })
  blade = state.survey.farm.blades[found]
  (before, after, color): (Str, Str, tui.Color) = if state.held == found {
    ("[", "]", :magenta)
  } else if blade.now != blade.planned {
    ("*", "", :cyan)
  } else {
    ("", "", :usual)
  }

  cells.label(blade.serial, Style { color, reverse: is_here }, before, after)
}

fn details(state: App) {
  farm = state.survey.farm
  turbine = state.turbine_here().map(index => wording.turbine(farm.turbines[index]))
  blade = state.blade_here().map(index => wording.blade(farm.blades[index]))
  ui.column(padding: (1, 0), () => {
    if farm.turbines.is_empty() {
      ui.text("Press t to add a turbine, and then b to enter its blades.")
    } else {
      ui.text(turbine else "")
    }

    ui.text(blade else "")
  })
}

fn notice(shown: Notice) {
  ui.column(padding: (1, 0), () => {
    ui.text(shown.text, style: if shown.is_warning { styles.warning } else { styles.strong })

    // Discarding a plan can change every rotor.
    ui.column(height: :at_most(3), () => ui.text(shown.effect, style: styles.strong))
  })
}

// With the wider gaps of `ui.key_help`, these wouldn't fit 80 columns.
fn bottom_line() {
  runs = main_keys.flat_map(((key, action)) => {
    [
      tui.Run { text: key, style: styles.strong },
      tui.Run { text: " {action} ", style: styles.muted },
    ]
  })

  ui.styled_text(runs, wraps: false)
}

// Returns whether the dialog has closed.
fn lift_list(lines: [report.Line], opener: Char) -> Bool {
  var is_closed = false
  ui.dialog("lifts", "Lift list", width: :percent(100), height: :percent(100), () => {
    ui.scroll_list(
      "lines",
      lines.size,
      row => ui.text(lines[row].text, style: styles.line(lines[row].kind)),
    )
    ui.label("↑ ↓ scroll   Esc close", style: styles.muted)
    is_closed = is_dismissed(opener) or ui.is_pressed(:char('l'))
  })

  is_closed
}

// Returns whether the dialog has closed.
fn help() -> Bool {
  var is_closed = false
  ui.dialog("help", "Keys", width: :fixed(74), () => {
    for (keys, action) in key_list {
      ui.row(() => {
        ui.label(keys, style: styles.strong, width: :fixed(13))
        ui.label(action)
      })
    }

    ui.separator()
    ui.label("The board shows the plan. A * marks a blade that has yet to be moved.")
    ui.label("Esc close", style: styles.muted)
    is_closed = is_dismissed('?')
  })

  is_closed
}

// A dialog that's only read closes at Esc, at q and at the key that opened it.
fn is_dismissed(opener: Char) -> Bool {
  ui.is_pressed(:escape) or ui.is_pressed(:char('q')) or ui.is_pressed(:char(opener))
}

fn planning_keys(edit screen: Screen) {
  edit state = screen.app
  if state.cursor.pane is :rotors {
    if ui.is_pressed(:left) { state.turn(-1) }
    if ui.is_pressed(:right) { state.turn(1) }
  }

  if ui.is_pressed(:char(' ')) { state.pick_up_or_put_down() }
  if ui.is_pressed(:escape) { state.let_go() }
  if ui.is_pressed(:enter) and picker.open(edit state) is some(opened) {
    screen.dialog = :spares(opened)
  }

  if ui.is_pressed(:char('y')) { state.send_to(:yard) }
  if ui.is_pressed(:char('r')) { state.send_to(:shop) }
  if ui.is_pressed(:char('m')) { state.settle_blade() }
  if ui.is_pressed(:char('M')) { state.settle_all() }
  if ui.is_pressed(:char('X')) { state.discard_plan() }
  if ui.is_pressed(:char('u')) { state.undo() }
  if ui.is_pressed(:char('U')) { state.redo() }
}

fn lift_list_keys(edit screen: Screen) {
  if ui.is_pressed(:char('l')) {
    screen.dialog = :lift_list(Frozen.of(report.lines(screen.app.survey.value)), 'l')
  }

  if ui.is_pressed(:char('L')) and lifts_from_here(edit screen.app) is some(lines) {
    screen.dialog = :lift_list(Frozen.of(lines), 'L')
  }
}

// Returns none, and says why, if the cursor isn't on a rotor.
fn lifts_from_here(edit state: App) -> List<report.Line>? {
  // **Only a view.** It leaves the board as it is.
  claim state.survey == (old state).survey
  claim (result is none) == ((old state).turbine_here() is none)

  row = state.turbine_here() else {
    state.warn("Point to a rotor to start the lift list there.")
    return none
  }

  report.lines(state.survey.value, state.survey.farm.turbines[row].name)
}

fn fixing_keys(edit screen: Screen) {
  if ui.is_pressed(:char('f')) and fix_list.open(edit screen.app) is some(opened) {
    screen.dialog = :fixes(opened)
  }

  if ui.is_pressed(:char('F')) { screen.app.fix_farm() }
}

// A signal stops f and F. Quitting drops the keys behind them, which would now mean something else.
fn quit_at_fixing_keys() {
  if ui.is_pressed(:char('f')) or ui.is_pressed(:char('F')) { ui.quit() }
}

fn entry_keys(edit screen: Screen) {
  if ui.is_pressed(:char('t')) { screen.dialog = :form(forms.new_turbine(screen.app)) }

  if ui.is_pressed(:char('E')) {
    screen.open_form(forms.turbine(screen.app), wording.no_turbine)
  }

  if ui.is_pressed(:char('e')) { screen.open_form(forms.blade(screen.app), wording.no_blade) }
  if ui.is_pressed(:char('d')) { screen.app.delete_blade() }
  if ui.is_pressed(:char('D')) { screen.app.delete_turbine() }
  if ui.is_pressed(:char('b')) {
    if screen.app.place_here() is some(place)
        and screen.app.survey.farm.blocker(place) is some(holder) {
      screen.app.warn(wording.refusal(:occupied(holder.serial)))
    } else {
      screen.open_form(forms.new_blade(screen.app), wording.no_turbine)
    }
  }
}

fn Screen.open_form(edit self, take form: Form?, otherwise: Str) {
  if form is some(found) { @dialog = :form(found) } else { @app.warn(otherwise) }
}
