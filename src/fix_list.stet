// The dialog that lists a rotor's fixes.
import unicode
import extra/term_ui as ui
import extra/tui { Style }
import ./app { App }
import ./board { Blade, Board, Position }
import ./cells
import ./fixes { Fix }
import ./quotes { Shortlist }
import ./refits { IndexedBoard }
import ./styles
import ./wording

const columns = [
  ui.TableColumn { title: "Fix", width: :fixed(6) },
  ui.TableColumn { title: "At", width: :fixed(5) },
  ui.TableColumn { title: "kg·m", width: :fit, align: :right },
  ui.TableColumn { title: "Other rotor" },
  ui.TableColumn { title: "kg·m", width: :fit, align: :right },
  ui.TableColumn { title: "Extra crane work", width: :fit },
]

// Three spares replace three blades.
const most_moves = 6

pub type FixList { row: Size, listed: Shortlist, selected: Size = 0 }

// Returns none, and says why, if there's nothing to choose from.
pub fn open(edit state: App) -> FixList? {
  claim state.survey == (old state).survey
  claim (result is not none)
    == ((old state).turbine_here() is some(pointed)
      and not fixes.is_passing(state.survey.farm, pointed)
      and fixes.has_fix(state.survey.farm, pointed))

  row = state.turbine_here() else {
    state.warn("Point to a rotor to list its fixes.")
    return none
  }

  name = state.survey.farm.turbines[row].name
  if fixes.passes(state.survey.farm, row) {
    state.warn("{name} already passes.")
    return none
  }

  listed = quotes.shortlist(IndexedBoard.new(state.survey.farm), row)
  if listed.quotes.is_empty() {
    state.warn("{name} has no fix by spares, a swap or a chain.")
    return none
  }

  FixList { row, listed }
}

// Returns whether the dialog has closed.
pub fn FixList.show(edit self, edit state: App) -> Bool {
  var is_closed = false
  name = unicode.truncate_start(state.survey.farm.turbines[@row].name, 50)
  ui.dialog("fixes", "Fixes for {name}, best first", width: :fixed(80), () => {
    count = @listed.quotes.size
    @selected = ui.table_list(
      "listed",
      columns,
      count,
      @selected,
      height: :fixed(count + 1),
      (row, column) => { @cell(state, row, column) },
    )

    chosen = copy @listed.quotes[@selected].fix
    ui.separator()
    moves(chosen.moved_blades(state.survey.farm))
    caveat = if @listed.may_miss_cheaper { "   {wording.tangled}" } else { "" }
    ui.label("Enter apply   Esc cancel{caveat}", style: styles.muted)
    if ui.is_pressed(:escape) { is_closed = true }
    if ui.is_pressed(:enter) {
      state.apply_fix(chosen)
      is_closed = true
    }
  })

  is_closed
}

fn FixList.cell(self, state: App, row: Size, column: Size) {
  quote = @listed.quotes[row]
  fix = quote.fix
  farm = state.survey.farm
  match column {
    0 => ui.label(fix.kind.label, style: Style { reverse: row == @selected })
    1 => ui.label(fix.positions(farm).map(position => position.letter).join(" "))
    2 => ui.label("{fix.here.imbalance}", align: :right)
    3 => if fix.there is some(there) { cells.turbine(farm.turbines[there.row].name) }
    4 => if fix.there is some(there) { ui.label("{there.imbalance}", align: :right) }
    else => ui.label(wording.extra_work(state.survey.work, quote.work))
  }
}

fn moves(moved: [Blade]) {
  serial_width =
    moved.map(blade => tui.display_width(blade.serial)).max() else panic("a fix moves a blade")
  ui.column(height: :fixed(most_moves), () => {
    for blade in moved {
      ui.row(gap: 1, () => {
        ui.column(
          width: :fixed(min(serial_width, 35)),
          () => cells.label(blade.serial, styles.plain),
        )
        ui.label("to", width: :fixed(2))
        cells.label(blade.planned.label(), styles.plain)
      })
    }
  })
}
