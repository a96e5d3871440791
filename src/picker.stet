// The dialog that ranks the spares for a position.
import extra/term_ui as ui
import extra/tui { Style }
import ./app { App }
import ./balance
import ./board { Place }
import ./cells
import ./lifts { CraneWork }
import ./spares { Spare }
import ./styles
import ./wording

const columns = [
  ui.TableColumn { title: "Spare" },
  ui.TableColumn { title: "kg·m", width: :fit, align: :right },
  ui.TableColumn { title: "Imbalance", width: :fit, align: :right },
  ui.TableColumn { title: "Verdict", width: :fixed(10) },
  ui.TableColumn { title: "Extra crane work", width: :fit },
]

// A spare's crane work depends only on where it is now. Each figure takes a new lift list, so it's
// worked out when it's first shown, and kept in `work_from`.
pub type Picker {
  target: Place,
  ranked: List<Spare>,
  selected: Size = 0,
  work_from: Map<Place, CraneWork> = Map(),
}

// Returns none, and says why, if there's nothing to choose from.
pub fn open(edit state: App) -> Picker? {
  index = state.turbine_here() else {
    state.warn("Point to a position on a rotor to rank the spares for it.")
    return none
  }

  turbine = state.survey.farm.turbines[index]
  ranked = spares.rank(state.survey.farm, turbine, state.cursor.position)
  if ranked.is_empty() {
    state.warn("There are no {turbine.blade_type} blades in the yard.")
    return none
  }

  Picker { target: turbine.place(state.cursor.position), ranked }
}

// Returns whether the dialog has closed.
pub fn Picker.show(edit self, edit state: App) -> Bool {
  var is_closed = false
  ui.dialog("spares", "Spares for {@target.label()}, best first", width: :fixed(76), () => {
    rows = min(@ranked.size, 10) + 1
    @selected = ui.table_list(
      "ranked",
      columns,
      @ranked.size,
      @selected,
      height: :fixed(rows),
      (row, column) => { @cell(state, row, column) },
    )

    chosen = copy @ranked[@selected]
    ui.separator()
    ui.text(wording.blade(state.survey.farm.blades[chosen.blade]))
    ui.text(assumption(state, chosen))
    ui.label("Enter choose   Esc cancel", style: styles.muted)
    if ui.is_pressed(:escape) { is_closed = true }
    if ui.is_pressed(:enter) {
      state.move(chosen.blade, @target)
      is_closed = true
    }
  })

  is_closed
}

fn Picker.cell(edit self, state: App, row: Size, column: Size) {
  spare = copy @ranked[row]
  blade = state.survey.farm.blades[spare.blade]
  match column {
    0 => cells.label(blade.serial, Style { reverse: row == @selected })
    1 => ui.label("{balance.rounded_moment(blade)}", align: :right)
    2 => ui.label(wording.imbalance(spare.rotor), align: :right)
    3 => {
      verdict = spare.rotor.verdict
      label = if verdict is :passes and not spare.partners.is_empty() {
        "could pass"
      } else {
        verdict.label
      }

      ui.label(label, style: styles.verdict(verdict))
    }
    else => {
      work = @work_from.get_or_insert_by(
        blade.now,
        () => state.survey.work_after_move(spare.blade, @target),
      )
      ui.label(wording.extra_work(state.survey.work, work))
    }
  }
}

fn assumption(state: App, spare: Spare) -> Text {
  if spare.rotor.imbalance is none { return "There aren't enough spares to fill this rotor." }
  if spare.partners.is_empty() { return "" }
  partners = spare.partners.map(index => "{state.survey.farm.blades[index].serial}")
  "That imbalance is with {partners.join(" and ")} fitted too."
}
