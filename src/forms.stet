// The dialogs in which blades and turbines are entered and corrected.
import extra/term_ui as ui
import ./app { App }
import ./board { Blade, Place, Refusal, Turbine }
import ./styles
import ./units { Name }
import ./wording

table Field     | title: Str          | advice: Str {
  serial        | "Serial"            | "Enter the blade's serial."
  turbine_name  | "Name"              | "Enter the turbine's name."
  blade_type    | "Blade type"        | "Enter a blade type."
  mass          | "Mass (kg)"         | "Enter 0.1 to 1000000 kg, to one decimal at most."
  balance_point | "Balance point (m)" | "Enter 0.001 to 1000 m, to three decimals at most."
  tolerance     | "Tolerance (kg·m)"  | "Enter 0 to 1000000000 kg·m, to one decimal at most."
}

type Subject = new_blade(Place) | blade(Size) | new_turbine | turbine(Size)

pub type Form { title: Text, subject: Subject, typed: Map<Field, Text>, problem: Text = "" }

// A blade that's entered on a rotor is probably of its type, and any other of the last one's.
pub fn new_blade(state: App) -> Form? {
  place = try state.place_here()
  farm = state.survey.farm
  likely_type = if state.turbine_here() is some(index) {
    "{farm.turbines[index].blade_type}"
  } else {
    "{farm.blades.last()?.blade_type else ""}"
  }

  Form {
    title: "New blade, now {wording.at(place)}",
    subject: :new_blade(place),
    typed: Map.of_pairs([
      (:serial, ""),
      (:blade_type, likely_type),
      (:mass, ""),
      (:balance_point, ""),
    ]),
  }
}

pub fn blade(state: App) -> Form? {
  index = try state.blade_here()
  found = state.survey.farm.blades[index]
  typed = Map<Field, Text>.of_pairs([
    (:serial, "{found.serial}"),
    (:blade_type, "{found.blade_type}"),
    (:mass, "{found.mass}"),
    (:balance_point, "{found.balance_point}"),
  ])
  Form { title: "Blade {found.serial}", subject: :blade(index), typed }
}

// A new turbine is probably like the last one.
pub fn new_turbine(state: App) -> Form {
  last = state.survey.farm.turbines.last()
  Form { title: "New turbine", subject: :new_turbine, typed: turbine_fields("", last) }
}

pub fn turbine(state: App) -> Form? {
  index = try state.turbine_here()
  found = state.survey.farm.turbines[index]
  Form {
    title: "Turbine {found.name}",
    subject: :turbine(index),
    typed: turbine_fields(found.name, found),
  }
}

fn turbine_fields(name: Str, model: Turbine?) -> Map<Field, Text> {
  Map.of_pairs([
    (:turbine_name, "{name}"),
    (:blade_type, "{model?.blade_type else ""}"),
    (:tolerance, if model is some(found) { "{found.tolerance}" } else { "" }),
  ])
}

// Returns whether the form has closed.
pub fn Form.show(edit self, edit state: App) -> Bool {
  var is_closed = false
  fields = @typed.keys()
  ui.dialog("form", copy @title, width: :fixed(60), () => {
    for at, field in fields {
      var is_entered = false
      ui.row(() => {
        ui.label(field.title, width: :fixed(19))
        is_entered = ui.text_input(field.name, edit @typed[field])
      })

      if is_entered {
        if fields.get(at + 1) is some(next) {
          ui.focus(next.name)
        } else {
          is_closed = @submit(edit state)
        }
      }
    }

    ui.text(if @problem.is_empty() { " " } else { @problem }, style: styles.warning)
    if @typed.has(:balance_point) {
      ui.label("The balance point is measured from the rotor's axis.", style: styles.muted)
    }

    ui.label("Enter next field, then save   Ctrl-U clear   Esc cancel", style: styles.muted)
    if ui.is_pressed(:escape) { is_closed = true }
  })

  is_closed
}

// Returns whether the board took it. If not, the focus goes to the field that's at fault.
fn Form.submit(edit self, edit state: App) -> Bool {
  @apply(edit state) catch e {
    (problem, field): (Text, Field) = match e {
      Field(invalid) => ("{invalid.advice}", invalid)
      Refusal(refusal) => (wording.refusal(refusal), @typed.key_at(0))
    }

    @problem = problem
    ui.focus(field.name)
    return false
  }

  true
}

fn Form.apply(self, edit state: App) {
  before = copy state.survey.farm
  var serials = before.blades.map(each => copy each.serial)
  var names = before.turbines.map(each => copy each.name)
  types = before.turbines.map(each => copy each.blade_type)
    + before.blades.map(each => copy each.blade_type)
  match @subject {
    :new_blade(place) => state.add_blade(@read_blade(serials, types, place, place))
    :blade(index) => {
      serials.remove(index)
      revised = @read_blade(serials, types, before.blades[index].now, before.blades[index].planned)
      state.change("Changed {revised.serial}.", (edit farm) => farm.revise_blade(index, revised))
    }
    :new_turbine => state.add_turbine(@read_turbine(names, types))
    :turbine(index) => {
      names.remove(index)
      revised = @read_turbine(names, types)
      state.change("Changed {revised.name}.", (edit farm) => farm.revise_turbine(index, revised))
    }
  }
}

fn Form.read_blade(
  self,
  other_serials: [Name],
  types: [Name],
  now: Place,
  planned: Place,
) -> Blade {
  serial = units.read_name(@typed[:serial], other_serials) else fail Field.serial
  blade_type = units.read_name(@typed[:blade_type], types) else fail Field.blade_type
  mass = units.read_mass(@typed[:mass]) else fail Field.mass
  balance_point = units.read_balance_point(@typed[:balance_point]) else fail Field.balance_point
  Blade { serial, blade_type, mass, balance_point, now, planned }
}

fn Form.read_turbine(self, other_names: [Name], types: [Name]) -> Turbine {
  name = units.read_name(@typed[:turbine_name], other_names) else fail Field.turbine_name
  blade_type = units.read_name(@typed[:blade_type], types) else fail Field.blade_type
  tolerance = units.read_tolerance(@typed[:tolerance]) else fail Field.tolerance
  Turbine { name, blade_type, tolerance }
}
