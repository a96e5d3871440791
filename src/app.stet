// The state of the interface, and what the planner can do to it. Nothing here uses the terminal.
import ./board { Board, Place, Position }
import ./survey { Survey }

pub type Pane = rotors | yard | shop

// Each pane remembers its own row.
pub data Cursor {
  pane: Pane = :rotors,
  turbine: Size = 0,
  position: Position = :a,
  yard_row: Size = 0,
  shop_row: Size = 0,
}

pub type App { pub readonly survey: Frozen<Survey>, pub readonly cursor: Cursor = Cursor {} }

pub fn App.new(take farm: Board) -> App { App { survey: Frozen.of(Survey.new(farm)) } }

pub fn App.point_at(edit self, cursor: Cursor) { @cursor = cursor }

// Moves the cursor round the rotor.
pub fn App.turn(edit self, steps: Int) {
  position = Position.all[(Int(@cursor.position) + steps).floor_mod(3)]
  @point_at(Cursor { ..@cursor, position })
}

// The index of the turbine that the cursor is on.
pub fn App.turbine_here(self) -> Size? {
  is_on_one = @cursor.pane is :rotors and @cursor.turbine < @survey.farm.turbines.size
  if is_on_one { @cursor.turbine } else { none }
}

// It's none if the cursor is among the rotors, and there aren't any.
pub fn App.place_here(self) -> Place? {
  match @cursor.pane {
    :rotors => @survey.farm.turbines[try @turbine_here()].place(@cursor.position)
    :yard => Place.yard
    :shop => Place.shop
  }
}

// The index of the blade that the cursor is on.
pub fn App.blade_here(self) -> Size? {
  match @cursor.pane {
    :rotors => @survey.farm.find_planned(try @place_here())
    :yard => @survey.yard.get(@cursor.yard_row)
    :shop => @survey.shop.get(@cursor.shop_row)
  }
}
