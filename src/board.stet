// The wind farm's turbines and blades, with where each blade is now and where the plan puts it.
import ./units { BalancePoint, Mass, Name, Tolerance }

pub table Position | letter: Str {
  a                | "A"
  b                | "B"
  c                | "C"
}

// One position on one turbine's rotor.
pub data Slot { turbine: Name, position: Position }

pub type Place = yard | shop | rotor(Slot)

pub data Turbine { name: Name, blade_type: Name, tolerance: Tolerance }

pub data Blade {
  serial: Name,
  blade_type: Name,
  mass: Mass,
  balance_point: BalancePoint,
  now: Place,
  planned: Place,
}

pub type Board { pub readonly turbines: List<Turbine> = [], pub readonly blades: List<Blade> = [] }
  // **One place.** A blade has one record, so it has one place now and one in the plan.
  claim every i, one in @blades {
    every j, other in @blades { i == j or one.serial != other.serial }
  }
  // **One blade.** No position holds two blades, either now or in the plan.
  claim every i, one in @blades {
    every j, other in @blades { i == j or one.now is not :rotor(_) or one.now != other.now }
  }
  claim every i, one in @blades {
    every j, other in @blades {
      i == j or one.planned is not :rotor(_) or one.planned != other.planned
    }
  }
  // **Real places.** A blade is never on a turbine that's missing, or that shares its name.
  claim every blade in @blades {
    is_real(blade.now, @turbines) and is_real(blade.planned, @turbines)
  }
  claim every i, one in @turbines {
    every j, other in @turbines { i == j or one.name != other.name }
  }

fn is_real(place: Place, turbines: [Turbine]) -> Bool {
  :rotor(slot) = place else return true
  turbines.any(turbine => turbine.name == slot.turbine)
}

// Why a change to the board was refused.
pub type Refusal = serial_taken(Name) | name_taken(Name) | no_such_turbine | occupied(by: Name)

pub fn Board.new() -> Board { Board {} }

pub fn Turbine.place(self, position: Position) -> Place {
  :rotor(Slot { turbine: @name, position })
}

pub fn Place.label(self) -> Text {
  match self {
    :yard => "the yard"
    :shop => "the repair shop"
    :rotor(slot) => "{slot.turbine} {slot.position.letter}"
  }
}

// Returns the index of the first blade that the plan puts in that place.
pub fn Board.find_planned(self, place: Place) -> Size? {
  @blades.find_where(blade => blade.planned == place)
}

pub fn Board.add_turbine(edit self, turbine: Turbine) {
  claim fails == (old @turbines).any(other => other.name == turbine.name)
  claim @turbines == if succeeds { old @turbines + [turbine] } else { old @turbines }
  claim @blades == old @blades

  if @turbines.any(other => other.name == turbine.name) { fail Refusal.name_taken(turbine.name) }
  @turbines.push(turbine)
}

pub fn Board.add_blade(edit self, blade: Blade) {
  claim @blades == if succeeds { old @blades + [blade] } else { old @blades }
  claim @turbines == old @turbines

  if @blades.any(other => other.serial == blade.serial) { fail Refusal.serial_taken(blade.serial) }
  if not is_real(blade.now, @turbines) or not is_real(blade.planned, @turbines) {
    fail Refusal.no_such_turbine
  }

  if @blades.first_where(other => share_a_position(blade, other)) is some(holder) {
    fail Refusal.occupied(holder.serial)
  }

  @blades.push(blade)
}

fn share_a_position(one: Blade, other: Blade) -> Bool {
  (one.now is :rotor(_) and one.now == other.now)
    or (one.planned is :rotor(_) and one.planned == other.planned)
}

// Plans for a blade to go to another place. If that's a position with a blade in it, the two swap.
pub fn Board.move(edit self, index: Size, to: Place) {
  require index < @blades.size, is_real(to, @turbines)

  claim @turbines == old @turbines and @blades.size == old @blades.size
  claim every i, before in old @blades {
    @blades[i] == Blade {
      ..before,
      planned: if i == index {
        to
      } else if to is :rotor(_) and before.planned == to {
        (old @blades)[index].planned
      } else {
        before.planned
      },
    }
  }

  if to is :rotor(_) and @find_planned(to) is some(displaced) {
    @blades[displaced].planned = @blades[index].planned
  }

  @blades[index].planned = to
}
