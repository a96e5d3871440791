// Boards for the other tests to work on.
import json
import ./board { Blade, Board, Place, Position, Slot, Turbine }
import ./units { Mass, Name }

pub const example_file: [u8] = embed "../examples/farm.json"

pub fn example_farm() -> Board { json.decode<Board>(example_file) }

pub fn slot(turbine: Name, position: Position) -> Place { :rotor(Slot { turbine, position }) }

pub fn turbine(name: Name) -> Turbine { Turbine { name, blade_type: "LM37", tolerance: 50 } }

// Its balance point is at 10 m, so each kilogram adds 10 kg·m.
pub fn blade(serial: Name, mass: Mass, place: Place) -> Blade {
  Blade { serial, blade_type: "LM37", mass, balance_point: 10, now: place, planned: place }
}

// Turbines T1, T2 and so on, whose blades 1A, 1B, 1C, 2A and so on all weigh 6,000 kg.
pub fn full_farm(turbine_count: Int) -> Board {
  var farm = Board.new()
  for number in 1..=turbine_count {
    farm.add_turbine(turbine("T{number}"))
    for position in Position.all {
      farm.add_blade(blade("{number}{position.letter}", 6000, slot("T{number}", position)))
    }
  }

  farm
}

pub fn index_of(farm: Board, serial: Str) -> Size {
  farm.blades.find_where(each => each.serial == serial) else panic("there's no blade {serial}")
}

pub fn find(farm: Board, serial: Str) -> Blade { farm.blades[index_of(farm, serial)] }

pub fn move(edit farm: Board, serial: Str, to: Place) { farm.move(index_of(farm, serial), to) }

pub type Few = Int where 0 <= it < 12

// Moves one of `mixed_farm`'s blades to one of its places.
pub data Move { blade: Few, place: Few }

pub fn mixed_place(number: Few) -> Place {
  match number {
    9 | 10 => :yard
    11 => :shop
    else => slot("T{number / 3 + 1}", Position.all[number % 3])
  }
}

// Three turbines, of which T3 has a gap at C, with three blades in the yard and one in the shop.
pub fn mixed_farm(moves: [Move]) -> Board {
  var farm = Board.new()
  for number in 1..=3 { farm.add_turbine(turbine("T{number}")) }
  for number in 0..12 {
    place = if number == 8 { Place.yard } else { mixed_place(number) }
    farm.add_blade(blade("B{number}", Mass.units(60_000 + number * number * 7 % 100), place))
  }

  for step in moves { farm.move(step.blade, mixed_place(step.place)) }
  farm
}
