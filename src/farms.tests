// Boards for the other tests to work on.
import json
import random
import ./board { Blade, Board, Place, Position, Slot, Turbine }
import ./units { Mass, Name, Tolerance }

pub const example_file: [u8] = embed "../examples/farm.json"

pub fn example_farm() -> Board { json.decode<Board>(example_file) }

// The example's lift list after F, with the crane at WTG-06.
pub const fixed_example_from_wtg_06 = """
  7 lifts in 5 visits

  Visit 1: WTG-06
     1. Fit V-2118 at B, from the yard
     2. Fit V-2119 at C, from the yard

  Visit 2: WTG-02
     3. Fit L-0977 at C, from the yard

  Visit 3: WTG-04
     4. Remove L-1165 from B, for WTG-03 C

  Visit 4: WTG-03
     5. Remove L-1190 from C, for WTG-04 B
     6. Fit L-1165 at C, from WTG-04 B

  Visit 5: WTG-04
     7. Fit L-1190 at B, from WTG-03 C
  """

pub fn slot(turbine: Name, position: Position) -> Place { :rotor(Slot { turbine, position }) }

pub fn turbine(name: Name) -> Turbine { Turbine { name, blade_type: "LM37", tolerance: 50 } }

// Its balance point is at 10 m, so each kilogram adds 10 kg·m.
pub fn blade(serial: Name, mass: Mass, place: Place) -> Blade {
  Blade { serial, blade_type: "LM37", mass, balance_point: 10, now: place, planned: place }
}

// Turbines T1, T2 and so on, whose blades 1A, 1B, 1C, 2A and so on all weigh 6,000 kg.
pub fn full_farm(turbine_count: Int) -> Board {
  var farm = Board.new()
  for number in 1..=turbine_count {
    farm.add_turbine(turbine("T{number}"))
    for position in Position.all {
      farm.add_blade(blade("{number}{position.letter}", 6000, slot("T{number}", position)))
    }
  }

  farm
}

pub fn index_of(farm: Board, serial: Str) -> Size {
  farm.blades.find_where(each => each.serial == serial) else panic("there's no blade {serial}")
}

pub fn find(farm: Board, serial: Str) -> Blade { farm.blades[index_of(farm, serial)] }

pub fn move(edit farm: Board, serial: Str, to: Place) { farm.move(index_of(farm, serial), to) }

pub type Few = Int where 0 <= it < 12

// Moves one of `mixed_farm`'s blades to one of its places.
pub data Move { blade: Few, place: Few }

pub fn mixed_place(number: Few) -> Place {
  match number {
    9 | 10 => :yard
    11 => :shop
    else => slot("T{number / 3 + 1}", Position.all[number % 3])
  }
}

// Three turbines, of which T3 has a gap at C, with three blades in the yard and one in the shop.
pub fn mixed_farm(moves: [Move]) -> Board {
  var farm = Board.new()
  for number in 1..=3 { farm.add_turbine(turbine("T{number}")) }
  for number in 0..12 {
    place = if number == 8 { Place.yard } else { mixed_place(number) }
    farm.add_blade(blade("B{number}", Mass.units(60_000 + number * number * 7 % 100), place))
  }

  for step in moves { farm.move(step.blade, mixed_place(step.place)) }
  farm
}

// Turbines T1, T2 and so on with blades of these masses from A onward, and spares S1, S2 and so on.
pub fn farm_of(rotors: [List<Mass>], spares: [Mass]) -> Board {
  var farm = Board.new()
  for row, masses in rotors {
    name: Name = "T{row + 1}"
    farm.add_turbine(Turbine { ..turbine(name), tolerance: 60 })
    for at, mass in masses {
      position = Position.all[at]
      farm.add_blade(blade("{row + 1}{position.letter}", mass, slot(name, position)))
    }
  }

  for at, mass in spares { farm.add_blade(blade("S{at + 1}", mass, :yard)) }
  farm
}

// T1 has one fix of each kind. W1 and R1 would suit it best, if they could be used.
pub fn farm_with_each_fix() -> Board {
  var farm = farm_of([[6000, 6000, 6100], [6100, 6100, 6002], [6004, 6008, 6008]], [6005, 6010])
  farm.add_blade(Blade { ..blade("W1", 6000, :yard), blade_type: "V90" })
  farm.add_blade(blade("R1", 6000, :shop))
  farm
}

// T1 has a gap, and a chain would leave 50.0 on T2, which has this tolerance.
pub fn farm_with_one_chain(tolerance: Tolerance) -> Board {
  var farm = farm_of([[6000, 6000], [6005, 6008, 6008]], [6013])
  farm.revise_turbine(1, Turbine { ..turbine("T2"), tolerance })
  farm
}

// Up to six turbines with a plan under way. Some have gaps or wrong types, and many masses tie.
pub fn random_farm(seed: u64) -> Board {
  var rng = random.new(seed), farm = Board.new(), places: List<Place> = [:shop]
  places.grow_by(rng.below(6), :yard)
  for number in 1..=1 + rng.below(6) {
    name: Name = "T{number}"
    tolerance = Tolerance.units(100 * rng.below(8))
    farm.add_turbine(Turbine { name, blade_type: random_type(edit rng), tolerance })
    for position in Position.all { places.push(slot(name, position)) }
  }

  rng.shuffle(edit places)
  for number, place in places {
    if number > 0 and rng.below(12) == 0 { continue }
    mass = Mass.units(60_000 + 10 * rng.below(8))
    farm.add_blade(Blade { ..blade("B{number}", mass, place), blade_type: random_type(edit rng) })
  }

  for _ in 0..rng.below(places.size) {
    farm.move(rng.below(farm.blades.size), places[rng.below(places.size)])
  }

  farm
}

fn random_type(edit rng: random.Rng) -> Name {
  if rng.below(15) == 0 { "V90" } else { "LM37" }
}

// All the blades change places, which is too tangled to find the fewest visits. T1 has a heavy
// blade at A, and there's one spare.
pub fn tangled_farm() -> Board {
  var rng = random.new(1), farm = full_farm(50)
  for index in 0..150 { farm.move(index, farm.blades[rng.below(150)].now) }
  heavy = farm.find_planned(slot("T1", :a)) else panic("swaps leave no gap")
  farm.revise_blade(heavy, Blade { ..farm.blades[heavy], mass: 6100 })
  farm.add_blade(blade("S1", 6000, :yard))
  farm
}

// Of 96 turbines, the first few exchange blades, and 36 are empty and have no fix. The plan has
// blade Bn in the nth position, and `origins` says which each is in now. The rotors in `uneven`
// fail.
pub fn farm_with_a_tangle(origins: [Int], uneven: [Int]) -> Board {
  var farm = Board.new()
  for row in 0..96 {
    blade_type: Name = if row < 60 { "LM37" } else { "V90" }
    farm.add_turbine(Turbine { name: "T{row}", blade_type, tolerance: 60 })
  }

  masses: List<Mass> = [5996.6, 6002.5, 6003.4]
  for number in 0..180 {
    mass = if uneven.has(number / 3) { masses[number % 3] } else { 6000 }
    farm.add_blade(blade("B{number}", mass, nth_position(origins.get(number) else number)))
  }

  for number in 0..origins.size { farm.move(number, nth_position(number)) }
  farm
}

fn nth_position(number: Int) -> Place { slot("T{number / 3}", Position.all[number % 3]) }
