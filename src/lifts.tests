import ./farms { Move, blade, full_farm, mixed_farm, move, slot }

fn lines(farm: Board) -> List<Text> {
  plan(farm).lifts.map(lift => {
    "{lift.action.name} {farm.blades[lift.blade].serial} {Place.rotor(lift.slot).label()}"
  })
}

test "replacing a blade with a spare takes two lifts in one visit" {
  var farm = full_farm(2)
  farm.add_blade(blade("S1", 6000, :yard))
  move(edit farm, "S1", slot("T2", :b))
  expect lines(farm) == ["remove 2B T2 B", "fit S1 T2 B"]
  expect plan(farm).work() == CraneWork { lifts: 2, visits: 1, is_fewest: true }
}

test "a swap between turbines takes three visits, and a swap on one rotor takes one" {
  var farm = full_farm(2)
  move(edit farm, "1A", slot("T2", :c))
  expect lines(farm) == ["remove 2C T2 C", "remove 1A T1 A", "fit 2C T1 A", "fit 1A T2 C"]
  expect plan(farm).work().visits == 3

  farm = full_farm(2)
  move(edit farm, "1A", slot("T1", :b))
  expect plan(farm).work() == CraneWork { lifts: 4, visits: 1, is_fewest: true }
}

test "the crane goes first to the turbine that gives up a blade" {
  var farm = full_farm(2)
  move(edit farm, "1A", :shop)
  move(edit farm, "2A", slot("T1", :a))
  expect lines(farm) == ["remove 2A T2 A", "remove 1A T1 A", "fit 2A T1 A"]
}

test "a blade that's moved away and back, or only along the ground, isn't lifted" {
  var farm = full_farm(2)
  farm.add_blade(blade("S1", 6000, :shop))
  for place in [:shop, :yard, slot("T1", :a)] { move(edit farm, "1A", place) }
  move(edit farm, "S1", :yard)
  expect plan(farm).work() == CraneWork { lifts: 0, visits: 0, is_fewest: true }
}

// Where each blade hangs, or none if it's on the ground.
type Hanging = List<Slot?>

fn slot_of(place: Place) -> Slot? {
  if place is :rotor(found) { found } else { none }
}

test "a crew that follows the list ends with the planned rotors" (moves: List<Move>) {
  farm = mixed_farm(moves)
  var hanging: Hanging = farm.blades.map(each => slot_of(each.now))
  for lift in plan(farm).lifts {
    expect farm.blades[lift.blade].now != farm.blades[lift.blade].planned
    if lift.action is :remove {
      expect hanging[lift.blade] == lift.slot
      hanging[lift.blade] = none
    } else {
      expect hanging[lift.blade] is none and not hanging.has(lift.slot)
      hanging[lift.blade] = lift.slot
    }
  }

  expect hanging == farm.blades.map(each => slot_of(each.planned))
}

// Does all the useful work that can be done at one turbine.
fn after_visit(hanging: Hanging, goal: Hanging, turbine: Name) -> Hanging {
  var after = copy hanging
  for index, wanted in goal {
    if after[index] is some(at) and at.turbine == turbine and at != wanted { after[index] = none }
  }

  for index, wanted in goal {
    if after[index] is none and wanted?.turbine == turbine { after[index] = wanted }
  }

  after
}

test "no order of visits is shorter than the list's" (moves: List<Move>) {
  farm = mixed_farm(moves)
  goal = farm.blades.map(each => slot_of(each.planned))
  var reached: List<Hanging> = [farm.blades.map(each => slot_of(each.now))], visits = 0
  while not reached.has(goal) {
    reached = reached.flat_map(hanging => {
      farm.turbines.map(turbine => after_visit(hanging, goal, turbine.name))
    })

    visits += 1
  }

  expect plan(farm).work().visits == visits
}
