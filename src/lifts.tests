import ./farms { Move, blade, full_farm, index_of, mixed_farm, move, random_farm, slot }

fn lines(farm: Board) -> List<Text> {
  plan(farm).lifts.map(lift => {
    "{lift.action.name} {farm.blades[lift.blade].serial} {Place.rotor(lift.slot).label()}"
  })
}

test "replacing a blade with a spare takes two lifts in one visit" {
  var farm = full_farm(2)
  farm.add_blade(blade("S1", 6000, :yard))
  move(edit farm, "S1", slot("T2", :b))
  expect lines(farm) == ["remove 2B T2 B", "fit S1 T2 B"]
  expect plan(farm).work() == CraneWork { lifts: 2, visits: 1, is_fewest: true }
}

test "a swap between turbines takes three visits, and a swap on one rotor takes one" {
  var farm = full_farm(2)
  move(edit farm, "1A", slot("T2", :c))
  expect lines(farm) == ["remove 2C T2 C", "remove 1A T1 A", "fit 2C T1 A", "fit 1A T2 C"]
  expect plan(farm).work().visits == 3

  farm = full_farm(2)
  move(edit farm, "1A", slot("T1", :b))
  expect plan(farm).work() == CraneWork { lifts: 4, visits: 1, is_fewest: true }
}

test "the crane goes first to the turbine that gives up a blade" {
  var farm = full_farm(2)
  move(edit farm, "1A", :shop)
  move(edit farm, "2A", slot("T1", :a))
  expect lines(farm) == ["remove 2A T2 A", "remove 1A T1 A", "fit 2A T1 A"]
}

test "a blade that's moved away and back, or only along the ground, isn't lifted" {
  var farm = full_farm(2)
  farm.add_blade(blade("S1", 6000, :shop))
  for place in [:shop, :yard, slot("T1", :a)] { move(edit farm, "1A", place) }
  move(edit farm, "S1", :yard)
  expect plan(farm).work() == CraneWork { lifts: 0, visits: 0, is_fewest: true }
}

// Where each blade hangs, or none if it's on the ground.
type Hanging = List<Slot?>

fn slot_of(place: Place) -> Slot? {
  if place is :rotor(found) { found } else { none }
}

fn expect_crew_ends_as_planned(farm: Board, listed: LiftList) {
  var hanging: Hanging = farm.blades.map(each => slot_of(each.now))
  for lift in listed.lifts {
    expect farm.blades[lift.blade].now != farm.blades[lift.blade].planned
    if lift.action is :remove {
      expect hanging[lift.blade] == lift.slot
      hanging[lift.blade] = none
    } else {
      expect hanging[lift.blade] is none and not hanging.has(lift.slot)
      hanging[lift.blade] = lift.slot
    }
  }

  expect hanging == farm.blades.map(each => slot_of(each.planned))
}

test "a crew that follows the list ends with the planned rotors" (moves: List<Move>) {
  farm = mixed_farm(moves)
  expect_crew_ends_as_planned(farm, plan(farm))
}

// Does all the useful work that can be done at one turbine.
fn after_visit(hanging: Hanging, goal: Hanging, turbine: Name) -> Hanging {
  var after = copy hanging
  for index, wanted in goal {
    if after[index] is some(at) and at.turbine == turbine and at != wanted { after[index] = none }
  }

  for index, wanted in goal {
    if after[index] is none and wanted?.turbine == turbine { after[index] = wanted }
  }

  after
}

test "no order of visits is shorter than the list's" (moves: List<Move>) {
  farm = mixed_farm(moves)
  goal = farm.blades.map(each => slot_of(each.planned))
  var reached: List<Hanging> = [farm.blades.map(each => slot_of(each.now))], visits = 0
  while not reached.has(goal) {
    reached = reached.flat_map(hanging => {
      farm.turbines.map(turbine => after_visit(hanging, goal, turbine.name))
    })

    visits += 1
  }

  expect plan(farm).work().visits == visits
}

test "the list can start at a turbine that gives a blade, but not at the one that gets it" {
  var farm = full_farm(4)
  move(edit farm, "1A", :yard)
  move(edit farm, "3A", :shop)
  move(edit farm, "2A", slot("T3", :a))
  usual = plan(farm)
  expect start_at("T2", usual, farm).lifts.map(lift => copy lift.slot.turbine)
    == ["T2", "T1", "T3", "T3"]
  expect start_at("T3", usual, farm) fails Obstacle.awaits(index_of(farm, "2A"))
  expect start_at("T4", usual, farm) fails Obstacle.no_lifts
}

test "the list can't start at either end of a swap, though the usual one begins at one of them" {
  var farm = full_farm(2)
  move(edit farm, "1A", slot("T2", :c))
  expect start_at("T1", plan(farm), farm) fails Obstacle.awaits(index_of(farm, "2C"))
  expect start_at("T2", plan(farm), farm) fails Obstacle.awaits(index_of(farm, "1A"))
}

// The list starts at just the turbines where one visit has work to do, and can finish it.
fn expect_right_starts(farm: Board) {
  usual = plan(farm)
  hanging: Hanging = farm.blades.map(each => slot_of(each.now))
  goal: Hanging = farm.blades.map(each => slot_of(each.planned))
  for turbine in farm.turbines {
    after = after_visit(hanging, goal, turbine.name)
    missing = List.filled_by(goal.size, index => index).filter(index => {
      goal[index]?.turbine == turbine.name and after[index] != goal[index]
    })

    started = start_at(turbine.name, usual, farm) catch obstacle {
      match obstacle {
        :no_lifts => { expect after == hanging and missing.is_empty() }
        :awaits(index) => { expect missing.has(index) }
      }

      continue
    }

    expect after != hanging and missing.is_empty()
    var visits = usual.visits()
    at = visits.find_where(visit => visit[0].slot.turbine == turbine.name)
      else panic("it has lifts")
    visits.insert(0, visits.remove(at))
    expect started.visits() == visits and started.work() == usual.work()
    expect_crew_ends_as_planned(farm, started)
  }
}

test "starting at a turbine moves its visit to the front, whenever that can be done" (seed: u64) {
  expect_right_starts(random_farm(seed))
}

test "a list that may have too many visits still says so, wherever it starts" {
  var farm = farms.tangled_farm()
  farm.add_turbine(farms.turbine("T51"))
  move(edit farm, "S1", slot("T51", :a))
  expect not start_at("T51", plan(farm), farm).is_fewest
  expect_right_starts(farm)
}
