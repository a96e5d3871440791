// The crane work that turns the blades' present arrangement into the planned one.
part proofs/lifts

import ./board { Blade, Board, Place, Slot }
import ./route { Stops }
import ./traffic { Traffic }
import ./units { Name }

pub type Action = remove | fit

// `blade` is an index into the board's blades.
pub data Lift { blade: Size, action: Action, slot: Slot }

// `is_fewest` is false if some other order might need fewer visits.
pub data LiftList { lifts: List<Lift>, is_fewest: Bool }

pub data CraneWork { lifts: Int, visits: Int, is_fewest: Bool }

// Whether this blade has to be taken from that position, or fitted to it.
spec fn calls_for(blade: Blade, action: Action, slot: Slot) -> Bool {
  blade.now != blade.planned
    and :rotor(slot) == if action is :remove { blade.now } else { blade.planned }
}

spec fn has_lift(lifts: [Lift], blade: Int, action: Action) -> Bool {
  any lift in lifts { lift.blade == blade and lift.action == action }
}

spec fn has_only_needed_lifts(lifts: [Lift], blades: [Blade]) -> Bool {
  every lift in lifts {
    lift.blade < blades.size and calls_for(blades[lift.blade], lift.action, lift.slot)
  }
}

spec fn has_every_needed_lift(lifts: [Lift], blades: [Blade]) -> Bool {
  every index, blade in blades {
    if blade.now != blade.planned {
      (blade.now is not :rotor(_) or has_lift(lifts, index, :remove))
        and (blade.planned is not :rotor(_) or has_lift(lifts, index, :fit))
    }
  }
}

spec fn has_no_repeats(lifts: [Lift]) -> Bool {
  every i, one in lifts {
    every j, other in lifts { i == j or one != other }
  }
}

// Before each fitting, that blade has come off its old rotor, and so has the one in its way.
spec fn removes_before_fitting(lifts: [Lift], blades: [Blade]) -> Bool {
  every at, lift in lifts {
    every index, blade in blades {
      if lift.action is :fit
          and blade.now is :rotor(slot)
          and (index == lift.blade or slot == lift.slot) {
        any earlier in 0..at {
          lifts[earlier].blade == index and lifts[earlier].action is :remove
        }
      }
    }
  }
}

spec fn slot_at(place: Place) -> Slot? {
  if place is :rotor(slot) { slot } else { none }
}

// Where a blade hangs once a crew has done this many of the lifts, or none if it's on the ground.
spec fn slot_after(lifts: [Lift], done: Int, index: Int, blade: Blade) -> Slot? {
  decreases done

  if done <= 0 or done > lifts.size { return slot_at(blade.now) }
  last = lifts[done - 1]
  if last.blade != index { return slot_after(lifts, done - 1, index, blade) }
  if last.action is :fit { last.slot } else { none }
}

// When its turn comes, a removal finds its blade in that position. A fitting finds its blade on the
// ground, and the position empty.
spec fn can_be_done(lifts: [Lift], at: Int, blades: [Blade]) -> Bool {
  lift = lifts.get(at) else return false
  lift.blade < blades.size and every index, blade in blades {
    found = slot_after(lifts, at, index, blade)
    if lift.action is :remove {
      index != lift.blade or found == lift.slot
    } else {
      found != lift.slot and (index != lift.blade or found is none)
    }
  }
}

spec fn ends_as_planned(lifts: [Lift], blades: [Blade]) -> Bool {
  every index, blade in blades {
    slot_after(lifts, lifts.size, index, blade) == slot_at(blade.planned)
  }
}

// It has just the lifts that the plan needs, each once, and removes before it fits.
pub spec fn is_sound(lifts: [Lift], blades: [Blade]) -> Bool {
  has_only_needed_lifts(lifts, blades)
    and has_every_needed_lift(lifts, blades)
    and has_no_repeats(lifts)
    and removes_before_fitting(lifts, blades)
}

pub fn plan(farm: Board) -> LiftList {
  // **No idle lifts.** A blade that ends where it began is never lifted.
  claim has_only_needed_lifts(result.lifts, farm.blades)

  // **Nothing missed.** Every other blade is removed once and fitted once, as its places call for.
  claim has_every_needed_lift(result.lifts, farm.blades) and has_no_repeats(result.lifts)

  // **Remove first.**
  claim removes_before_fitting(result.lifts, farm.blades)

  // **It can be followed.** A crew can do each lift in turn, and the rotors are then as planned.
  claim every at in 0..result.lifts.size { can_be_done(result.lifts, at, farm.blades) }
  claim ends_as_planned(result.lifts, farm.blades)

  timetable = Timetable.new(farm)
  lifts = needed_lifts(farm.blades).sorted_by(lift => timetable.turn(lift, farm.blades[lift.blade]))
  proof can_be_followed(lifts, farm.blades)
  LiftList { lifts, is_fewest: timetable.is_fewest }
}

fn needed_lifts(blades: [Blade]) -> List<Lift> {
  claim has_only_needed_lifts(result, blades) and has_every_needed_lift(result, blades)
  claim has_no_repeats(result)

  var lifts = List<Lift>()
  for index, blade in blades {
    invariant has_only_needed_lifts(lifts, blades[..index]) and has_no_repeats(lifts)

    if blade.now == blade.planned { continue }
    if blade.now is :rotor(slot) { lifts.push(Lift { blade: index, action: :remove, slot }) }
    if blade.planned is :rotor(slot) { lifts.push(Lift { blade: index, action: :fit, slot }) }
  }

  lifts
}

// The crane's route, by turbine name.
type Timetable { stops: Map<Name, Stops>, is_fewest: Bool }

fn Timetable.new(farm: Board) -> Timetable {
  traffic = Traffic.new(farm)
  found = route.find(farm.turbines.size, traffic.transfers)
  stops = Map.of_pairs(traffic.rows.map((name, row) => (copy name, found.stops[row])))
  Timetable { stops, is_fewest: found.is_fewest }
}

// A lift's place in the order of work. At each stop, removals come first. A fitting also waits for
// the removals that it depends on, so a poor route could cost visits, but can't make the list
// unsafe.
fn Timetable.turn(self, lift: Lift, blade: Blade) -> Int {
  here = @stops[lift.slot.turbine]
  if lift.action is :remove { return 2 * here.remove }
  blade_is_free = if blade.now is :rotor(from) { @stops[from.turbine].remove } else { 0 }
  2 * max(here.fit, max(here.remove, blade_is_free)) + 1
}

// Why the crane can't begin by finishing a turbine. `awaits` has the index of a blade that has to
// come off another rotor first.
pub type Obstacle = no_lifts | awaits(Size)

spec fn is_changed(blade: Blade, turbine: Name) -> Bool {
  blade.now != blade.planned
    and (slot_at(blade.now)?.turbine == turbine or slot_at(blade.planned)?.turbine == turbine)
}

spec fn comes_from_another_rotor(blade: Blade, turbine: Name) -> Bool {
  blade.now is :rotor(from)
    and blade.planned is :rotor(to)
    and from.turbine != turbine
    and to.turbine == turbine
}

// Moves one turbine's lifts to the front of the usual list.
pub fn start_at(turbine: Name, usual: LiftList, farm: Board) -> LiftList {
  proved require is_sound(usual.lifts, farm.blades)

  // **Refused only for a true reason.**
  claim succeeds
    == ((any blade in farm.blades { is_changed(blade, turbine) })
      and every blade in farm.blades { not comes_from_another_rotor(blade, turbine) })
  claim if fails Obstacle.no_lifts {
    every blade in farm.blades { not is_changed(blade, turbine) }
  }

  claim if fails Obstacle.awaits(index) {
    index < farm.blades.size and comes_from_another_rotor(farm.blades[index], turbine)
  }

  // **The same lifts,** each once. The turbine's come first, and the order is otherwise as usual.
  claim if succeeds {
    is_permutation(result.lifts, usual.lifts) and has_no_repeats(result.lifts)
  }

  claim if succeeds {
    result.lifts
      == usual.lifts.filter(lift => lift.slot.turbine == turbine)
        + usual.lifts.filter(lift => lift.slot.turbine != turbine)
  }

  // **Just as safe.** It removes first, a crew can follow it, and the rotors are then as planned.
  claim if succeeds {
    is_sound(result.lifts, farm.blades)
      and (every at in 0..result.lifts.size { can_be_done(result.lifts, at, farm.blades) })
      and ends_as_planned(result.lifts, farm.blades)
  }

  here = usual.lifts.filter(lift => lift.slot.turbine == turbine)
  if here.is_empty() { fail Obstacle.no_lifts }
  for lift in here {
    if farm.blades[lift.blade].now is :rotor(from) and from.turbine != turbine {
      fail Obstacle.awaits(lift.blade)
    }
  }

  elsewhere = usual.lifts.filter(lift => lift.slot.turbine != turbine)
  proof can_be_followed(here + elsewhere, farm.blades)
  LiftList { lifts: here + elsewhere, is_fewest: usual.is_fewest }
}

// The crane has to arrive for the first lift, and for each that isn't at the same turbine as the
// one before.
spec fn is_arrival(lifts: [Lift], at: Int) -> Bool {
  at == 0 or (0 < at < lifts.size and lifts[at].slot.turbine != lifts[at - 1].slot.turbine)
}

spec fn arrivals(lifts: [Lift]) -> Int {
  range_list(0, lifts.size).count(at => is_arrival(lifts, at))
}

// Splits the list wherever the crane moves to another turbine.
pub fn LiftList.visits(self) -> List<[Lift]> {
  // **Whole stays.** The visits have all the lifts in order. Each is at one turbine, and there's
  // one for each time that the crane arrives.
  claim result.flat_map(visit => visit) == @lifts
  claim every visit in result {
    visit.size > 0 and every lift in visit { lift.slot.turbine == visit[0].slot.turbine }
  }

  claim result.size == arrivals(@lifts)

  proof one_visit_for_each_arrival(@lifts, 0)
  @lifts.chunks_by(lift => copy lift.slot.turbine)
}

pub fn LiftList.work(self) -> CraneWork {
  // **True counts.**
  claim result.lifts == @lifts.size and result.visits == arrivals(@lifts)
  claim result.is_fewest == @is_fewest

  CraneWork { lifts: @lifts.size, visits: @visits().size, is_fewest: @is_fewest }
}
