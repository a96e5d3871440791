// The lemmas behind the lift list's claims.
part of lifts

// A blade goes from its old position to the ground, and from there to its planned one.
proof fn follows_its_path(lifts: [Lift], blades: [Blade], index: Int, done: Int) {
  require has_only_needed_lifts(lifts, blades), has_no_repeats(lifts)
  require removes_before_fitting(lifts, blades)
  require 0 <= index < blades.size, 0 <= done <= lifts.size
  claim slot_after(lifts, done, index, blades[index])
    == if has_lift(lifts[..done], index, :fit) {
      slot_at(blades[index].planned)
    } else if has_lift(lifts[..done], index, :remove) {
      none
    } else {
      slot_at(blades[index].now)
    }

  if done > 0 { follows_its_path(lifts, blades, index, done - 1) }
}

proof fn can_be_followed(lifts: [Lift], blades: [Blade]) {
  require has_only_needed_lifts(lifts, blades), has_every_needed_lift(lifts, blades)
  require has_no_repeats(lifts), removes_before_fitting(lifts, blades)
  require every i, one in blades {
    every j, other in blades {
      i == j or one.planned is not :rotor(_) or one.planned != other.planned
    }
  }

  claim every at in 0..lifts.size { can_be_done(lifts, at, blades) }
  claim ends_as_planned(lifts, blades)

  prove every at, lift in lifts {
    every index, blade in blades {
      found = slot_after(lifts, at, index, blade)
      if lift.action is :remove {
        index != lift.blade or found == lift.slot
      } else {
        found != lift.slot and (index != lift.blade or found is none)
      }
    }
  } by {
    follows_its_path(lifts, blades, index, at)
  }

  prove every index, blade in blades {
    slot_after(lifts, lifts.size, index, blade) == slot_at(blade.planned)
  } by {
    follows_its_path(lifts, blades, index, lifts.size)
  }
}

proof fn one_visit_for_each_arrival(lifts: [Lift], from: Int) {
  require from == lifts.size or is_arrival(lifts, from)
  decreases lifts.size - from
  claim lifts[from..].chunks_by(lift => lift.slot.turbine).size
    == range_list(from, lifts.size).count(at => is_arrival(lifts, at))

  if from < lifts.size {
    next = from + lifts[from..].chunks_by(lift => lift.slot.turbine)[0].size
    prove every at in from..next {
      lifts[from..][at - from].slot.turbine == lifts[from].slot.turbine
    }

    prove range_list(from + 1, next).count(at => is_arrival(lifts, at)) == 0
    prove range_list(from, next).count(at => is_arrival(lifts, at)) == 1
    one_visit_for_each_arrival(lifts, next)
  }
}
