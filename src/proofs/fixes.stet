// Why applying a fix does no harm, and gives the imbalances that it promised.
part of fixes

proof fn passing_is_judged(farm: Board, row: Size) {
  claim is_passing(farm, row)
    == (farm.turbines.get(row) is some(turbine) and balance.judge(farm, turbine).verdict is :passes)

  if farm.turbines.get(row) is some(turbine)
      and farm.find_planned(turbine.place(:a)) is some(a)
      and farm.find_planned(turbine.place(:b)) is some(b)
      and farm.find_planned(turbine.place(:c)) is some(c) {
    own = BladeSet { a, b, c }
    prove has_set(farm, row, own)
    prove every set: BladeSet {
      if has_set(farm, row, set) { set == own }
    }

    prove is_passing(farm, row) == would_pass(farm, row, own)
    prove would_pass(farm, row, own) == (balance.judge(farm, turbine).verdict is :passes)
  } else {
    prove every set: BladeSet { not has_set(farm, row, set) }
  }
}

spec fn is_involved(farm: Board, fix: Fix, place: Place) -> Bool {
  place is :yard
    or (farm.turbines.get(fix.here.row) is some(own) and place.is_on(own))
    or (fix.there is some(there)
      and farm.turbines.get(there.row) is some(other)
      and place.is_on(other))
}

spec fn takes_from_involved(farm: Board, fix: Fix, refit: Refit) -> Bool {
  is_sound(farm, refit)
    and is_involved(farm, fix, farm.blades[refit.set.a].planned)
    and is_involved(farm, fix, farm.blades[refit.set.b].planned)
    and is_involved(farm, fix, farm.blades[refit.set.c].planned)
}

spec fn lacks(set: BladeSet, index: Size) -> Bool {
  index != set.a and index != set.b and index != set.c
}

// A fix only takes blades from the yard and its own rotors, and gives none to both rotors.
proof fn is_self_contained(farm: Board, fix: Fix) {
  require is_true_fix(farm, fix.here.row, fix)
  claim takes_from_involved(farm, fix, fix.here)
  claim if fix.there is some(there) { takes_from_involved(farm, fix, there) }
  claim if fix.there is some(there) {
    there.row != fix.here.row
      and lacks(there.set, fix.here.set.a)
      and lacks(there.set, fix.here.set.b)
      and lacks(there.set, fix.here.set.c)
  }
}

spec fn is_applied(before: Board, after: Board, fix: Fix) -> Bool {
  changes_only_plan(before, after)
    and is_sound(before, fix.here)
    and has_set(after, fix.here.row, fix.here.set)
    and (if fix.there is some(there) {
      is_sound(before, there) and has_set(after, there.row, there.set)
    } else {
      true
    })
    and every i, blade in before.blades {
      blade.planned == after.blades[i].planned
        or (is_involved(before, fix, blade.planned)
          and (after.blades[i].planned is :shop
            or is_involved(before, fix, after.blades[i].planned)))
    }
}

proof fn refit_is_borne_out(before: Board, after: Board, refit: Refit) {
  require changes_only_plan(before, after),
    is_sound(before, refit),
    has_set(after, refit.row, refit.set)
  claim is_passing(after, refit.row) and bears_out(after, refit)

  prove is_sound(after, refit)
  prove is_passing(after, refit.row)

  passing_is_judged(after, refit.row)
  turbine = after.turbines[refit.row]
  prove balance.describes(
    balance.judge(after, turbine),
    turbine,
    after.blades[refit.set.a],
    after.blades[refit.set.b],
    after.blades[refit.set.c],
  )
}

proof fn still_passes(before: Board, after: Board, row: Size) {
  require changes_only_plan(before, after), row < before.turbines.size
  require is_left_alone(before, after, before.turbines[row])
  claim if is_passing(before, row) { is_passing(after, row) }
}

proof fn applying_is_harmless(before: Board, after: Board, fix: Fix) {
  require is_applied(before, after, fix)
  claim does_no_harm(before, after)
  claim bears_out(after, fix.here) and if fix.there is some(there) { bears_out(after, there) }

  refit_is_borne_out(before, after, fix.here)

  // The other rotor passes for the same reason, and the rest are left alone.
  if fix.there is some(there) { refit_is_borne_out(before, after, there) }
  prove every row, turbine in before.turbines {
    if row != fix.here.row and fix.there?.row != row {
      is_left_alone(before, after, turbine)
        and (is_passing(after, row) or not is_passing(before, row))
    }
  } by {
    still_passes(before, after, row)
  }
}

pub proof fn harmless_in_turn(first: Board, second: Board, third: Board) {
  require does_no_harm(first, second), does_no_harm(second, third)
  claim does_no_harm(first, third)
}
