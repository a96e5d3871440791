// Why a spare's best partners are among the few that are nearest to it in static moment.
part of spares

spec fn is_in_order(blades: [Blade], indexes: [Size]) -> Bool {
  every j in 0..indexes.size {
    every i in 0..j {
      moment_at(blades, indexes[i]) <= moment_at(blades, indexes[j])
    }
  }
}

// Whether a blade is in this run, or beyond an end of it that has two blades on that side of
// `moment`.
spec fn covers(blades: [Blade], near: [Size], moment: Int, index: Size) -> Bool {
  if near.has(index) { return true }
  if near.size < 2 { return false }
  own = moment_at(blades, index)
  last = near.size - 1
  (own <= moment_at(blades, near[0]) and moment_at(blades, near[1]) <= moment)
    or (own >= moment_at(blades, near[last]) and moment_at(blades, near[last - 1]) >= moment)
}

spec fn beats_with(blades: [Blade], first: Int, others: [Size], rotor: Rotor) -> Bool {
  others.size == 2 and beats(blades, first, others[0], others[1], rotor)
}

// Of a run of blades in order of moment, two neighbors do as well as any two.
proof fn neighbors_suffice(
  blades: [Blade],
  near: [Size],
  first: Int,
  low: Int,
  high: Int,
  rotor: Rotor,
) {
  require is_in_order(blades, near), 0 <= low < high < near.size
  require beats(blades, first, near[low], near[high], rotor)
  decreases high - low
  claim any at in 1..near.size { beats(blades, first, near[at - 1], near[at], rotor) }

  if high > low + 1 {
    if moment_at(blades, near[low + 1]) >= moment_at(blades, first) {
      nearer_is_no_worse(blades, first, near[low], near[high], near[low + 1], rotor)
    } else {
      neighbors_suffice(blades, near, first, low + 1, high, rotor)
    }
  }
}

// A partner from beyond the run can be exchanged for one of the two at that end of it.
proof fn near_blades_suffice(
  blades: [Blade],
  near: [Size],
  first: Int,
  second: Size,
  third: Size,
  rotor: Rotor,
) {
  require is_in_order(blades, near), near.all_distinct(index => index)
  require second != third, beats(blades, first, second, third, rotor)
  require covers(blades, near, moment_at(blades, first), second)
  require covers(blades, near, moment_at(blades, first), third)
  decreases Int(not near.has(second)) + Int(not near.has(third))
  claim any at in 1..near.size { beats(blades, first, near[at - 1], near[at], rotor) }

  if near.find_where(index => index == second) is some(one)
      and near.find_where(index => index == third) is some(other) {
    neighbors_suffice(blades, near, first, min(one, other), max(one, other), rotor)
  } else {
    moment = moment_at(blades, first)
    is_third_further =
      (moment_at(blades, third) - moment).abs() >= (moment_at(blades, second) - moment).abs()
    is_third_exchanged = near.has(second) or (not near.has(third) and is_third_further)
    (kept, far) = if is_third_exchanged { (second, third) } else { (third, second) }
    is_below =
      moment_at(blades, far) <= moment_at(blades, near[0]) and moment_at(blades, near[1]) <= moment
    (outer, inner) = if is_below {
      (near[0], near[1])
    } else {
      (near[near.size - 1], near[near.size - 2])
    }

    nearer = if kept == outer { inner } else { outer }
    nearer_is_no_worse(blades, first, kept, far, nearer, rotor)
    near_blades_suffice(blades, near, first, kept, nearer, rotor)
  }
}

// With two blades settled, a third from the run around their mean does as well as any.
proof fn near_third_suffices(
  blades: [Blade],
  near: [Size],
  first: Int,
  second: Int,
  third: Size,
  rotor: Rotor,
) {
  require is_in_order(blades, near), beats(blades, first, second, third, rotor)
  require covers(blades, near, (moment_at(blades, first) + moment_at(blades, second)) / 2, third)
  claim any index in near { beats(blades, first, index, second, rotor) }

  mean = (moment_at(blades, first) + moment_at(blades, second)) / 2
  nearer = if near.has(third) {
    third
  } else if moment_at(blades, third) <= moment_at(blades, near[0]) <= mean {
    near[0]
  } else {
    near[near.size - 1]
  }

  nearer_is_no_worse(blades, first, second, third, nearer, rotor)
  order_is_ignored(blades, first, second, nearer, rotor)
}

// A third blade does no worse for being nearer to the mean of the other two.
proof fn nearer_is_no_worse(
  blades: [Blade],
  first: Int,
  second: Int,
  far: Int,
  nearer: Int,
  rotor: Rotor,
) {
  spec sum = moment_at(blades, first) + moment_at(blades, second)

  require (2 * moment_at(blades, nearer) - sum).abs() <= (2 * moment_at(blades, far) - sum).abs()
  require beats(blades, first, second, far, rotor)

  claim beats(blades, first, second, nearer, rotor)
}

proof fn order_is_ignored(blades: [Blade], first: Int, second: Int, third: Int, rotor: Rotor) {
  claim beats(blades, first, second, third, rotor) == beats(blades, first, third, second, rotor)
}

spec fn is_no_worse(better: Rotor, worse: Rotor) -> Bool {
  shortfall(better) < shortfall(worse) or better.imbalance == worse.imbalance
}

proof fn beats_a_worse_rotor(
  blades: [Blade],
  first: Int,
  second: Int,
  third: Int,
  better: Rotor,
  worse: Rotor,
) {
  about beats(blades, first, second, third, better), beats(blades, first, second, third, worse)
  claim if is_no_worse(better, worse) and beats(blades, first, second, third, better) {
    beats(blades, first, second, third, worse)
  }
}

proof fn better_rotor_is_unbeaten(
  blades: [Blade],
  turbine: Turbine,
  position: Position,
  first: Int,
  better: Rotor,
  worse: Rotor,
) {
  about is_unbeaten(better, blades, turbine, position, first),
    is_unbeaten(worse, blades, turbine, position, first)
  claim if is_no_worse(better, worse) and is_unbeaten(worse, blades, turbine, position, first) {
    is_unbeaten(better, blades, turbine, position, first)
  }
}

proof fn one_gap(matcher: Matcher, near: [Size], first: Size, rotor: Rotor) {
  spec blades = matcher.blades

  require matcher.mounted.size == 1, is_in_order(blades, near)

  spec other = matcher.mounted[0]
  spec mean = (moment_at(blades, first) + moment_at(blades, other)) / 2

  require every index in matcher.pool { index == first or covers(blades, near, mean, index) }

  spec has_better = any index in near { beats(blades, first, index, other, rotor) }
  claim has_better or is_unbeaten(rotor, blades, matcher.turbine, matcher.position, first)

  prove every third in matcher.pool {
    if third != first
        and (beats(blades, first, other, third, rotor)
          or beats(blades, first, third, other, rotor)) {
      has_better
    }
  } by {
    near_third_suffices(blades, near, first, other, third, rotor)
  }
}

proof fn two_gaps(matcher: Matcher, near: [Size], first: Size, rotor: Rotor) {
  spec blades = matcher.blades

  require matcher.mounted.size == 0, is_in_order(blades, near), near.all_distinct(index => index)
  require every index in matcher.pool {
    index == first or covers(blades, near, moment_at(blades, first), index)
  }

  spec has_better = any at in 1..near.size { beats(blades, first, near[at - 1], near[at], rotor) }
  claim has_better or is_unbeaten(rotor, blades, matcher.turbine, matcher.position, first)

  prove every second in matcher.pool {
    every third in matcher.pool {
      if first != second
          and first != third
          and second != third
          and beats(blades, first, second, third, rotor) {
        has_better
      }
    }
  } by {
    near_blades_suffice(blades, near, first, second, third, rotor)
  }
}

// Three blades on one side of the middle still leave two, whichever is left out.
proof fn covers_the_pool(
  blades: [Blade],
  pool: [Size],
  near: [Size],
  moment: Int,
  middle: Int,
  except: Size,
) {
  require 0 <= middle <= pool.size, is_in_order(blades, pool), pool.all_distinct(index => index)
  require every at, index in pool { (at < middle) == (moment_at(blades, index) < moment) }

  spec low = max(middle - 3, 0)
  spec high = min(middle + 3, pool.size)

  require is_in_order(blades, near), every index in near { pool[low..high].has(index) }
  require every at in low..high { pool[at] == except or near.has(pool[at]) }

  claim every index in pool { index == except or covers(blades, near, moment, index) }

  if low > 0 {
    one = if pool[low] == except { pool[low + 2] } else { pool[low] }
    other = if pool[low + 1] == except { pool[low + 2] } else { pool[low + 1] }
    prove one != other and near.has(one) and near.has(other)
    prove moment_at(blades, one) <= moment and moment_at(blades, other) <= moment
    prove near.size >= 2 and moment_at(blades, near[1]) <= moment
    prove moment_at(blades, pool[low]) <= moment_at(blades, near[0])
  }

  if high < pool.size {
    one = if pool[middle] == except { pool[middle + 2] } else { pool[middle] }
    other = if pool[middle + 1] == except { pool[middle + 2] } else { pool[middle + 1] }
    prove one != other and near.has(one) and near.has(other)
    prove moment_at(blades, one) >= moment and moment_at(blades, other) >= moment
    prove near.size >= 2 and moment_at(blades, near[near.size - 2]) >= moment
    prove moment_at(blades, pool[high - 1]) >= moment_at(blades, near[near.size - 1])
  }
}
